section { display: grid; grid-template-columns: minmax(0, 1fr); gap: 6px; padding-top: 12px; border-top: 1px solid #232a4a; outline: none; }
header { display: flex; align-items: center; justify-content: space-between; gap: 8px; }
h2, h3 { margin: 0; font: 600 13px var(--font-sans); letter-spacing: 0; overflow-wrap: anywhere; }
p { margin: 0; font-size: 13px; line-height: 1.4; color: #98a0c2; }

/* Six columns have to fit the panel, and the narrowest phone. */
.totals, .queues { margin-inline: -18px; }
section :global(tr) { --row-background: #10142a; }
section :global(table) { width: 100%; min-width: 0; font-size: 12px; font-variant-numeric: tabular-nums; }
section :global(:is(th, td)) { height: auto; min-width: 0; padding: 4px 3px; line-height: 1.25; border-color: #232a4a; }
section :global(th) { font-size: 10px; white-space: normal; vertical-align: bottom; color: #98a0c2; background: none; }
section :global(:is(th, td):first-child) { width: 100%; padding-left: 8px; white-space: normal; overflow-wrap: anywhere; }
section :global(:is(th, td):last-child) { padding-right: 8px; }
.totals :global(td) { padding-block: 6px; }
.totals :global(tbody tr:hover) { --row-background: #222948; }
.totals :global(tbody tr:has([aria-pressed="true"])) { --row-background: #39437a; }
.row-link { min-height: 0; padding: 0; font: inherit; text-align: left; white-space: normal; }
.row-link.kept { font-weight: 600; color: #fff3d6; }
.best { display: inline-block; padding: 0 4px; border-radius: 4px; font-size: 10px; font-weight: 700; color: #14172b; background: #f0c060; }
.changes span { display: inline-block; margin: 2px 4px 0 0; padding: 0 6px; border-radius: 6px; font-size: 12px; color: #dfe3f5; background: #222948; }
