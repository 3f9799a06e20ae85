aside { grid-area: panel; display: flex; flex-direction: column; gap: 14px; padding: 20px; overflow-y: auto; color: #dfe3f5; background: #10142a; border-right: 1px solid #232a4a; }
section { display: grid; gap: 8px; padding-top: 12px; border-top: 1px solid #232a4a; }
h1 { margin: 0 0 4px; font-size: 25px; color: #fff3d6; }
h2 { display: flex; justify-content: space-between; margin: 0; font: 600 13px var(--font-sans); letter-spacing: 0; }
h2 span { font-weight: 400; color: #98a0c2; font-variant-numeric: tabular-nums; }
p { margin: 0; color: #98a0c2; }

.key { display: grid; gap: 6px; margin: 0; padding: 0; list-style: none; font-size: 13px; color: #b4bbd8; }
.key li { display: grid; grid-template-columns: 16px 1fr; gap: 8px; }
.key :global(svg) { margin-top: 2px; color: #f0c060; }
.key b { font-weight: 600; color: #eef0fb; }

.budget { display: grid; grid-template-columns: repeat(10, 1fr); gap: 4px; }
.token { display: flex; gap: 2px; height: 24px; min-height: 0; min-width: 0; padding: 0; border-radius: 6px; overflow: hidden; }
.token span { flex: 1; align-self: stretch; }
button.token:hover { opacity: 0.6; }
.unspent { border: 1px dashed #3a426a; }
.patterns { display: grid; grid-template-columns: repeat(3, 1fr); gap: 4px; }
.serve-first { display: flex; align-items: center; gap: 8px; font-size: 13px; font-weight: 600; white-space: nowrap; }
.serve-first :global(svg) { flex: none; color: #f0c060; fill: currentColor; }
.serve-first select { flex: 1; min-width: 0; margin: 0 0 0 4px; font-weight: 400; }
aside :global(:is(button.small, select)) { background-color: #222948; }
aside :global(button.small:is(:hover, [aria-pressed="true"])) { background-color: #39437a; }

/* The story changes with each round, so it has room kept for it. A favored queue adds sentences. */
.story { min-height: 6em; font-size: 13px; line-height: 1.5; }
.story.long { min-height: 9em; }
.ledger { display: flex; justify-content: space-between; margin: 0; }
.ledger div { display: flex; flex-direction: column-reverse; }
.ledger dt { font-size: 12px; font-weight: 400; color: #98a0c2; }
.ledger dd { margin: 0; font: 600 19px var(--font-heading); font-variant-numeric: tabular-nums; }
.crowds { display: flex; align-items: center; gap: 12px; }
.crowds input { flex: 1; }
.pace { grid-area: stage; place-self: start end; z-index: 1; margin: 12px; background: #161b36; }
.pace button[aria-pressed="true"] { color: #14172b; background: #f0c060; }

/* On a phone that's turned sideways, the top corner is where Passports' overdue count stands. */
@media (max-height: 520px) {
  .pace { place-self: end; }
}

@media (max-width: 760px) {
  aside { border-right: none; }
  .pace { grid-area: pace; place-self: center; margin: 0 0 10px; }
}
