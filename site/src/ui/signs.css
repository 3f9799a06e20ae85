/* Sizes follow the picture's, down to the smallest that can be read. */
.signs { position: absolute; inset: 0; pointer-events: none; user-select: none; font-size: clamp(10px, 1.5cqmin, 20px); }
.pinned { position: absolute; width: 0; height: 0; display: flex; align-items: center; justify-content: center; }
.pinned > span { flex: none; white-space: nowrap; font-variant-numeric: tabular-nums; line-height: 1.2; }

.door-sign, .halo-sign, .lunch, .hint { display: flex; align-items: center; gap: 0.35em; padding: 0.25em 0.65em; border-radius: 1em; background: #0d1124; }
.door-sign { position: relative; pointer-events: auto; touch-action: none; border: 1px solid color-mix(in srgb, currentColor 55%, transparent); }
.door-sign b { min-width: 1.2em; text-align: right; color: white; }
.star { display: flex; color: #ffe27a; }
.star :global(svg) { fill: currentColor; }
.overdue { position: absolute; left: 50%; bottom: 100%; translate: -50%; margin: -1px 0; padding: 0 0.5em; border-radius: 1em; font-size: max(1em, 11px); font-weight: 700; color: #14172b; background: #ffb37a; }
.overdue.below { top: 100%; bottom: auto; }
.halo-sign { font-size: 0.92em; color: #ffd9c9; background: #4a1620d8; border: 1px solid #ff9c8077; }
.rush { position: absolute; top: 14px; left: 18px; display: flex; align-items: center; gap: 0.4em; margin: 0; font: 600 1.5em var(--font-heading); color: #ffb37a; }
.preview { position: absolute; bottom: 0.8em; left: 1em; max-width: 22%; display: grid; margin: 0; font-size: 1.2em; line-height: 1.3; white-space: nowrap; color: #dfe3f5; }
.preview b { overflow: hidden; text-overflow: ellipsis; color: #fff3d6; }
.preview span { display: flex; align-items: center; gap: 0.3em; }
.lunch { color: #c5cbe3; }

/* A floating panel isn't placed beside an element that has no size. */
#hand { width: 1px; height: 1px; }
.signs :global(#hint) { min-width: 0; padding: 0; overflow: visible; background: none; border: none; box-shadow: none; pointer-events: none; }
.hint { font-size: 13px; line-height: 1.2; font-variant-numeric: tabular-nums; color: #14172b; background: #f6efdc; box-shadow: 0 2px 12px #000a; }
.deputy { display: flex; align-items: end; translate: calc(50% - 3px) calc(50% - 3px); color: #14172b; }
.deputy :global(svg) { width: 22px; height: 22px; margin-bottom: 12px; fill: #f6efdc; }
.deputy span { padding: 0.15em 0.55em; border-radius: 1em; font-weight: 600; background: #f0c060; }

.tally { text-align: center; color: #a9b0cf; font-size: 0.9em; }
.tally b { display: block; font: 600 3cqmin/1.05 var(--font-heading); color: #fff3d6; }

@container (max-width: 600px) or (max-height: 520px) {
  .door-sign .name { display: none; }
  .halo-sign { font-size: 9px; padding: 0.1em 0.4em; }
}
