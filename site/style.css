@import "stet/look";
@palette { color: #f0c060; gray: cool }

:root { --font-size: 14px; --font-heading: "Iowan Old Style", "Palatino Linotype", Palatino, Georgia, serif; }
html, body { margin: 0; background: #0b0e1b; }

main { display: grid; grid-template: "panel stage" 100dvh / 320px minmax(0, 1fr); background: #0b0e1b; }
.stage { grid-area: stage; position: relative; overflow: hidden; container-type: size; }
.stage > .alert { position: absolute; inset: 40% 2rem auto; }
canvas { position: absolute; inset: 0; width: 100%; height: 100%; touch-action: none; }
.over-handle { cursor: grab; }
.over-switch { cursor: pointer; }

@media (max-width: 760px) {
  main { grid-template: "stage" min(125vw, 84dvh) "pace" auto "panel" auto / minmax(0, 1fr); }

  /* While plans are compared, the hall stays in sight and the panel scrolls beside or under it. */
  main:has(#results) { height: 100dvh; grid-template-rows: min(100vw, 46dvh) auto minmax(0, 1fr); }
}

@media (max-width: 760px) and (min-width: 540px) and (orientation: landscape) {
  main:has(#results) { grid-template: "panel stage" minmax(0, 1fr) "panel pace" auto / 320px minmax(0, 1fr); }
}
