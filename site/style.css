@import "stet/look";
@palette { color: #f0c060; gray: cool }

:root { --font-size: 14px; --font-heading: "Iowan Old Style", "Palatino Linotype", Palatino, Georgia, serif; }
html, body { margin: 0; background: #0b0e1b; }

main { display: grid; grid-template: "panel stage" 100dvh / 320px minmax(0, 1fr); }
.stage { grid-area: stage; position: relative; overflow: hidden; container-type: size; }
.stage > .alert { position: absolute; inset: 40% 2rem auto; }
canvas { position: absolute; inset: 0; width: 100%; height: 100%; touch-action: none; }
canvas.over-handle { cursor: grab; }
canvas.over-switch { cursor: pointer; }

@media (max-width: 760px) {
  main { grid-template: "stage" min(125vw, 84dvh) "pace" auto "panel" auto / minmax(0, 1fr); }
}
