svg { display: block; width: 100%; height: auto; background: #0b0e1e; border-radius: 6px; }
line { stroke: #232a4a; }
text { font-size: 11px; font-variant-numeric: tabular-nums; fill: #98a0c2; }
.callers, .newest { text-anchor: end; }
polyline { fill: none; stroke: currentColor; stroke-width: 1.3; stroke-linejoin: round; }
polyline.real { stroke-width: 2.4; }
polyline.fully-trained { stroke-dasharray: 3 2; }
.untrained { color: #f08c80; }
.real { color: #ffe3a0; }
.fully-trained { color: #7fb4ee; }

.legend { margin: 0; padding: 0; list-style: none; font-variant-numeric: tabular-nums; }
.legend li { display: grid; grid-template-columns: 16px 1fr auto 8.4em; gap: 6px; align-items: center; }
.legend li::before { content: ""; border-top: 2px solid; }
.legend li.fully-trained::before { border-top-style: dashed; }
.legend small { text-align: right; color: #98a0c2; }
