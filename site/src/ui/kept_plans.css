.plans { display: grid; grid-template-columns: minmax(0, 1fr); gap: 4px; outline: none; }
.plan, form { display: flex; flex-direction: row; align-items: center; gap: 4px; margin: 0; }
.plan > span, input { flex: 1; min-width: 0; }
.plan > span { font-size: 13px; line-height: 1.2; overflow-wrap: anywhere; }
.plan b { font-weight: 600; }
.plan small { white-space: nowrap; color: #98a0c2; }
input { height: auto; min-height: 0; align-self: stretch; padding-block: 0; background: #0b0e1e; }
.alert { margin: 4px 0 0; font-size: 13px; }
