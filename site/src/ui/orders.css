details { font-size: 13px; color: #98a0c2; }
.orders { display: grid; grid-template-columns: 1fr 1fr; gap: 6px; margin-top: 8px; }
.surges { grid-column: span 2; display: flex; align-items: center; justify-content: space-between; gap: 4px; }

/* The worth changes with each round, so it has room kept for it. */
.worth { grid-column: span 2; min-height: 3em; margin: 0; font-size: inherit; line-height: 1.5; }
