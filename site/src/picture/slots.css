.wall { fill: #2b1730; stroke: var(--brass-dark); stroke-width: 3; }
.arch { fill: #150d20; stroke: var(--brass); stroke-width: 2.5; transition: fill 0.4s; }
.curtain { fill: var(--wax); opacity: 0.7; transition: fill 0.25s; }
.emblem { width: 34px; height: 34px; color: var(--brass-light); stroke-width: 1.5; }
.points { fill: #2c1d06; font-size: 29px; }
.name { fill: var(--brass-light); font-size: 17px; font-style: italic; font-weight: 400; }
.filled .arch { fill: #ffe9ae; filter: drop-shadow(0 0 12px var(--clerk)); }
.filled .curtain { opacity: 1; }
.filled .emblem { color: var(--wax); }
