.case { fill: #1a1530; stroke: var(--brass-dark); stroke-width: 3; }
.rail { stroke: #ffffff12; stroke-width: 2; }
.rivet { fill: var(--brass-dark); }
.glass { fill: #262045; stroke: #ffffff24; }
.gleam { stroke: #ffffff14; stroke-width: 3; stroke-linecap: round; }
.height { fill: var(--brass); font-size: 21px; }
.letter { fill: #2c1d06; font-size: 22px; }
