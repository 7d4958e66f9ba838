.hole { fill: #0c0918; stroke: var(--brass-dark); stroke-width: 2.5; }
.target { fill: transparent; }
.target.free { cursor: pointer; }
.star { filter: drop-shadow(0 0 8px #f3d88f80); }
.star rect { fill: var(--brass-light); }
.star text { fill: #2c1d06; font-size: 22px; }
.marker { fill: white; stroke: #0c0918; stroke-width: 5; stroke-linejoin: round; }
.marker circle { fill: #0c0918; }
