.hole { fill: #0c0918; stroke: var(--brass-dark); stroke-width: 2.5; }
.target { fill: transparent; }
.target.free { cursor: pointer; }
