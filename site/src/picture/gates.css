.housing rect { fill: #3a2c2c; stroke: var(--brass); stroke-width: 2.5; }
.housing circle, .arrow, .mark { fill: var(--brass-light); }
