.housing rect { fill: #3a2c2c; stroke: var(--brass); stroke-width: 2.5; }
.housing circle, .arrow, .mark { fill: var(--brass-light); }
.held rect { fill: #f3d88f1f; stroke: var(--brass-light); stroke-dasharray: 8 6; }
.outline { fill: none; stroke: var(--clerk); stroke-width: 4; pointer-events: none; }
.outline rect { stroke-dasharray: 12 7; }
.outline .arrow { fill: var(--clerk); stroke: none; }

.newest rect {
  fill: #54402e;
  stroke: var(--brass-light);
  stroke-width: 4;
  animation: bolt 0.6s ease-out;
}

.changed rect {
  fill: #4b2f78;
  stroke: #d3b0ff;
  stroke-width: 4;
  filter: drop-shadow(0 0 10px #b07cff);
}

@keyframes bolt {
  from { fill: var(--brass-light); stroke-width: 16; }
}
