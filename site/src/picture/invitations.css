.thread path { fill: none; transition: d 0.25s ease-out; }
.casing { stroke: #120e22; stroke-width: 11; }
.silk { stroke: var(--clerk); stroke-width: 6; }

.paper {
  fill: color-mix(in srgb, var(--clerk) 18%, #fffaf0);
  stroke: var(--clerk);
  stroke-width: 2;
}

.fold { fill: none; stroke: var(--clerk); stroke-width: 1.5; }
.seal circle { fill: var(--wax); stroke: var(--clerk); stroke-width: 2; }
.seal text { fill: white; font-size: 25px; }
.rerouted .silk { stroke-dasharray: 14 6; animation: flow 0.6s linear 5; }
.dimmed { opacity: 0.15; }
.thread-end { fill: transparent; }

@keyframes flow {
  to { stroke-dashoffset: -20; }
}
