rect {
  fill: var(--clerk);
  transform-box: fill-box;
  transform-origin: center;
  animation: shower ease-in;
}

rect:nth-child(3n) { fill: var(--brass-light); }
rect:nth-child(2n) { --drift: -1; }

@keyframes shower {
  to {
    transform: translate(calc(var(--drift, 1) * 70px), 930px) rotate(calc(var(--drift, 1) * 900deg));
  }
}
