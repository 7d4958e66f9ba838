.lamp { fill: #ffd766; stroke: #f3d88f55; stroke-width: 9; transition: r 0.2s, opacity 0.2s; }
