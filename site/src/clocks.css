.clocks { display: flex; flex-wrap: wrap; gap: 0.3rem }
svg { width: var(--clock-size, 2.4rem); height: auto; rotate: -90deg }
.face { fill: var(--card); stroke: var(--covered); stroke-width: 0.9 }
.slice { fill: none; stroke: var(--covered); stroke-width: 9 }
.slice.full { stroke-dasharray: none }
.ticks { fill: none; stroke: var(--card); stroke-width: 2.2; stroke-dasharray: 0.14 0.86; stroke-dashoffset: 0.07 }
.pin { fill: var(--card); stroke: var(--covered); stroke-width: 0.6 }
