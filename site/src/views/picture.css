.paint { fill: var(--paint) }
.stripe { fill: var(--disputed-ink); opacity: 0.4 }

.stroke {
  fill: none;
  stroke: var(--line);
  stroke-width: calc(var(--line-width) * var(--pen, 1px));
  stroke-linecap: round;
  vector-effect: non-scaling-stroke;
}

.canceled, .interior { stroke-dasharray: 3 5 }
