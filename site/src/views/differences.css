.marks { fill: none; stroke: var(--differs-ink); stroke-width: 2.2; stroke-linejoin: round }
.marks path { vector-effect: non-scaling-stroke }

.differences { flex: none; margin: 0; color: var(--muted-foreground); font-size: 0.8125rem }
.differences.has-marks { color: var(--differs-ink); font-weight: 600 }

/* This is the key to the rings on the board. */
.has-marks::before {
  content: "";
  display: inline-block;
  width: 0.9em;
  height: 0.9em;
  margin-inline-end: 0.4em;
  border: 2px solid;
  border-radius: 50%;
  vertical-align: -0.1em;
}
