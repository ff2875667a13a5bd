/* Its height is fixed, since the board mustn't shift under a press that selects a point. */
.status-bar { position: relative; display: flex; flex: none; height: 3rem }
.status-line { display: flex; flex: 1; align-items: center; gap: 0.6rem; padding-inline: 1rem }
.zoom { position: relative; flex: none; width: 7.5rem; height: 3rem }

@container (width < 31rem) {
  .status-line { justify-content: center; padding-inline: 0.5rem }
  .zoom { position: absolute; inset: auto 0 5.4rem auto }
}

.hint { margin: 0; color: var(--muted-foreground); line-height: 1.25 }
label { display: flex; align-items: center; gap: 0.3rem; margin: 0; color: var(--muted-foreground) }
input { width: 4.4rem; min-height: 0; height: 1.9rem; padding-block: 0; padding-inline: 0.4rem }
