/* Its height is fixed, since the board mustn't shift under a press that selects a point. */
.status-bar {
  display: flex;
  flex: none;
  align-items: center;
  justify-content: center;
  gap: 0.6rem;
  height: 3rem;
  padding-inline: 1rem;
}

.hint { margin: 0; color: var(--muted-foreground); line-height: 1.25; text-align: center }
label { display: flex; align-items: center; gap: 0.3rem; margin: 0; color: var(--muted-foreground) }
input { width: 4.4rem; min-height: 0; height: 1.9rem; padding-block: 0; padding-inline: 0.4rem }
