.browser-check { flex: none; margin: auto 0 0; padding: 0.7rem 1rem; border-top: 1px solid var(--border); font-size: 0.8125rem }
.status { white-space: normal }
