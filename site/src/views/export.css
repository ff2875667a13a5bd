.export { --code-max-height: min(22rem, 40dvh); width: min(54rem, 100vw - 2rem); max-width: none }

/* If it were centered, the field would move as what's typed there changes its height. */
.export { margin-top: 4dvh; max-height: 92dvh }

h2, p { margin: 0 0 0.6rem }
.segmented { margin-bottom: 0.6rem }
.point { margin-bottom: 0.6rem }
.point input { width: 14rem }
.file { min-width: 0; padding: 0 }
footer { display: flex; justify-content: end; gap: 0.5rem; margin-top: 1rem }
