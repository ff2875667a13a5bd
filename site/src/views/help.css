.help { width: min(42rem, 100vw - 2rem); max-width: none }
h2, h3, p, ul { margin: 0 0 0.6rem }
p { color: inherit }
h3 { margin-top: 1rem }
.keys { display: grid; grid-template-columns: repeat(auto-fill, minmax(15rem, 1fr)); gap: 0 2rem }
footer { display: flex; justify-content: end; margin-top: 1rem }
