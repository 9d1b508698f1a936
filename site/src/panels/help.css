.help { width: min(48rem, 100vw - 2rem); max-width: none; background: var(--paper); color: var(--ink) }
h2 { font-size: 1.6rem; font-style: italic; outline: none }
ul { display: grid; align-content: start; gap: 0.7rem; margin: 0; padding-left: 1.1rem; font-size: 0.95rem }
