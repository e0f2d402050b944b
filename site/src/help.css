.help { width: min(36rem, 100vw - 24px); max-width: none; background: var(--panel) }
.help p { margin: 12px 0 }
.sum { font: 700 1.1rem var(--typewriter); text-align: center }

.advice { border-color: var(--banana-edge); background: var(--banana-soft); color: var(--ink) }
.no-advice { margin: 0; color: var(--faint); font: italic 1rem/1.75 var(--font-heading); text-align: center }
