.help { width: min(36rem, 100vw - 24px); max-width: none; background: var(--panel) }
.help h2 { outline: none }
.help p { margin: 12px 0; color: var(--ink) }
.sum { font: 700 1.1rem var(--typewriter); text-align: center }

.hint { border: 1px solid var(--line); background: var(--page); color: var(--ink) }
.hint:hover { border-color: var(--ink) }
.advice { border-color: var(--banana-edge); background: var(--banana-soft); font-weight: 600 }
.no-advice { margin: 0; color: var(--faint); font: italic 1rem/2 var(--font-heading); text-align: center }
