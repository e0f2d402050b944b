.fur { fill: #8a5632 }
.skin { fill: #f5d3a6 }
.ear { fill: #e8ad86 }
.cheek { fill: #f0a183; opacity: 0.6 }
.dark { fill: #35200f }
.tongue { fill: #ee7b7b }
.line { fill: none; stroke: #35200f; stroke-width: 2.6; stroke-linecap: round }

.eyes { transform-box: fill-box; transform-origin: center }

.banana { width: 1.5em; height: 1.5em; fill: var(--panel); stroke: var(--faint); stroke-linejoin: round; opacity: 0.6 }
.banana.earned { fill: var(--banana); stroke: #8a6400; opacity: 1 }
.ridge { fill: none; stroke-width: 0.6 }

@media (prefers-reduced-motion: no-preference) {
  .eyes { animation: blink 5s infinite }
  .banana.earned { animation: pop 0.5s }
}

@keyframes blink { 0%, 96%, 100% { scale: 1 1 } 98% { scale: 1 0.1 } }
@keyframes pop { 40% { scale: 1.6; rotate: -15deg } }
