.fur { fill: #8a5632 }
.skin { fill: #f5d3a6 }
.ear { fill: #e8ad86 }
.cheek { fill: #f0a183; opacity: 0.6 }
.dark { fill: #35200f }
.tongue { fill: #ee7b7b }
.line { fill: none; stroke: #35200f; stroke-width: 2.6; stroke-linecap: round }

.eyes { transform-box: fill-box; transform-origin: center }

.typist { width: 100%; max-width: 16rem; margin: 0 auto; overflow: visible }
.tail, .limb { fill: none; stroke: #8a5632; stroke-linecap: round }
.tail { stroke-width: 9 }
.limb { stroke-width: 17 }
.fingers { stroke: #c99a68; stroke-width: 1.5; stroke-linecap: round }
.sheet { fill: #fffdf6 }
.print { stroke: #a89b81; stroke-width: 2.5; stroke-dasharray: 11 3 6 3 }
.roller { fill: #241b13 }
.machine { fill: #d9503f }
.arm { transform-origin: 40px 56px }

.banana { width: 1.5em; height: 1.5em; fill: var(--panel); stroke: var(--faint); stroke-linejoin: round; opacity: 0.6 }
.banana.earned { fill: var(--banana); stroke: #8a6400; opacity: 1 }
.ridge { fill: none; stroke-width: 0.6 }

@media (prefers-reduced-motion: no-preference) {
  .eyes { animation: blink 5s infinite }
  .typing .arm { animation: hammer 0.13s infinite alternate }
  .typing .offbeat { animation-direction: alternate-reverse }
  .typing .nodding { animation: nod 0.4s infinite alternate }
  .typing .carriage { animation: travel 1.1s infinite linear }
  .banana.earned { animation: pop 0.5s }
}

@keyframes blink { 0%, 96%, 100% { scale: 1 1 } 98% { scale: 1 0.1 } }
@keyframes hammer { to { rotate: -14deg; translate: 0 -12px } }
@keyframes nod { from { rotate: -4deg } to { rotate: 4deg; translate: 0 2px } }
@keyframes travel { 0%, 100% { translate: 12px } 85% { translate: -12px } }
@keyframes pop { 40% { scale: 1.6; rotate: -15deg } }
