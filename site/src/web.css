header { display: flex; flex-wrap: wrap; align-items: baseline; justify-content: space-between; gap: 2px 12px }

.wanted { --color: var(--wanted) }
.wrong_turn { --color: var(--wrong-turn) }
.harmless { --color: light-dark(#b3a68c, #7a6e59) }
.missing { --color: var(--missing) }

.legend { display: flex; flex-wrap: wrap; gap: 0 12px; margin: 0; padding: 0; list-style: none; color: var(--faint); font-size: 0.78rem }
.legend li { display: flex; align-items: center; gap: 4px; margin: 0; white-space: nowrap }
.legend li::before { content: ""; width: 14px; border-top: 3px solid var(--color) }
.legend .missing::before { border-top-style: dotted }
.legend .wrong_turn::before { border-top-width: 2px }
.legend .harmless::before { opacity: 0.5 }

svg { flex: 1; width: 100%; max-height: 36rem; overflow: visible }

.arrow { transition: opacity 0.2s }
.arrow.wrong_turn { opacity: 0.8 }
.arrow.harmless { opacity: 0.35 }
.arrow.dimmed { opacity: 0.12 }
.shaft { fill: none; stroke: var(--color); transition: stroke-width 0.4s, stroke 0.4s }
.point { fill: var(--color); transition: fill 0.4s }
.missing .shaft { stroke-dasharray: 4 4 }
.trace { fill: none; stroke: var(--banana); stroke-width: 12; stroke-linecap: round; opacity: 0.55 }

.cap { cursor: pointer; outline: none }
.cap circle { fill: #2f251b; stroke: #c9bfa9; stroke-width: 2.5 }
.cap text { fill: #fdf6e3; font: 700 20px var(--typewriter); text-anchor: middle; dominant-baseline: central }
.hub circle { fill: var(--jungle) }
.hub text { font: 600 12px var(--font-sans) }
.rim circle { fill: var(--page); stroke: var(--faint); stroke-width: 1.2 }
.rim text { fill: var(--ink); font-size: 15px }
.idle { opacity: 0.3 }
.cap:hover circle, .cap[aria-pressed="true"] circle { stroke: var(--banana); stroke-width: 4 }
.cap:focus-visible circle { stroke: var(--ring); stroke-width: 5 }

.next-keys {
  display: flex;
  flex-wrap: wrap;
  align-items: center;
  justify-content: center;
  gap: 4px 6px;
  min-height: 1.7rem;
  color: var(--faint);
  font-size: 0.85rem;
  text-align: center;
}

.next { padding: 0 7px; border: 1.5px solid var(--color); border-radius: 6px; color: var(--ink) }

@media (prefers-reduced-motion: no-preference) {
  .arrow { animation: appear 0.5s }
}

@keyframes appear { from { opacity: 0 } }

/* The arrows keep their colors, so what explains them has to as well. */
@media (forced-colors: active) {
  .legend li::before, .next { forced-color-adjust: none }
}
