.sentence {
  container-type: inline-size;
  display: flex;
  flex-wrap: wrap;
  justify-content: center;
  row-gap: 8px;
}

/* The keys shrink to fit on one line. Past a point, the words wrap and only the longest has to fit. */
.word { --pitch: min(clamp(34px, 99cqw / var(--steps), 62px), 99cqw / var(--word-steps)) }

.keys, .steps { position: relative; display: flex; justify-content: center }

/* A little space bar marks each word's start and end. Those of neighboring words coincide. */
.keys::before, .keys::after {
  content: "";
  position: absolute;
  bottom: 4%;
  width: calc(var(--pitch) * 0.5);
  height: calc(var(--pitch) * 0.16);
  border-radius: 99px;
  background: #a89b81;
}

.keys::before { left: 0; translate: -50% }
.keys::after { right: 0; translate: 50% }

.key {
  display: grid;
  place-items: center;
  width: calc(var(--pitch) * 0.88);
  height: calc(var(--pitch) * 0.88);
  margin: 0 calc(var(--pitch) * 0.06);
  border: calc(var(--pitch) * 0.06) solid #c9bfa9;
  border-radius: 50%;
  background: radial-gradient(circle at 50% 30%, #4a3d30, #1f1811);
  box-shadow: 0 2px 0 #7d725e;
  color: #fdf6e3;
  font: 700 calc(var(--pitch) * 0.5) / 1 var(--typewriter);
}

.step {
  display: grid;
  justify-items: center;
  gap: 1px;
  width: var(--pitch);
  min-width: 0;
  min-height: 0;
  padding: 3px 0;
  border-radius: 7px;
  color: var(--wanted);
  cursor: pointer;
}

.step.missing { color: var(--missing) }
.step:hover { background: var(--page) }
.step[aria-pressed="true"] { background: var(--banana-soft) }

svg { width: 88%; height: auto; overflow: visible }
path { fill: none; stroke: currentColor; stroke-width: 1.6; stroke-linecap: round; stroke-linejoin: round }
.missing .arc { stroke-dasharray: 2 3.5 }

.chance { font: 700 min(0.9rem, var(--pitch) * 0.34) / 1.2 var(--font-sans); white-space: nowrap }

@media (forced-colors: active) {
  .keys::before, .keys::after { forced-color-adjust: none; background: CanvasText }
  .step[aria-pressed="true"] { box-shadow: inset 0 0 0 2px Highlight }
}
