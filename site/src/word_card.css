.word-card {
  position: relative;
  display: grid;
  place-content: center;
  justify-items: center;
  gap: 2px;
  width: auto;
  min-height: 2.4rem;
  padding: 2px 7px;
  border: 1px solid var(--line);
  border-radius: 7px;
  background: var(--page);
  color: var(--ink);
  font: 700 1rem/1.1 var(--typewriter);
  cursor: pointer;
  transition: background-color 0.15s, border-color 0.15s;
}

.word-card:hover { border-color: var(--ink) }
.word-card.chosen { border-color: var(--banana-edge); background: var(--banana-soft) }
.word-card.held { border: 1px dashed var(--ink); background: var(--ink); color: var(--page) }

/* There's one more mark than there are letters, so each falls between the two keys of its pair. */
.marks { display: flex; align-items: center; height: 5px }
i { width: calc(1ch - 2px); height: 5px; margin: 0 1px; border-radius: 3px }
.wanted { background: var(--wanted) }
.wrong_turn { height: 2px; background: var(--wrong-turn) }
.harmless { height: 2px; background: var(--faint); opacity: 0.4 }

.new-pairs {
  position: absolute;
  top: -7px;
  right: -4px;
  padding: 1px 4px;
  border-radius: 8px;
  background: var(--wanted);
  color: var(--panel);
  font: 700 0.66rem/1.2 var(--font-sans);
}

.word-card.swap { grid-template: auto 1fr auto / minmax(0, 1fr); gap: 0; padding: 3px 1px }
.word-card.best { border-color: var(--ink); box-shadow: 0 0 0 1px var(--ink) }

.figure, .judgment { font: 400 0.78rem/1.1 var(--font-sans); text-align: center; white-space: normal }
.figure { align-self: center }
.judgment { display: flex; flex-wrap: wrap; justify-content: center; gap: 0 2px; font-weight: 700 }
.better { color: var(--wanted) }
.worse { color: var(--missing) }
.rosette { padding: 0 3px; border-radius: 4px; background: var(--ink); color: var(--panel) }

/* The marks keep the web's colors, and a thick border does the work of a card's background. */
@media (forced-colors: active) {
  i { forced-color-adjust: none }
  .harmless { border-top: 2px dotted CanvasText; border-radius: 0; background: none; opacity: 1 }

  .word-card.chosen:not(.swap) { padding: 0 5px; border: 3px solid Highlight }
  .word-card.held { padding: 0 5px; border: 3px dashed CanvasText }
  .word-card.best { padding: 1px 0; border: 3px solid Highlight }
}
