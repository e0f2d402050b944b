.word-card {
  position: relative;
  display: grid;
  place-content: center;
  justify-items: center;
  gap: 2px;
  width: auto;
  min-height: 2.4rem;
  padding: 2px 7px;
  border: 1px solid var(--line);
  border-radius: 7px;
  background: var(--page);
  color: var(--ink);
  font: 700 1rem/1.1 var(--typewriter);
  cursor: pointer;
  transition: background-color 0.15s, border-color 0.15s;
}

.word-card:hover { border-color: var(--ink) }
.word-card.chosen { border-color: var(--banana-edge); background: var(--banana-soft) }

/* There's one more mark than there are letters, so each falls between the two keys of its pair. */
.marks { display: flex; align-items: center; height: 5px }
i { width: calc(1ch - 2px); height: 5px; margin: 0 1px; border-radius: 3px }
.wanted { background: var(--wanted) }
.wrong_turn { height: 2px; background: var(--wrong-turn) }
.harmless { height: 2px; background: var(--faint); opacity: 0.4 }

.new-pairs {
  position: absolute;
  top: -7px;
  right: -4px;
  padding: 1px 4px;
  border-radius: 8px;
  background: var(--wanted);
  color: var(--panel);
  font: 700 0.66rem/1.2 var(--font-sans);
}
