.picker { width: min(50rem, 100vw - 24px); max-width: none; background: var(--panel) }
header { display: flex; align-items: center; justify-content: space-between }

.targets {
  display: grid;
  grid-template-columns: repeat(auto-fill, minmax(min(14rem, 100%), 1fr));
  gap: 8px;
  margin: 12px 0 16px;
}

a {
  display: grid;
  grid-template-columns: 1fr auto;
  align-items: center;
  gap: 4px;
  padding: 10px 12px;
  border: 1px solid var(--line);
  border-radius: 10px;
  background: var(--page);
  color: var(--ink);
  text-decoration: none;
}

a:hover { border-color: var(--ink) }
a[aria-current] { border-color: var(--banana-edge); background: var(--banana-soft) }
strong { grid-column: 1 / -1; font: 700 1.02rem var(--typewriter); overflow-wrap: anywhere }
small { color: var(--faint); font-size: 0.74rem }
.bunch { display: flex; font-size: 0.74rem }

/* Edit and Remove sit in the card's corner, but outside its link. */
.own { display: grid }
.own > * { grid-area: 1 / 1 }
.own a { align-content: space-between; padding-bottom: 3px }
.own small { line-height: 2.25rem }
.actions { display: flex; place-self: end; margin: 4px }
.actions button { height: 2.25rem }
.remove { color: var(--missing) }

form { display: flex; flex-direction: row; align-items: end; gap: 8px; max-width: none }
label { flex: 1; min-width: 0 }
form button { align-self: end }
input { width: 100%; max-width: none }
p { margin: 8px 0 0; color: var(--faint); font-size: 0.875rem }
.problem { color: var(--missing) }

/* The text box has a whole row of the list, and on a phone its buttons go below it. */
.editor {
  grid-column: 1 / -1;
  flex-wrap: wrap;
  justify-content: end;
  scroll-margin: 12px;
  padding: 10px 12px;
  border: 1px solid var(--ink);
  border-radius: 10px;
  background: var(--page);
}

.editor label { flex-basis: 16rem; overflow-wrap: anywhere }
.editor .problem { flex-basis: 100%; margin: 0 }

@media (width < 20em) {
  .picker { padding-inline: 12px }
}

@media (forced-colors: active) {
  a[aria-current] { box-shadow: 0 0 0 2px Highlight }
}
