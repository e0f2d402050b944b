.finder { display: flex; gap: 6px }
input { flex: 1; width: 0; max-width: none }
.sought { border-color: var(--banana-edge); background: var(--banana-soft); color: var(--ink) }

.bank {
  flex: 1 1 17rem;
  contain: size;
  min-height: 0;
  margin: 0 -8px -8px;
  padding: 0 8px 8px;
  overflow-y: auto;
  scrollbar-width: thin;
}

h3 { margin: 2px 0 9px; color: var(--faint); font: 600 0.78rem var(--font-sans) }
.shelf { display: flex; flex-wrap: wrap; gap: 9px 7px; margin-bottom: 14px }
.notice { margin: 0 0 10px; color: var(--missing) }

@media (width < 20em) {
  .finder { flex-wrap: wrap }
  input { flex-basis: 100% }
}
