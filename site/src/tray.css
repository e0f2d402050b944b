header { display: flex; align-items: center; white-space: nowrap }
h2 { flex: 1 }
header button { padding-inline: 7px }

.tray {
  display: grid;
  grid-template-columns: repeat(4, minmax(0, 1fr));
  gap: 6px;
  margin: 0;
  padding: 0;
  list-style: none;
  outline: none;
}

li { display: grid; grid-template-columns: minmax(0, 1fr); height: 2.6rem; margin: 0 }

.vacant {
  place-items: center;
  border: 1.5px dashed var(--line);
  border-radius: 7px;
  color: var(--faint);
  font-family: var(--typewriter);
}

/* Its height is fixed, or a long forecast would move the list from under the pointer. */
.forecast {
  display: flex;
  align-items: center;
  height: 2.4em;
  margin: 0;
  color: var(--faint);
  font-size: 0.875rem;
  line-height: 1.2;
}
