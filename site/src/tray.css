header { display: flex; align-items: center; white-space: nowrap }
h2 { flex: 1 }
footer { display: flex; align-items: center; gap: 6px }
button { padding-inline: 7px }

#lesson { display: grid; grid-template-columns: minmax(0, 1fr); gap: 10px; outline: none; scroll-margin: 12px }

#hand { flex: 0 1 auto; outline: none; line-height: 0.8; white-space: normal }
#hand strong { font-family: var(--typewriter) }
#hand small { display: inline-block; margin: 0; line-height: 1 }
.cancel { margin: 0 auto 0 6px }

.tray {
  display: grid;
  grid-template-columns: repeat(4, minmax(0, 1fr));
  gap: 6px;
  margin: 0;
  padding: 0;
  list-style: none;
  outline: none;
}

/* A card has room for a swap's figures, so that picking a word up doesn't move the list. */
li { display: grid; grid-template-columns: minmax(0, 1fr); min-height: 4.25rem; margin: 0 }

.vacant {
  place-items: center;
  border: 1.5px dashed var(--line);
  border-radius: 7px;
  color: var(--faint);
  font-family: var(--typewriter);
}

/* Its height is fixed, or a long forecast would move the list from under the pointer. */
.forecast {
  display: flex;
  flex: 1;
  align-items: center;
  height: 2.4em;
  margin: 0;
  color: var(--faint);
  font-size: 0.875rem;
  line-height: 1.2;
}

@media (width < 360px), (width < 22.5em) {
  header { flex-wrap: wrap; justify-content: end }
}

/* The second range is empty with the usual font. */
@media (width < 20em), (360px <= width < 22.5em) {
  .tray { grid-template-columns: repeat(2, minmax(0, 1fr)) }
  footer { flex-wrap: wrap; justify-content: end }
  .forecast { flex-basis: 100% }
}
