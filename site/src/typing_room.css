.room {
  display: grid;
  grid-template-columns: 16rem minmax(0, 1fr) 17rem;
  align-items: start;
  gap: 28px;
  padding: 22px 24px 30px;
  border-radius: 14px;
  background: radial-gradient(circle at 50% 0, #27624b, var(--jungle) 70%);
  color: #fdf6e3;
  scroll-margin: 14px;
}

.side { display: grid; gap: 10px }
h3 { margin: 10px 0 0; font: 700 1rem var(--font-heading) }
p { margin: 0 }

button { min-height: 2.6rem; border: 1px solid #fdf6e366; background: transparent; color: inherit }
button:enabled:hover { background: #fdf6e31c }
.go { border-color: var(--banana); background: var(--banana); color: #2c2218; font-weight: 700 }
.go:enabled:hover { background: #ffe070 }

.outlook { min-height: 4.2em; font: italic 1.05rem/1.4 var(--font-heading); text-align: center }

dl { display: grid; grid-template-columns: 1fr 1fr; gap: 8px; margin: 0 }
dl div { padding: 8px 10px; border-radius: 9px; background: #0003 }
dt, small, .note { color: #bcd5c6; font: 400 0.8rem/1.4 var(--font-sans) }
dd { margin: 0; font: 700 1.1rem/1.4 var(--typewriter) }

.closest { display: grid; gap: 8px; margin: 0; padding: 0; list-style: none; font: 0.95rem var(--typewriter) }
.closest:empty::before { content: "None yet."; font: 0.9rem var(--font-sans) }
li { display: flex; flex-wrap: wrap; align-items: baseline; justify-content: space-between; gap: 2px 8px; margin: 0 }

/* A long target makes a long page, and Stop should stay within reach all the way down it. */
@media (width >= 1180px) and (width >= 73.75em) {
  .side { position: sticky; top: 16px }
}

@media (width < 1180px), (width < 73.75em) {
  .room { grid-template-columns: 16rem minmax(0, 1fr); grid-template-rows: auto 1fr }
  .sheet { grid-area: 1 / 2 / 3 }
}

/* The page's length keeps changing, so on a phone it comes last, where it can't jog anything. */
@media (width < 720px), (width < 45em) {
  .room { grid-template: none / minmax(0, 1fr); gap: 8px; padding: 16px 14px 22px }
  .sheet { grid-area: 3 / 1 }

  .controls { grid-template-columns: 7rem 1fr; align-items: center }
  .controls h2, .outlook { grid-column: 1 / -1 }
  .controls > :global(.typist) { grid-row: span 2 }
  .outlook { min-height: 2.8em }
  dl div { padding-block: 4px }
}

@media (width < 20em) {
  .room { overflow-wrap: anywhere }
  .controls { grid-template-columns: minmax(0, 1fr) }
  .controls > :global(.typist) { width: 7rem }
}
