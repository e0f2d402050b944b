.page { outline: none }

.masthead {
  display: flex;
  flex-wrap: wrap;
  align-items: center;
  gap: 6px 16px;
  padding: 10px max(16px, (100% - max(1400px, 87.5rem)) / 2);
  background: var(--jungle);
  color: #fdf6e3;
}

.masthead button { border: 1px solid #fdf6e366; background: transparent; color: inherit }
.masthead button:hover { background: #fdf6e31c }
.harvest { display: flex; align-items: center; gap: 4px; font-weight: 600 }

hgroup { flex: 1 1 20rem }
hgroup p { margin: 0; color: #bcd5c6; font-size: 0.9rem }
h1 { margin: 0; font: 700 1.4rem/1.2 var(--font-heading) }

main { display: grid; gap: 14px; max-width: max(1432px, 87.5rem + 32px); margin: 0 auto; padding: 14px 16px 32px }

.desk {
  display: grid;
  grid-template:
    "target target odds" auto
    "words  web    odds" minmax(32rem, 1fr)
    / 25rem minmax(0, 1fr) 19rem;
  gap: 14px;
}

.target-panel { grid-area: target }
.target-panel header { display: flex; align-items: baseline; justify-content: space-between }
.words-panel { grid-area: words }
.odds-panel { grid-area: odds }
.web-panel { grid-area: web; gap: 4px }

/* The side columns grow with the browser's font, so in every style sheet the widths at which the
   layout changes do too. Under 20em is a phone with a large font. */
@media (width < 1180px), (width < 73.75em) {
  .desk {
    grid-template:
      "target target" auto
      "words  odds" auto
      "words  web" auto
      / minmax(0, 1fr) minmax(0, 1fr);
  }
}

@media (width < 720px), (width < 45em) {
  main { padding-inline: 8px }
  .desk { grid-template: "target" "words" "odds" "web" / minmax(0, 1fr) }
  .harvest { margin-right: auto }
  .target-panel small { display: block; margin: 0 }
}

@media (width < 20em) {
  .target-panel header { flex-wrap: wrap }
}
