.masthead {
  display: flex;
  flex-wrap: wrap;
  align-items: center;
  gap: 6px 16px;
  padding: 10px max(16px, (100% - 1400px) / 2);
  background: var(--jungle);
  color: #fdf6e3;
}

h1 { margin: 0; font: 700 1.4rem/1.2 var(--font-heading) }

main { display: grid; gap: 14px; max-width: 1432px; margin: 0 auto; padding: 14px 16px 32px }

.desk {
  display: grid;
  grid-template:
    "target target odds" auto
    "words  web    odds" minmax(32rem, 1fr)
    / 25rem minmax(0, 1fr) 19rem;
  gap: 14px;
}

.target-panel { grid-area: target }
.words-panel { grid-area: words }
.odds-panel { grid-area: odds }
.web-panel { grid-area: web; gap: 4px }
