p { margin: 0 }

.headline { color: var(--wanted); font: 700 1.85rem/1.1 var(--font-heading) }
.headline.impossible { color: var(--missing) }

.reason { display: grid; align-content: start; gap: 8px; min-height: 7.6rem; font-size: 0.9rem }
.untrained { color: var(--faint) }

.exact { display: flex; align-items: center; gap: 10px }
.fraction { display: grid; font: 700 1.15rem/1.4 var(--typewriter); text-align: center; overflow-wrap: anywhere }
.bottom { padding: 0 4px; border-top: 1.5px solid }

.missing-pairs { display: flex; flex-wrap: wrap; gap: 5px }

.missing-pairs button {
  width: auto;
  min-height: 0;
  padding: 2px 7px;
  border: 1px dashed var(--missing);
  border-radius: 6px;
  color: var(--missing);
  font-size: 0.82rem;
  font-weight: 600;
  cursor: pointer;
}

.missing-pairs button:hover, .missing-pairs [aria-pressed="true"] { background: var(--banana-soft) }

.meter { position: relative; padding-top: 2.3rem }
.track { height: 12px; overflow: hidden; border-radius: 6px; background: var(--line) }
.fill { height: 100%; background: linear-gradient(90deg, var(--banana), var(--wanted) 16rem); transition: width 0.5s }
.ends { display: flex; justify-content: space-between; color: var(--faint); font-size: 0.75rem }

.mark { position: absolute; top: 0; display: grid; justify-items: center; font-size: 1.3rem; translate: -50% }
.mark::after { content: ""; width: 2px; height: 17px; background: var(--ink); opacity: 0.35 }

.goal { min-height: 2.8em; font-size: 0.9rem; line-height: 1.4 }

figure { display: grid; justify-items: center; gap: 12px; margin: auto 0 }
figure svg { width: 8.5rem }

figcaption {
  position: relative;
  display: grid;
  place-items: center;
  width: 100%;
  min-height: 4.2rem;
  margin: 0;
  padding: 8px 14px;
  border-radius: 16px;
  background: var(--page);
  color: var(--ink);
  font: italic 1.02rem/1.3 var(--font-heading);
  text-align: center;
  text-wrap: balance;
}

figcaption::after {
  content: "";
  position: absolute;
  top: 100%;
  left: 58%;
  width: 18px;
  height: 13px;
  background: inherit;
  clip-path: polygon(0 0, 100% 0, 10% 100%);
}

/* Where the panel isn't a tall column, the monkey sits beside what it says. */
@media (width < 1180px), (width < 73.75em) {
  .reason, .goal { min-height: 0 }
  figure { grid-template-columns: 1fr 5.5rem; align-items: center }
  figure svg { width: 100% }
  figcaption::after { top: 45%; left: 100%; width: 12px; clip-path: polygon(0 0, 100% 50%, 0 100%) }
}

@media (forced-colors: active) {
  .track { border: 1px solid CanvasText }
  .fill, .mark::after { forced-color-adjust: none; background: CanvasText; opacity: 1 }
  .fill { background: Highlight }
  .missing-pairs [aria-pressed="true"] { box-shadow: 0 0 0 2px Highlight }
}
