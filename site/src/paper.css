/* Paper is white in a dark room too, so its colors don't follow the theme. */
.paper {
  min-height: 33rem;
  padding: 18px clamp(14px, 3vw, 34px) 26px;
  border-radius: 3px;
  background: #fffdf6;
  box-shadow: 0 6px 24px #0005;
  color: #776b5a;
  font: 0.95rem/1.65 var(--typewriter);
}

.stacked { box-shadow: 4px 4px 0 #e9e0c9, 8px 8px 0 #cfc4a8, 0 6px 24px #0005 }

p { margin: 0; max-width: none }
.page-number { margin-bottom: 8px; text-align: right }
.blank { margin: 10rem auto 0; max-width: 22rem; text-align: center }
.typed { overflow-wrap: anywhere }

b { color: #2c2218 }

mark { padding: 1px 3px; border-radius: 3px; color: #2c2218; font-weight: 700; white-space: nowrap }
.near-miss { background: #ffe470 }
.hit { padding: 3px 8px; border-radius: 12px; background: #18794e; box-shadow: 0 0 0 4px #18794e44; color: white }

.slip { color: #b81f36; text-decoration: underline wavy 1px; text-underline-offset: 3px }

/* A proofreader's caret shows where a key was left out. */
.left-out { position: relative; margin: 0 0.2ch }
.left-out::after { content: "^"; position: absolute; top: 0.7em; left: -0.5ch; color: #b81f36; line-height: 1 }

@media (width < 720px), (width < 45em) {
  .paper { font-size: 0.8rem }
}

@media (width < 20em) {
  mark { white-space: normal }
}

/* Left to itself, the browser puts a plate of the page's color behind the letters and the caret. */
@media (forced-colors: active) {
  mark { forced-color-adjust: none; outline: 1px solid CanvasText }
  .near-miss { padding-bottom: 0.35em; background: Mark; color: MarkText }
  .hit { outline-offset: 1px; background: CanvasText; box-shadow: none; color: Canvas }
  .slip, .left-out::after { color: inherit }
  .left-out::after { top: 0.85em }
}
