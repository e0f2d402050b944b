#!/usr/bin/env node
// Forced colors take away every background, so what the page says by one has to show another way.
// This goes by the pixels, since a style can be right and still be painted over.
import { expect, withTab } from "./support/chromium.mjs";
import { standsOut } from "./support/picture.mjs";

// Each run of letters that shows in the matching elements, with the part of its box that's above
// the baseline. A disabled button and an idle key are meant to be faint.
function lettersIn(selector) {
  const letters = [], range = new Range();
  const walker = document.createTreeWalker(document.body, NodeFilter.SHOW_TEXT);
  for (let node; node = walker.nextNode();) {
    const parent = node.parentElement;
    if (!parent.closest(selector) || parent.closest(".sr-only, :disabled, .idle")) continue;
    for (const { 0: run, index } of node.data.matchAll(/\w[\w ]*/g)) {
      range.setStart(node, index);
      range.setEnd(node, index + run.length);
      const { left, top, right, height } = range.getBoundingClientRect();
      const box = { left, right, top: top + 0.15 * height, bottom: top + 0.72 * height };
      const shows = (y) => document.elementsFromPoint((left + right) / 2, y).includes(parent);
      if (shows(box.top) && shows(box.bottom)) letters.push({ text: parent.textContent, box });
    }
  }

  return letters;
}

async function expectToRead(tab, scheme, selector) {
  const picture = await tab.picture(), letters = await tab.run(lettersIn, selector);
  const blank = letters.find(({ box }) => {
    const pixels = picture.within(box).sort((a, b) => a - b);
    return !standsOut(pixels[1], pixels.at(-2));
  });

  expect(letters.length > 0, `${selector} has no letters`);
  expect(!blank, `in ${scheme}, "${blank?.text}" can't be read`);
}

// How many pixels of the boxes stand out from what they become if the first match for `selector`
// has this attribute.
async function countChanged(tab, boxes, selector, attribute, value) {
  const swap = (selector, attribute, value) => {
    const element = window.swapped ?? document.querySelector(selector);
    window.swapped = selector && element;
    const old = element.getAttribute(attribute);
    if (value == null) element.removeAttribute(attribute);
    else element.setAttribute(attribute, value);
    return old;
  };

  const before = await tab.picture();
  const old = await tab.run(swap, selector, attribute, value);
  const after = await tab.picture();
  await tab.run(swap, null, attribute, old);
  const [was, now] = [before, after].map((picture) => boxes.flatMap((box) => picture.within(box)));
  return was.filter((pixel, at) => standsOut(pixel, now[at])).length;
}

async function expectToTellApart(tab, scheme, selector, attribute, value) {
  const box = await tab.run((selector) => {
    const { left, top, right, bottom } = document.querySelector(selector).getBoundingClientRect();
    return { left: left - 8, top: top - 2, right: right + 8, bottom: bottom + 6 };
  }, selector);

  const changed = await countChanged(tab, [box], selector, attribute, value);
  expect(changed >= 5, `in ${scheme}, ${selector} looks the same with ${attribute}="${value}"`);
}

const hidden = ["style", "opacity: 0"];

async function expectEachToShow(tab, scheme, changes) {
  for (const change of changes) await expectToTellApart(tab, scheme, ...change);
}

await withTab(async (tab) => {
  await tab.resize(1280, 1500);
  for (const scheme of ["dark", "light"]) {
    await tab.forceColors(scheme);
    await tab.play("THE END", "THEM BEND EYE");
    const hasAll = () => [".left-out", ".slip", ".hit"].every((part) => {
      return document.querySelector(`.paper ${part}`);
    });

    do await tab.typePage(); while (!await tab.run(hasAll));
    await expectToRead(tab, scheme, ".closest");
    await expectToRead(tab, scheme, "body");

    const letters = (await tab.run(lettersIn, ".paper")).map((letter) => letter.box);
    const covered = await countChanged(tab, letters, ".paper .left-out", ...hidden);
    expect(covered == 0, `in ${scheme}, the mark for a left-out key covers a letter`);

    // Between them, these lists have everything that the usual colors alone set apart.
    await expectEachToShow(tab, scheme, [
      [".paper .near-miss", "style", "background: none; color: CanvasText; outline: none"],
      [".paper .hit", "class", "attempt near-miss"],
      [".paper .slip", "class", ""],
      [".paper .left-out", ...hidden],
      [".meter .fill", "style", "width: 0"],
      [".meter .track", ...hidden],
      ["#offer-THEM .wanted", ...hidden],
      ["#offer-THEM .wrong_turn", ...hidden],
      ["#offer-THEM .harmless", ...hidden],
      ["#offer-THEM .wanted", "class", "wrong_turn"],
      ["#offer-THEM .harmless", "class", "wrong_turn"],
      ["#offer-THEM", "class", "plain word-card"],
      ["#offer-THEN", "class", "plain word-card chosen"],
    ]);

    await tab.play("THE END", "THEM BAT EYE AN BE DO GO NO");
    await tab.click("N→D");
    await tab.click("Pick up BEND");
    await expectToRead(tab, scheme, "body");
    await expectEachToShow(tab, scheme, [
      ["#offer-BEND", "class", "plain word-card"],
      ["#offer-BEND", "class", "plain word-card chosen"],
      [".tray .best", "class", "plain word-card chosen swap"],
      [".step[aria-pressed=true]", "aria-pressed", "false"],
      [".missing-pairs [aria-pressed=true]", "aria-pressed", "false"],
    ]);

    await tab.click("Targets");
    await expectToRead(tab, scheme, "dialog");
    await expectToTellApart(tab, scheme, ".targets [aria-current]", "aria-current", null);
  }
});
