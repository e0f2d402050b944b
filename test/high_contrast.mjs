#!/usr/bin/env node
// Forced colors take away every background, so what the page says by one has to show another way.
// This goes by the pixels, since a style can be right and still be painted over.
import { expect, withTab } from "./support/chromium.mjs";
import { standsOut } from "./support/picture.mjs";

// Each letter in the matching elements, with the part of its box from its top to its baseline.
function lettersIn(selector) {
  const letters = [], range = new Range();
  const walker = document.createTreeWalker(document.body, NodeFilter.SHOW_TEXT);
  for (let node; node = walker.nextNode();) {
    if (!node.parentElement.closest(selector)) continue;
    for (const { index } of node.data.matchAll(/[A-Za-z0-9]/g)) {
      range.setStart(node, index);
      range.setEnd(node, index + 1);
      const { left, top, right, height } = range.getBoundingClientRect();
      const box = { left, right, top: top + 0.15 * height, bottom: top + 0.72 * height };
      letters.push({ text: node.parentElement.textContent, box });
    }
  }

  return letters;
}

async function expectToRead(tab, scheme, selector) {
  const picture = await tab.picture(), letters = await tab.run(lettersIn, selector);
  const blank = letters.find(({ box }) => {
    const pixels = picture.within(box).sort((a, b) => a - b);
    return !standsOut(pixels[1], pixels.at(-2));
  });

  expect(letters.length > 0, `${selector} has no letters`);
  expect(!blank, `in ${scheme}, "${blank?.text}" can't be read`);
}

// How many pixels of the boxes stand out from what they become if the first match for `selector`
// has this attribute.
async function countChanged(tab, boxes, selector, attribute, value) {
  const swap = (selector, attribute, value) => {
    const element = window.swapped ?? document.querySelector(selector);
    window.swapped = selector && element;
    const old = element.getAttribute(attribute) ?? "";
    element.setAttribute(attribute, value);
    return old;
  };

  const before = await tab.picture();
  const old = await tab.run(swap, selector, attribute, value);
  const after = await tab.picture();
  await tab.run(swap, null, attribute, old);
  const [was, now] = [before, after].map((picture) => boxes.flatMap((box) => picture.within(box)));
  return was.filter((pixel, at) => standsOut(pixel, now[at])).length;
}

async function expectToTellApart(tab, scheme, selector, attribute, value) {
  const box = await tab.run((selector) => {
    const { left, top, right, bottom } = document.querySelector(selector).getBoundingClientRect();
    return { left: left - 8, top: top - 2, right: right + 8, bottom: bottom + 2 };
  }, selector);

  const changed = await countChanged(tab, [box], selector, attribute, value);
  expect(changed >= 5, `in ${scheme}, ${selector} looks the same with ${attribute}="${value}"`);
}

await withTab(async (tab) => {
  await tab.resize(1280, 1500);
  for (const scheme of ["dark", "light"]) {
    await tab.forceColors(scheme);
    await tab.play("THE END", "THEM BEND EYE");
    do await tab.typePage(); while (!await tab.run(() => !!document.querySelector(".paper .left-out")));
    await expectToRead(tab, scheme, ".closest, .paper");

    const letters = (await tab.run(lettersIn, ".paper")).map((letter) => letter.box);
    const covered = await countChanged(tab, letters, ".paper .left-out", "style", "opacity: 0");
    expect(covered == 0, `in ${scheme}, the mark for a left-out key covers a letter`);

    for (const [selector, attribute, value] of [
      [".meter .fill", "style", "width: 0"],
      ["#offer-THEM .wanted", "style", "opacity: 0"],
      ["#offer-THEM .wrong_turn", "style", "opacity: 0"],
      ["#offer-THEM .wanted", "class", "wrong_turn"],
      ["#offer-THEM", "class", "plain word-card"],
    ]) {
      await expectToTellApart(tab, scheme, selector, attribute, value);
    }
  }
});
