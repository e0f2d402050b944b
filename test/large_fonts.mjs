#!/usr/bin/env node
// With any font from 16 to 24, in any window from 375 to 1,920 wide, the web is at least 280 pixels
// wide and the page doesn't scroll sideways.
import { expect, withTab } from "./support/chromium.mjs";

function measure() {
  const web = document.querySelector("[aria-label='The web of habits']");
  const page = document.documentElement;
  return {
    font: parseFloat(getComputedStyle(page).fontSize),
    // The drawing is narrower than its box if that's too low for it.
    webWidth: web.viewBox.baseVal.width * web.getScreenCTM().a,
    overflow: page.scrollWidth - page.clientWidth,
  };
}

async function expectToFit(tab, font, width) {
  await tab.resize(width);
  const seen = await tab.run(measure);
  const where = `with font ${font} in a window of ${width}`;
  expect(seen.font == font, `the page's font is ${seen.font} ${where}`);
  expect(seen.webWidth >= 280, `the web is ${Math.round(seen.webWidth)} wide ${where}`);
  expect(seen.overflow == 0, `the page scrolls sideways by ${seen.overflow} ${where}`);
}

await withTab(async (tab) => {
  await tab.play("THE CAT SAT", "BAT CAKE THEM SAME THEN SAFE COAT GOAT");
  for (const font of [16, 20, 24]) {
    await tab.setFontSize(font);
    for (const width of [375, 720, 1180, 1280, 1366, 1920]) await expectToFit(tab, font, width);
  }
});
