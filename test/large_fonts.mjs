#!/usr/bin/env node
// With any font from 16 to 24, in any window from 375 to 1,920 wide, the web is at least 280 pixels
// wide and the page doesn't scroll sideways. The panels get another column at widths that grow
// with the font.
import { expect, withTab } from "./support/chromium.mjs";

function measure() {
  const web = document.querySelector("[aria-label='The web of habits']");
  const page = document.documentElement;
  return {
    font: parseFloat(getComputedStyle(page).fontSize),
    // The drawing is narrower than its box if that's too low for it.
    webWidth: web.viewBox.baseVal.width * web.getScreenCTM().a,
    overflowing: [page, ...document.querySelectorAll(".panel, .room, .paper, .tray button, dialog")]
      .filter((part) => part.scrollWidth > part.clientWidth)
      .map((part) => part.className || "the page"),
    columns: [...document.querySelectorAll(".desk, .tray, .controls")]
      .map((grid) => getComputedStyle(grid).gridTemplateColumns.split(" ").length)
      .join(),
  };
}

async function expectToFit(tab, font, width) {
  await tab.resize(width);
  const seen = await tab.run(measure);
  const where = `with font ${font} in a window of ${width}`;
  expect(seen.font == font, `the page's font is ${seen.font} ${where}`);
  expect(seen.webWidth >= 280, `the web is ${Math.round(seen.webWidth)} wide ${where}`);
  expect(seen.overflowing.length == 0, `${seen.overflowing[0]} overflowed ${where}`);
  return seen.columns;
}

// A layout is tightest where it begins, so this homes in on each width at which a column is added.
async function findTightestWidths(tab, font) {
  const at = async (width) => ({ width, columns: await expectToFit(tab, font, width) });
  const search = async (narrow, wide) => {
    if (narrow.columns == wide.columns) return [];
    if (wide.width - narrow.width == 1) return [wide.width];
    const middle = await at(Math.floor((narrow.width + wide.width) / 2));
    return [...await search(narrow, middle), ...await search(middle, wide)];
  };

  return [375, ...await search(await at(375), await at(1920))];
}

async function expectEveryLayoutToFit(tab, widthsByFont) {
  for (const [font, widths] of widthsByFont) {
    await tab.setFontSize(font);
    for (const width of widths) await expectToFit(tab, font, width);
  }
}

async function expectColumns(tab, font, width, columns) {
  await tab.setFontSize(font);
  const [seen] = (await expectToFit(tab, font, width)).split(",");
  expect(seen == columns, `there are ${seen} columns with font ${font} in a window of ${width}`);
}

await withTab(async (tab) => {
  await tab.play("THE CAT SAT", "BAT CAKE THEM SAME THEN SAFE COAT GOAT");
  for (const [font, forTwo, forThree] of [[12, 720, 1180], [16, 720, 1180], [24, 1080, 1770]]) {
    await expectColumns(tab, font, forTwo - 1, 1);
    await expectColumns(tab, font, forTwo, 2);
    await expectColumns(tab, font, forThree - 1, 2);
    await expectColumns(tab, font, forThree, 3);
  }

  for (const font of [16, 20, 24]) {
    await tab.setFontSize(font);
    for (const width of [375, 720, 1180, 1280, 1366, 1920]) await expectToFit(tab, font, width);
  }

  const tightest = new Map();
  for (let font = 16; font <= 24; font++) {
    await tab.setFontSize(font);
    tightest.set(font, await findTightestWidths(tab, font));
  }

  // These are the most crowded that each part of the page gets.
  await tab.play(
    "SEE YOU LATER ALLIGATOR",
    "AERIAL LLAMA GATE STORY SEED LIGHT YOUR BRONZE",
    "AERIAL LLAMA GATE STORY SEED LIGHT YOUR MENU",
  );
  await tab.click("start→S: 2 in 8");
  await tab.click("Pick up SILVER");
  await expectEveryLayoutToFit(tab, tightest);
  await tab.click("Restore my best");
  await tab.click("Ask the old coach");
  await expectEveryLayoutToFit(tab, tightest);

  await tab.play("BA" + "NA".repeat(11), "BANANA");
  await tab.click("Type until it's right");
  await tab.until(() => !!document.querySelector(".hit") && !document.querySelector(".typing"));
  await expectEveryLayoutToFit(tab, tightest);
  await tab.click("Targets");
  await expectEveryLayoutToFit(tab, tightest);
  await tab.click("Close");
  await tab.click("How it works");
  await expectEveryLayoutToFit(tab, tightest);
});
