#!/usr/bin/env node
// With forced colors, the page's marks have to show. This goes by the pixels that Chromium draws.
import { isDeepStrictEqual } from "node:util";
import { withTab } from "./support/chromium.mjs";

const usualSave = `{"edition":"third","seed":10282}`;

// WCAG asks for a contrast of 3 between a mark and what's around it.
const standsOut = (one, other) => (Math.max(one, other) + 0.05) / (Math.min(one, other) + 0.05) >= 3;

function expectEqual(what, seen, expected) {
  if (isDeepStrictEqual(seen, expected)) return;
  console.log(`FAILED: ${what}: saw ${JSON.stringify(seen)}, and expected ${JSON.stringify(expected)}`);
  process.exitCode = 1;
}

// For each group, counts the marks whose middles stand out from the page.
async function countSeen(tab, group, mark) {
  const middles = await tab.run((group, mark) => [...document.querySelectorAll(group)].map(around =>
    [...around.querySelectorAll(mark)].map(element => {
      const { x, y, width, height } = element.getBoundingClientRect();
      return { x: x + width / 2, y: y + height / 2, width: 0.5, height: 0.5 };
    })), group, mark);
  const [[page], ...pixels] = await tab.luminances([{ x: 0, y: 0, width: 0.5, height: 0.5 }, ...middles.flat()]);
  return middles.map(marks => pixels.splice(0, marks.length).filter(([pixel]) => standsOut(pixel, page)).length);
}

async function openSecondNight(tab, device) {
  await tab.open(usualSave, device);
  await tab.press("12hh");
  await tab.click(".onward");
}

async function countNoisesAndTruths(tab, scheme) {
  await openSecondNight(tab, { width: 1280, height: 800, scheme });
  await tab.press("33shl");
  const expectSeen = async (group, mark, counts) =>
    expectEqual(`${scheme}, ${mark} in ${group}`, await countSeen(tab, group, mark), counts);
  await expectSeen(".past", ".dots i", [2, 2, 3, 0, 1, 1]);
  await expectSeen(".contents > :not(.taken)", ".dots i", [1, 1, 1, 1, 1, 1, 1, 1, 1, 1, 2, 2, 1, 2, 2, 3]);
  await expectSeen(".taken", ".dots i", [0, 0]);

  await tab.press("h");
  await expectSeen(".turn", ".dots i", [2, 2, 3, 0, 1, 1, 1]);
  await expectSeen(".turn", ".truth.deep", [1, 0, 0, 0, 1, 1, 1]);
  await expectSeen(".turn", ".truth.dreaming", [0, 1, 0, 1, 0, 0, 0]);
  await expectSeen(".turn", ".truth.nearly_awake", [0, 0, 1, 0, 0, 0, 0]);
}

await withTab(async tab => {
  for (const scheme of ["light", "dark"]) await countNoisesAndTruths(tab, scheme);
});
