#!/usr/bin/env node
// With forced colors, the page's marks have to show. This goes by the pixels that Chromium draws.
import { isDeepStrictEqual } from "node:util";
import { withTab } from "./support/chromium.mjs";

const usualSave = `{"edition":"third","seed":10282}`;

// WCAG asks for a contrast of 3 between a mark and what's around it.
const standsOut = (one, other) => (Math.max(one, other) + 0.05) / (Math.min(one, other) + 0.05) >= 3;

function expectEqual(what, seen, expected) {
  if (isDeepStrictEqual(seen, expected)) return;
  console.log(`FAILED: ${what}: saw ${JSON.stringify(seen)}, and expected ${JSON.stringify(expected)}`);
  process.exitCode = 1;
}

// For each group, counts the marks whose middles stand out from the page.
async function countSeen(tab, group, mark) {
  const middles = await tab.run((group, mark) => [...document.querySelectorAll(group)].map(around =>
    [...around.querySelectorAll(mark)].map(element => {
      const { x, y, width, height } = element.getBoundingClientRect();
      return { x: x + width / 2, y: y + height / 2, width: 0.5, height: 0.5 };
    })), group, mark);
  const [[page], ...pixels] = await tab.luminances([{ x: 0, y: 0, width: 0.5, height: 0.5 }, ...middles.flat()]);
  return middles.map(marks => pixels.splice(0, marks.length).filter(([pixel]) => standsOut(pixel, page)).length);
}

async function openSecondNight(tab, device) {
  await tab.open(usualSave, device);
  await tab.press("12hh");
  await tab.click(".onward");
}

async function countNoisesAndTruths(tab, scheme) {
  await openSecondNight(tab, { width: 1280, height: 800, scheme });
  await tab.press("33shl");
  const expectSeen = async (group, mark, counts) =>
    expectEqual(`${scheme}, ${mark} in ${group}`, await countSeen(tab, group, mark), counts);
  await expectSeen(".past", ".dots i", [2, 2, 3, 0, 1, 1]);
  await expectSeen(".contents > :not(.taken)", ".dots i", [1, 1, 1, 1, 1, 1, 1, 1, 1, 1, 2, 2, 1, 2, 2, 3]);
  await expectSeen(".taken", ".dots i", [0, 0]);

  await tab.press("h");
  await expectSeen(".turn", ".dots i", [2, 2, 3, 0, 1, 1, 1]);
  await expectSeen(".turn", ".truth.deep", [1, 0, 0, 0, 1, 1, 1]);
  await expectSeen(".turn", ".truth.dreaming", [0, 1, 0, 1, 0, 0, 0]);
  await expectSeen(".turn", ".truth.nearly_awake", [0, 0, 1, 0, 0, 0, 0]);
}

// Runs in the page. Until `restore`, it takes a mark away from each element that's in view, by
// removing a class or setting a style. It gives their boxes, or their rows' for a table's.
function takeAway(selector, { className, style }) {
  const root = document.querySelector("dialog[open]") ?? document;
  const elements = [...root.querySelectorAll(selector)].filter(element => {
    const { width, height, bottom } = element.getBoundingClientRect();
    return width > 1 && height > 1 && bottom <= innerHeight;
  });
  const marks = elements.map(element => ({
    name: `${element.parentElement.className} > ${element.getAttribute("class") ?? element.tagName}`,
    ...(element.closest("tr") ?? element).getBoundingClientRect().toJSON(),
  }));
  const change = isAway => elements.forEach(element =>
    className ? element.classList.toggle(className, !isAway) : element.style[style[0]] = isAway ? style[1] : "");
  change(true);
  window.restore = () => change(false);
  return marks;
}

// A mark shows if the page looks clearly different without it.
async function expectShown(tab, where, selector, removal = { style: ["visibility", "hidden"] }) {
  const marks = await tab.run(takeAway, selector, removal);
  const absent = await tab.luminances(marks);
  await tab.run(() => restore());
  const present = await tab.luminances(marks);
  const unseen = marks.filter((_, m) => present[m].filter((pixel, i) => standsOut(pixel, absent[m][i])).length < 4);
  expectEqual(`${where}, whether there's any ${selector}`, marks.length > 0, true);
  expectEqual(`${where}, the marks that don't show`, [...new Set(unseen.map(mark => mark.name))], []);
}

// Whatever has no words is a mark, so one that's added later is covered too. This leaves out the
// scene, which has its own background, cards that are gone, and marks that lie on or under others.
const wordless = ":is(svg, :empty):not(svg *, .scene > svg, .taken *, .fed > svg, .filling *, .line)";

async function expectEveryMark(tab, device) {
  const where = `${device.scheme} at ${device.width}`;
  const expectState = (className, only = "") => expectShown(tab, where, `.${className}${only}`, { className });
  await openSecondNight(tab, device);
  await tab.press("33");
  await expectShown(tab, `${where} in a raid`, wordless);
  for (const state of ["latest", "past", "taken", "reckless"]) await expectState(state);
  await expectState("chancy", ":not(.reckless)");
  await expectShown(tab, where, ".needed, .often", { style: ["backgroundImage", "none"] });
  await tab.press("g");
  await expectShown(tab, `${where} in a snatch`, wordless);
  await tab.click("dialog header button");
  await tab.press("shl");
  await expectShown(tab, `${where} on the way home`, wordless);
  await tab.press("h");
  await expectShown(tab, `${where} in the chart`, wordless);
  await expectState("shown");
  await tab.click("[aria-label='How to play']");
  await expectShown(tab, `${where} in the help`, wordless);
}

await withTab(async tab => {
  for (const scheme of ["light", "dark"]) {
    await countNoisesAndTruths(tab, scheme);
    await expectEveryMark(tab, { width: 1280, height: 1000, scheme });
    await expectEveryMark(tab, { width: 320, height: 1600, scheme });
  }
});
