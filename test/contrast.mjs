#!/usr/bin/env node
// Checks, from the screen's own pixels, that what the player has to see can be seen.
import { deepStrictEqual } from "node:assert";
import { withTab } from "./support/browser.mjs";

// This puzzle has the longest timeline, and so the narrowest beats.
const slowWaltz = 10;
const tangledBeats = [32, 33, 34, 35, 66, 67, 21, 22, 23, 56];

// These are the classes in lane.stet's Fate.
const fates = {
  staying: { tangle: true, going: false, coming: false },
  going: { tangle: true, going: true, coming: false },
  coming: { tangle: false, going: false, coming: true },
};

// A stroke that's two pixels wide and ten high has this many.
const enoughPixels = 20;
const faults = [];

async function expectDifference(tab, pictures, box, what) {
  const pixels = await tab.difference(pictures, box);
  if (pixels < enoughPixels) faults.push(`${what}: ${pixels} pixels`);
}

// Pans along the timeline, and checks the marks as they come into view.
async function forMarksInView(tab, check) {
  const unchecked = new Set((await tab.boxes(".mark")).map(it => it.label));
  while (unchecked.size > 0) {
    await tab.run(label => {
      document.querySelector(`[aria-label='${label}']`).scrollIntoView({ inline: "start", block: "nearest" });
    }, [...unchecked][0]);
    const [frame] = await tab.boxes("#timeline-frame");
    const inView = (await tab.boxes(".mark")).filter(it => it.left > frame.left - 1 && it.right < frame.right);
    await check(inView.filter(it => unchecked.delete(it.label)));
  }
}

// A mark has to stand out from the teeth under it and from an empty lane, so a blank patch won't do.
// Each is given every fate in turn, and must look different in each.
async function expectMarks(tab, marks, where) {
  await tab.pictureWithout("unmarked", ".mark");
  await tab.pictureWithout("empty", ".lane > *");
  const seen = [];
  for (const fate in fates) {
    await tab.withClasses(".mark", fates[fate], () => tab.picture(fate));
    for (const mark of marks) {
      const what = `${where}, ${mark.label}, ${fate}`;
      await expectDifference(tab, [fate, "unmarked", "empty"], mark, what);
      for (const other of seen) await expectDifference(tab, [fate, other], mark, `${what} unlike ${other}`);
    }

    seen.push(fate);
  }
}

// Only the thumb reaches above the slider's line.
async function expectThumb(tab, where) {
  const slider = "[aria-label='Pan the timeline']";
  await tab.picture("with");
  await tab.pictureWithout("without", slider);
  const [box] = await tab.boxes(slider);
  const top = { ...box, height: box.height / 2 - 4 };
  await expectDifference(tab, ["with", "without"], top, `${where}, the thumb`);
}

// The first match has to look different with a class and without it.
async function expectClassShows(tab, selector, name, where) {
  await tab.run(it => document.querySelector(it).scrollIntoView({ block: "nearest" }), selector);
  const [box] = await tab.boxes(selector);
  await tab.withClasses(selector, { [name]: true }, () => tab.picture("on"));
  await tab.withClasses(selector, { [name]: false }, () => tab.picture("off"));
  const around = { x: box.x - 4, y: box.y - 4, width: box.width + 8, height: box.height + 8 };
  await expectDifference(tab, ["on", "off"], around, `${where}, ${selector} as ${name}`);
}

function nameOf(screen) {
  return `${screen.width}x${screen.height} ${screen.scheme}, forced colors ${screen.forced}`;
}

async function checkForcedColors(tab, screen) {
  await tab.open(slowWaltz, screen);
  deepStrictEqual((await tab.boxes(".mark")).map(it => Number(it.label.match(/\d+/))), tangledBeats);
  await expectClassShows(tab, ".letters b", "tangled", nameOf(screen));
  await expectClassShows(tab, ".tooth", "pointed", nameOf(screen));
  await expectClassShows(tab, ".groups button", "pointed", nameOf(screen));
  await expectClassShows(tab, ".metronome i", "lit", nameOf(screen));
  for (const zoom of [0, 1, 2, 3]) {
    const where = `${nameOf(screen)}, zoom ${zoom}`;
    if (zoom > 0) await tab.click("[aria-label='Zoom in']");
    await forMarksInView(tab, marks => expectMarks(tab, marks, where));
    await expectClassShows(tab, ".tooth", "lit", where);
    if (zoom > 0) await expectThumb(tab, where);
  }
}

// Every tooth is lit, since on a phone a tooth's ring is as wide as the beat next to it.
async function checkEveryPuzzle(tab, screen) {
  for (let puzzle = 1; puzzle <= 12; puzzle++) {
    await tab.open(puzzle, screen);
    await tab.withClasses(".tooth", { lit: true }, async () => {
      await tab.picture("marked");
      await tab.pictureWithout("unmarked", ".mark");
      for (const mark of await tab.boxes(".mark")) {
        const what = `${nameOf(screen)}, puzzle ${puzzle}, ${mark.label}`;
        await expectDifference(tab, ["marked", "unmarked"], mark, what);
      }
    });
  }
}

const laptop = { width: 1024, height: 800 };
const phone = { width: 360, height: 740 };
const sideways = { width: 844, height: 390 };

await withTab(async tab => {
  for (const scheme of ["light", "dark"]) {
    for (const size of [laptop, phone]) await checkForcedColors(tab, { ...size, scheme, forced: "active" });
  }

  await checkForcedColors(tab, { ...sideways, scheme: "dark", forced: "active" });
  for (const forced of ["active", "none"]) await checkEveryPuzzle(tab, { ...phone, scheme: "light", forced });
});

for (const fault of faults) console.error(`Can't be seen: ${fault}`);
process.exitCode = faults.length > 0 ? 1 : 0;
