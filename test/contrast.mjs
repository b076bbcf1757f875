#!/usr/bin/env node
// Checks, from the screen's own pixels, that what the player has to see can be seen.
import { deepStrictEqual } from "node:assert";
import { withTab } from "./support/browser.mjs";

const slowWaltz = 10;
const faults = [];

// A stroke that's two pixels wide and ten high has this many.
const enoughPixels = 20;

async function expectDifference(tab, pictures, box, what) {
  const pixels = await tab.difference(pictures, box);
  if (pixels < enoughPixels) faults.push(`${what}: ${pixels} pixels`);
}

// A mark has to stand out from the teeth under it, and from an empty lane, so a blank patch won't do.
async function expectMarks(tab, where) {
  await tab.picture("marked");
  await tab.pictureWith("unmarked", ".mark");
  await tab.pictureWith("empty", ".lane > *");
  for (const mark of await tab.boxes(".mark")) {
    await expectDifference(tab, ["marked", "unmarked", "empty"], mark, `${where}, ${mark.label}`);
  }
}

// Only the thumb reaches above the slider's line.
async function expectThumb(tab, where) {
  const slider = "[aria-label='Pan the timeline']";
  await tab.picture("with");
  await tab.pictureWith("without", slider);
  const [box] = await tab.boxes(slider);
  const top = { ...box, height: box.height / 2 - 4 };
  await expectDifference(tab, ["with", "without"], top, `${where}, the thumb`);
}

await withTab(async tab => {
  for (const scheme of ["light", "dark"]) {
    await tab.open(slowWaltz, { width: 1024, height: 800, scheme, forced: "active" });
    const beats = (await tab.boxes(".mark")).map(it => Number(it.label.match(/\d+/)));
    deepStrictEqual(beats, [32, 33, 34, 35, 66, 67, 21, 22, 23, 56]);
    await expectMarks(tab, scheme);
    for (const _ of [1, 2]) await tab.click("[aria-label='Zoom in']");
    await expectThumb(tab, scheme);
  }
});

for (const fault of faults) console.error(`Can't be seen: ${fault}`);
process.exitCode = faults.length > 0 ? 1 : 0;
