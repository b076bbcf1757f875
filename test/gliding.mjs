#!/usr/bin/env node
// After a flick, a phone's page glides on until a finger stops it. A page test's never does.
import { ok, strictEqual } from "node:assert";
import { setTimeout as sleep } from "node:timers/promises";
import { withTab } from "./support/browser.mjs";

// A point on the ruler, above beats that have no teeth.
async function pointOnRuler(tab) {
  const [ruler] = await tab.boxes(".ruler");
  return { x: ruler.x + ruler.width * 3.5 / 86, y: ruler.y + 5 };
}

function touch(tab, type, point, timestamp) {
  return tab.send("Input.dispatchTouchEvent", { type, touchPoints: point ? [point] : [], timestamp });
}

// The times are given, so that the flick is as fast on a slow machine.
async function flickUp(tab) {
  const { x, y } = await pointOnRuler(tab);
  const start = Date.now() / 1000;
  await Promise.all([
    touch(tab, "touchStart", { x, y }, start),
    ...[1, 2, 3, 4].map(step => touch(tab, "touchMove", { x, y: y - 12 * step }, start + 0.012 * step)),
    touch(tab, "touchEnd", null, start + 0.048),
  ]);
}

// Gives whether the browser took the touch for a tap.
async function touchRuler(tab) {
  await tab.run(() => { window.wasTap = false; onclick = () => { wasTap = true; }; });
  await touch(tab, "touchStart", await pointOnRuler(tab));
  await sleep(100);
  await tab.settle();
  await touch(tab, "touchEnd");
  await sleep(500);
  return tab.run(() => wasTap);
}

await withTab(async tab => {
  const playhead = () => tab.run(() => document.querySelector("[aria-label=Beat]").valueAsNumber);
  await tab.send("Emulation.setTouchEmulationEnabled", { enabled: true });
  let stops = 0;
  for (const delay of [50, 100, 150, 200, 250]) {
    await tab.open(10, { width: 360, height: 740, scheme: "light", forced: "none" });
    await flickUp(tab);
    await sleep(delay);
    if (await touchRuler(tab)) continue;  // The glide was already over.

    stops += 1;
    strictEqual(await playhead(), 0, "stopping the page moved the playhead");
    if (await touchRuler(tab)) strictEqual(await playhead(), 3, "the next tap was lost");
  }

  ok(stops > 0, "no touch came during a glide");
});
