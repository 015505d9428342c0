#!/usr/bin/env node
// A page test's wheel ignores the keys that are held. This turns Chromium's own during a flight.
import { equal } from "node:assert/strict";
import { checkPage } from "./chromium.mjs";

// DevTools gives the keys that are held as these bits. Alt is 1, and Shift is 8.
const [ctrl, meta] = [2, 4];

// This runs in the page.
async function takeOff() {
  await click("Harvest Moon");
  await click("Fly the tune");
  await until("the flight", () => button("Pause"));
  window.turnsHeard = 0;
  addEventListener("wheel", () => requestAnimationFrame(() => turnsHeard++));
}

await checkPage(async ({ send, run }) => {
  const line = () => run(() => Number(document.querySelector("[aria-label=Line]").value));

  // Gives the meters of line that this lets out.
  const scroll = async (pixelsUp, modifiers) => {
    const [before, turns] = [await line(), await run(() => turnsHeard)];
    await send("Input.dispatchMouseEvent", { type: "mouseWheel", x: 300, y: 200, deltaX: 0, deltaY: -pixelsUp, modifiers });
    await run((turns) => until("the wheel", () => turnsHeard > turns), turns);
    return (await line()) - before;
  };

  await run(takeOff);
  equal(await line(), 40);
  equal(await scroll(100, ctrl), 0, "Ctrl and the wheel worked the line");
  equal(await scroll(100, 0), 10);
  equal(await line(), 50);

  for (let held = 0; held < 16; held++) {
    for (const pixelsUp of [100, -100]) {
      const meters = held & (ctrl | meta) ? 0 : pixelsUp / 10;
      equal(await scroll(pixelsUp, held), meters, `the wheel is wrong with keys ${held} held`);
    }
  }
});
