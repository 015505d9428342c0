#!/usr/bin/env node
// A page test can't see what's painted over what. This compares Chromium's pictures of the gauge's
// names, with the needle and without it.
import { ok } from "node:assert/strict";
import { checkPage } from "./chromium.mjs";

// These run in the page. A pause holds the gauge still, and its menu is kept out of the picture.
async function holdGauge(evening) {
  const sheet = new CSSStyleSheet();
  sheet.replaceSync("dialog, dialog::backdrop { display: none !important } * { transition: none !important }");
  document.adoptedStyleSheets = [sheet];
  await click(evening);
  await click("Fly the tune");
  await click("Pause");
  await until("the pause", () => button("Keep flying"));
}

// The whole pixels that are inside an element.
function boxOf(selector) {
  const { left, top, right, bottom } = document.querySelector(selector).getBoundingClientRect();
  const [x, y] = [Math.ceil(left), Math.ceil(top)];
  return { x, y, width: Math.floor(right) - x, height: Math.floor(bottom) - y };
}

function moveNeedle(x) {
  const needle = document.querySelector(".needle");
  needle.style.visibility = x === null ? "hidden" : "";
  needle.style.left = `${x - needle.parentElement.getBoundingClientRect().x}px`;
}

await checkPage(async ({ run, press, resize, send }) => {
  const picture = async (box, needleAt) => {
    await run(moveNeedle, needleAt);
    return (await send("Page.captureScreenshot", { clip: { ...box, scale: 1 } })).data;
  };

  // Between them, these two evenings carry all seven flutes.
  for (const [evening, width] of [["First Breeze", 390], ["Before the Rain", 1024]]) {
    await resize(width, 640);
    await run(holdGauge, evening);
    const bars = await run(() => [...document.querySelectorAll(".bar:not(.drone)")].map((bar) => `.bar.${bar.className.match(/flute-\w+/)}`));
    ok(bars.length >= 4, "the gauge has lost its bars");

    for (const bar of bars) {
      const [name, scale] = [await run(boxOf, `${bar} span`), await run(boxOf, ".scale")];
      for (const isLit of [false, true]) {
        await run((bar, isLit) => document.querySelector(bar).classList.toggle("sounding", isLit), bar, isLit);
        const clear = await picture(name, null);
        for (const share of [0.25, 0.5, 0.75]) {
          ok((await picture(name, name.x + share * name.width)) === clear, `the needle hides the name on ${bar}`);
        }
      }

      ok((await picture(scale, name.x + name.width / 2)) !== (await picture(scale, null)), `${bar} hides the needle`);
    }

    await press("Choose an evening");
  }
});
