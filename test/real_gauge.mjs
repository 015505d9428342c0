#!/usr/bin/env node
// A page test can't see what's painted over what. This compares Chromium's pictures of the gauge's
// names, with the needle and without it.
import { ok } from "node:assert/strict";
import { checkPage } from "./chromium.mjs";

// These run in the page. A pause holds the gauge still, and its menu is kept out of the picture.
async function holdGauge(evening) {
  const sheet = new CSSStyleSheet();
  sheet.replaceSync("dialog, dialog::backdrop { display: none !important } * { transition: none !important }");
  document.adoptedStyleSheets = [sheet];
  await click(evening);
  await click("Fly the tune");
  await click("Pause");
  await until("the pause", () => button("Keep flying"));
}

function boxOf(selector) {
  const { x, y, width, height } = document.querySelector(selector).getBoundingClientRect();
  return { x, y, width, height };
}

function moveNeedle(x) {
  const needle = document.querySelector(".needle");
  needle.style.visibility = x === null ? "hidden" : "";
  needle.style.left = `${x - needle.parentElement.getBoundingClientRect().x}px`;
}

await checkPage(async ({ send, run }) => {
  const picture = async (box, needleAt) => {
    await run(moveNeedle, needleAt);
    return (await send("Page.captureScreenshot", { clip: { ...box, scale: 1 } })).data;
  };

  await run(holdGauge, "First Breeze");
  await run(() => document.querySelector(".bar.flute-ho").classList.add("sounding"));
  const name = await run(boxOf, ".bar.flute-ho span");
  const middle = name.x + name.width / 2;
  ok((await picture(name, middle)) === (await picture(name, null)), "the needle hides Hò");
});
