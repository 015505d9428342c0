#!/usr/bin/env node
// A page test can't see what's painted over what. This compares Chromium's pictures of each screen
// that shows a title, with the title's accents and without them.
import { equal, ok } from "node:assert/strict";
import { checkPage } from "./chromium.mjs";

// These run in the page.
async function addStyle(css) {
  const sheet = new CSSStyleSheet();
  sheet.replaceSync(css);
  document.adoptedStyleSheets = [sheet];
  await new Promise((resolve) => setTimeout(resolve, 300));
}

// Puts other text wherever this is shown, and gives the box of each line that it's then on.
function swap(text, other) {
  const [lines, walker] = [[], document.createTreeWalker(document.body, NodeFilter.SHOW_TEXT)];
  for (let node; (node = walker.nextNode()); ) {
    const from = node.data.indexOf(text);
    if (from < 0) continue;
    node.replaceData(from, text.length, other);
    const range = new Range();
    range.setStart(node, from);
    range.setEnd(node, from + other.length);
    const height = parseFloat(getComputedStyle(node.parentElement).lineHeight);
    for (const box of range.getClientRects()) lines.push([box.y + box.height / 2 - height / 2, box.y + box.height / 2 + height / 2]);
  }
  for (const input of document.querySelectorAll("input")) {
    if (input.value !== text) continue;
    input.value = other;
    lines.push([input.getBoundingClientRect().top, input.getBoundingClientRect().bottom]);
  }
  return lines;
}

// The rows of pixels in which two pictures differ.
async function rowsChanged(...pictures) {
  const [one, other] = await Promise.all(pictures.map(async (picture) => {
    const image = await createImageBitmap(new Blob([Uint8Array.from(atob(picture), (c) => c.charCodeAt(0))]));
    const pen = new OffscreenCanvas(image.width, image.height).getContext("2d");
    pen.drawImage(image, 0, 0);
    return pen.getImageData(0, 0, image.width, image.height);
  }));
  const rows = new Set();
  one.data.forEach((level, at) => Math.abs(level - other.data[at]) > 24 && rows.add(Math.floor(at / 4 / one.width)));
  return [...rows];
}

// A round corner may come out a shade different each time that it's painted.
const still = ".stage, .toasts { visibility: hidden !important } * { border-radius: 0 !important; transition: none !important; animation: none !important; caret-color: transparent !important }";

// Each is a screen, and the way there from the last.
const screens = [
  ["the offer"],
  ["the songbook", "Keep it"],
  ["the editor", "Edit"],
  ["the playback", "Cancel", "Listen first", "Pause"],
  ["the question", "Choose an evening", "Delete"],
];

await checkPage(async ({ run, press, visit, resize, send }) => {
  const picture = async (css = "") => {
    await run(addStyle, still + css);
    return (await send("Page.captureScreenshot", {})).data;
  };

  // Goes through every screen with a link to Hò Xự Xang, and then copies its link.
  const tour = async (title, [width, height], look) => {
    const path = `/?tune=${Buffer.from(title).toString("base64url")}.abC.breeze`;
    await resize(width, height);
    await visit(path);
    for (const [screen, ...names] of screens) {
      await press(...names);
      await look(screen);
    }

    await run(() => void (navigator.clipboard.writeText = async (text) => void (window.copied = text)));
    await press("Cancel", "Copy link");
    await run(() => until("the link", () => window.copied).then(() => localStorage.clear()));
    equal(await run(() => copied.slice(origin.length)), path);
  };

  // The bare title ends in a joiner, which shows nothing but tells it from other text.
  const expectToKeepToItsLines = (title, size) =>
    tour(title, size, async (screen) => {
      const bare = `${title.replace(/\p{Mark}/gu, "")}\u200c`;
      const marked = await picture();
      const lines = await run(swap, title, bare);
      const rows = await run(rowsChanged, marked, await picture());
      await run(swap, bare, title);
      ok(rows.length > 0, `${screen} doesn't show the title`);
      ok(rows.every((row) => lines.some(([top, bottom]) => top - 1.5 < row && row < bottom + 0.5)), `the title draws over ${screen}`);
    });

  await expectToKeepToItsLines(`a${"\u0301".repeat(2000)}`, [1280, 800]);

  // Marks pile up above a letter and below it, and on any line of a title that wraps.
  const pile = "\u0301\u0316\u0308\u0324".repeat(15);
  await expectToKeepToItsLines(`WWW${pile} `.repeat(10).trim(), [390, 844]);
  await expectToKeepToItsLines(`${"W".repeat(20)}${pile}${pile} a${pile}`, [568, 280]);

  await tour("Ẩn Ễ Ỗ ặ ỵ", [390, 844], async (screen) => {
    const rows = await run(rowsChanged, await picture(), await picture("dialog h2, :is(p, span):has(bdi), bdi { overflow: visible !important }"));
    equal(rows.length, 0, `${screen} cuts off an accent`);
  });
});
