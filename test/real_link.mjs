#!/usr/bin/env node
// A page test's clipboard never refuses. This has Chromium's refuse, and then opens the link that the
// page shows in its place.
import { checkPage } from "./chromium.mjs";

const title = "Bèo & mây #1  <b>100%+</b> 🪁";

// These two run in the page.
async function writeAndCopy(title) {
  await click("Write a tune");
  await until("the editor", () => button("Save"));
  document.querySelector("input").focus();
  document.execCommand("insertText", false, title);
  for (const name of ["Lotus Pond", "Hò", "Xự", "End of phrase", "Líu", "Save"]) await click(name);

  navigator.clipboard.writeText = () => Promise.reject(new DOMException("Denied.", "NotAllowedError"));
  document.execCommand = () => false;
  await click("Copy link");
  await until("the link to be shown", () => document.querySelector("dialog textarea:focus"));
  localStorage.clear();
  return document.querySelector("dialog textarea").value;
}

async function readOffer() {
  await until("the offer", () => button("Keep it"));
  return [".song[aria-pressed=true] .title", "#the-tune"].map((part) => document.querySelector(part).innerText);
}

await checkPage(async ({ send, run }) => {
  await send("Page.navigate", { url: await run(writeAndCopy, title) });
  const [shown, tune] = await run(readOffer);
  if (shown !== title || tune !== "The tune: Hò Xự Líu") throw new Error(`the link opened ${shown}, with ${tune}`);
});
