#!/usr/bin/env node
// A page test's window can be hidden, but can't lose the focus while it's showing. This gives the
// focus to a frame, which takes it from the window as another program would.
import { equal } from "node:assert/strict";
import { checkPage } from "./chromium.mjs";

// This runs in the page.
async function loseTheFocus() {
  await until("the flight", () => document.querySelector("[role=timer]")?.textContent === "0:01" && !button("Keep flying"));
  document.body.appendChild(document.createElement("iframe")).contentWindow.focus();
  await until("the pause", () => button("Keep flying"));
  return document.visibilityState;
}

await checkPage(async ({ run, press, send }) => {
  await send("Emulation.setFocusEmulationEnabled", { enabled: true });
  await press("Fly the tune");
  equal(await run(loseTheFocus), "visible");
});
