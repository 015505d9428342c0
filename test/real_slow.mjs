#!/usr/bin/env node
// "Hear the tune" waits 3 s for the synthesizer, and then goes on without it. This has Chromium's
// connection take 12 s to bring it.
import { deepEqual, equal, ok } from "node:assert/strict";
import { checkPage, network } from "./chromium.mjs";
import { plucks, record } from "./tape.mjs";

// These run in the page. This one gives the time from the press at which each note is marked.
async function marksOfTheTune() {
  const [marks, pressed] = [new Map(), performance.now()];
  new MutationObserver(() => {
    const note = document.querySelector(".note.sounding");
    if (note && !marks.has(note)) marks.set(note, performance.now() - pressed);
  }).observe(document.querySelector("#the-tune"), { subtree: true, attributes: true });
  await click("Hear the tune");
  await until("the tune's end", () => marks.size > 0 && button("Hear the tune").ariaPressed === "false");
  return [...marks.values()];
}

async function loudestOnArrival() {
  await until("the sound", () => tape.length > tape.rate);
  return tape.reduce((loudest, sample) => Math.max(loudest, Math.abs(sample)));
}

await checkPage(async ({ run, press }) => {
  await run(record);
  network.delayMs = 12_000;
  const [marks, due] = [await run(marksOfTheTune), [0, 3500, 4000, 4500, 5300, 5800, 6300]];
  equal(marks.length, due.length);

  // A busy machine may be late with a mark, but by less than the time between two notes.
  ok(due.every((ms, at) => ms - 50 < marks[at] && marks[at] < ms + 450), `the notes were marked at ${marks.map(Math.round)} ms`);
  equal(await run(loudestOnArrival), 0, "a missed pluck was played late");

  await press("Hear the tune");
  deepEqual((await run(plucks)).map(({ name }) => name), ["Xự", "Xang", "Xê", "Xang", "Xang", "Xự", "Hò"]);
});
