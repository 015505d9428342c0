#!/usr/bin/env node
// The synthesizer is loaded at a visit's first sound. This cuts Chromium's connection just then, and
// listens to what reaches the audio output once it's back.
import { deepEqual, ok } from "node:assert/strict";
import { setTimeout as sleep } from "node:timers/promises";
import { checkPage, network } from "./chromium.mjs";
import { plucks, record } from "./tape.mjs";

// These run in the page.
const says = (words) => until(`“${words}”`, () => document.querySelector("small[role=alert]")?.textContent === words);

async function hears(hertz) {
  await until(`${hertz} Hz`, () => onsetsOf(hertz).length > 0);
  await until("the mute button", () => button("Turn sound off") && !document.querySelector("small[role=alert]"));
}

function underTheMessage() {
  const message = document.querySelector("small[role=alert]").getBoundingClientRect();
  const isUnder = (box) => box.left < message.right && message.left < box.right && box.top < message.bottom && message.top < box.bottom;
  return [...document.querySelectorAll("h1, bdi, button, label, .roll")].filter((part) => isUnder(part.getBoundingClientRect())).map((part) => part.textContent);
}

const unloaded = "The sound couldn’t be loaded.";
const unplayable = "This browser can’t play the flutes here.";

await checkPage(async ({ run, press, visit, resize }) => {
  const failAt = async (...names) => {
    await visit();
    await run(record);
    network.isCut = true;
    await press(...names);
    await run(says, unloaded);
  };

  // A kite that climbs straight up sounds Hò.
  await failAt("Fly the tune");
  await press("Pause", "Start over");
  await sleep(300);
  await run(says, unloaded);
  network.isCut = false;
  await press("Pause", "Start over");
  await run(hears, 261.63);
  await press("Turn sound off", "Turn sound on");

  for (const delayMs of [0, 1200]) {
    await failAt("Hear the tune");
    await run(() => until("the tune's end", () => button("Hear the tune").ariaPressed === "false"));
    Object.assign(network, { isCut: false, delayMs });
    await press("Hear the tune");
    const heard = await run(plucks);
    deepEqual(heard.map(({ name }) => name), ["Xự", "Xang", "Xê", "Xang", "Xang", "Xự", "Hò"]);
    ok(heard.every(({ time }, at) => at === 0 || time - heard[at - 1].time > 0.25), "the plucks are bunched");
    network.delayMs = 0;
  }

  // Whichever press comes next is heard, and the pluck of Cống that was missed isn't.
  for (const [hertz, ...names] of [
    [1174.66, "Cống", "Ú"],
    [261.63, "Fly the tune"],
    [293.66, "Listen first"],
    [784, "Write a tune", "Xê"],
  ]) {
    await failAt("Cống");
    network.isCut = false;
    await press(...names);
    await run(hears, hertz);
    deepEqual(await run(() => onsetsOf(880)), []);
  }

  // The browser would ask before leaving the editor's unsaved note.
  await press("Cancel", "Leave", "First Breeze");

  // Presses that wait for a slow connection don't all sound at once when it comes.
  await visit();
  await run(record);
  network.delayMs = 1200;
  await press("Cống", "Cống", "Ú");
  await run(hears, 1174.66);
  deepEqual(await run(() => onsetsOf(880)), []);
  network.delayMs = 0;

  // The connection is back, and there's another press, before the first try has failed.
  await visit();
  await run(record);
  Object.assign(network, { isCut: true, delayMs: 1000 });
  await press("Fly the tune");
  await sleep(300);
  Object.assign(network, { isCut: false, delayMs: 0 });
  await press("Pause", "Start over");
  await run(hears, 261.63);

  // A busy device is told of before a cut connection, and the cut until the sound has really come.
  await failAt("Fly the tune");
  await run(() => {
    window.realResume = AudioContext.prototype.resume;
    AudioContext.prototype.resume = () => Promise.reject(new DOMException("The device is busy.", "InvalidStateError"));
  });
  await press("Pause", "Start over");
  await sleep(300);
  await run(says, unplayable);
  await run(() => void (AudioContext.prototype.resume = realResume));
  Object.assign(network, { isCut: false, delayMs: 3000 });
  await press("Pause", "Start over");
  await run(says, unloaded);
  await run(hears, 261.63);
  network.delayMs = 0;

  await failAt("Listen first");
  for (const [width, height] of [[390, 844], [568, 280], [800, 600]]) {
    await resize(width, height);
    deepEqual(await run(underTheMessage), []);
  }
  network.isCut = false;

  // The first is a browser with no sound, and the second is one on a page with no https.
  for (const lack of [() => delete window.AudioContext, () => delete BaseAudioContext.prototype.audioWorklet]) {
    await visit();
    await run(lack);
    await press("Fly the tune");
    await run(says, unplayable);
  }
});
