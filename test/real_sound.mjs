#!/usr/bin/env node
// Page tests fake the loudspeaker. This opens the built site in Chromium, fits flutes and flies
// the kite, and listens to what really reaches the audio output.
import { checkPage } from "./chromium.mjs";

// This runs in the page.
async function listen() {
  let ear;
  const connect = AudioNode.prototype.connect;
  AudioNode.prototype.connect = function (target) {
    if (target instanceof AudioDestinationNode) connect.call(this, (ear = new AnalyserNode(this.context, { fftSize: 8192, smoothingTimeConstant: 0 })));
    return connect.call(this, target);
  };
  const spectrum = () => {
    const levels = new Float32Array(ear.frequencyBinCount);
    ear.getFloatFrequencyData(levels);
    return levels;
  };
  const decibelsAt = (levels, hertz) => levels[Math.round((hertz * ear.fftSize) / ear.context.sampleRate)];

  // Waits until this pitch is the loudest, and stands well above one that shouldn't be sounding.
  // Whatever is heard, the player has to be able to turn it off.
  const hear = async (what, { hertz, decibels, unwanted }) => {
    await until(what, () => {
      const levels = spectrum();
      const loudest = Math.max(...levels);
      const loudestHertz = (levels.indexOf(loudest) * ear.context.sampleRate) / ear.fftSize;
      return Math.abs(loudestHertz - hertz) < 6 && loudest > decibels && decibelsAt(levels, unwanted) < loudest - 20;
    });
    await until(`a way to turn off ${what}`, () => button("Turn sound off"));
  };
  const silence = () => until("silence", () => Math.max(...spectrum()) < -90);

  // Fitting a flute plucks its pitch, an octave up. The first pluck has to wait for the synthesizer.
  await click("Cống");
  await until("the synthesizer", () => ear);
  await hear("the pluck of Cống", { hertz: 880, decibels: -60, unwanted: 1175 });
  await silence();
  await click("Cống");
  await click("Ú");
  await hear("the pluck of Ú alone", { hertz: 1175, decibels: -60, unwanted: 880 });
  await silence();

  // A kite that climbs straight up sounds Hò, except while it's paused.
  await click("Fly the tune");
  await hear("Hò", { hertz: 262, decibels: -45, unwanted: 1175 });
  await click("Pause");
  await silence();
  await click("Start over");
  await hear("Hò in a second flight", { hertz: 262, decibels: -45, unwanted: 1175 });

  // During a call a phone suspends the sound, and may refuse to start it again.
  await click("Pause");
  await silence();
  await ear.context.suspend();
  ear.context.resume = () => Promise.reject(new DOMException("The device is busy.", "InvalidStateError"));
  await click("Keep flying");
  await until("word that there's no sound", () => document.body.textContent.includes("can’t play the flutes"));
  await click("Pause");
  delete ear.context.resume;
  await click("Start over");
  await hear("Hò after a call", { hertz: 262, decibels: -45, unwanted: 1175 });
  await click("Turn sound off");
  await silence();
  await click("Turn sound on");
  await click("Pause");
  await click("Choose an evening");
  await click("Ú");
  await click("Cống");
  await hear("a pluck after a call", { hertz: 880, decibels: -60, unwanted: 1175 });

  // The very press that starts it again is heard.
  await silence();
  await ear.context.suspend();
  ear.context.resume = () => Promise.reject(new DOMException("The device is busy.", "InvalidStateError"));
  await click("Cống");
  await click("Cống");
  await until("word that there's no sound", () => document.body.textContent.includes("can’t play the flutes"));
  delete ear.context.resume;
  await click("Cống");
  await click("Ú");
  await hear("the first pluck after a call", { hertz: 1175, decibels: -60, unwanted: 880 });
}

await checkPage(({ run }) => run(listen));
