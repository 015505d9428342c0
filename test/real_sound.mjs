#!/usr/bin/env node
// Page tests fake the loudspeaker. This opens the built site in Chromium, fits flutes and flies
// the kite, and listens to what really reaches the audio output.
import { spawn } from "node:child_process";
import { once } from "node:events";
import { mkdtempSync, readFileSync, rmSync, writeFileSync } from "node:fs";
import { createServer } from "node:http";
import { tmpdir } from "node:os";
import { extname, join } from "node:path";

const types = { ".html": "text/html", ".js": "text/javascript", ".css": "text/css" };

function serve(request, response) {
  const path = new URL(request.url, "http://page").pathname.replace(/\/$/, "/index.html");
  try {
    const body = readFileSync(join(process.env.SITE, path));
    response.writeHead(200, { "content-type": types[extname(path)] ?? "text/plain" }).end(body);
  } catch {
    response.writeHead(404).end();
  }
}

// Returns a function that sends one DevTools command down Chromium's pipe, and awaits its answer.
function connect(chromium) {
  const waiting = [];
  let unread = "";
  chromium.stdio[4].on("data", (bytes) => {
    const messages = (unread + bytes).split("\0");
    unread = messages.pop();
    for (const message of messages.map((text) => JSON.parse(text))) waiting[message.id]?.(message.result);
  });
  return (method, params, sessionId) =>
    new Promise((resolve) => {
      const id = waiting.push(resolve) - 1;
      chromium.stdio[3].write(JSON.stringify({ id, method, params, sessionId }) + "\0");
    });
}

// This runs in the page.
async function listen() {
  const until = async (what, isTrue) => {
    for (let tries = 0; tries < 600; tries++) {
      if (isTrue()) return;
      await new Promise((resolve) => setTimeout(resolve, 50));
    }
    throw new Error(`gave up waiting for ${what}`);
  };
  const button = (name) =>
    [...document.querySelectorAll("button")].find((it) => (it.ariaLabel ?? it.textContent.trim()) === name);

  let ear;
  const connect = AudioNode.prototype.connect;
  AudioNode.prototype.connect = function (target) {
    if (target instanceof AudioDestinationNode) connect.call(this, (ear = new AnalyserNode(this.context, { fftSize: 8192, smoothingTimeConstant: 0 })));
    return connect.call(this, target);
  };
  const spectrum = () => {
    const levels = new Float32Array(ear.frequencyBinCount);
    ear.getFloatFrequencyData(levels);
    return levels;
  };
  const decibelsAt = (levels, hertz) => levels[Math.round((hertz * ear.fftSize) / ear.context.sampleRate)];

  // Waits until this pitch is the loudest, and stands well above one that shouldn't be sounding.
  // Whatever is heard, the player has to be able to turn it off.
  const hear = async (what, { hertz, decibels, unwanted }) => {
    await until(what, () => {
      const levels = spectrum();
      const loudest = Math.max(...levels);
      const loudestHertz = (levels.indexOf(loudest) * ear.context.sampleRate) / ear.fftSize;
      return Math.abs(loudestHertz - hertz) < 6 && loudest > decibels && decibelsAt(levels, unwanted) < loudest - 20;
    });
    await until(`a way to turn off ${what}`, () => button("Turn sound off"));
  };
  const silence = () => until("silence", () => Math.max(...spectrum()) < -90);
  const click = async (name) => {
    await until(name, () => button(name));
    button(name).click();
  };

  // Fitting a flute plucks its pitch, an octave up. The first pluck has to wait for the synthesizer.
  await click("Cống");
  await until("the synthesizer", () => ear);
  await hear("the pluck of Cống", { hertz: 880, decibels: -60, unwanted: 1175 });
  await silence();
  await click("Cống");
  await click("Ú");
  await hear("the pluck of Ú alone", { hertz: 1175, decibels: -60, unwanted: 880 });
  await silence();

  // A kite that climbs straight up sounds Hò, except while it's paused.
  await click("Fly the tune");
  await hear("Hò", { hertz: 262, decibels: -45, unwanted: 1175 });
  await click("Pause");
  await silence();
  await click("Start over");
  await hear("Hò in a second flight", { hertz: 262, decibels: -45, unwanted: 1175 });

  // During a call a phone suspends the sound, and may refuse to start it again.
  await click("Pause");
  await silence();
  await ear.context.suspend();
  ear.context.resume = () => Promise.reject(new DOMException("The device is busy.", "InvalidStateError"));
  await click("Keep flying");
  await until("word that there's no sound", () => document.body.textContent.includes("can’t play the flutes"));
  await click("Pause");
  delete ear.context.resume;
  await click("Start over");
  await hear("Hò after a call", { hertz: 262, decibels: -45, unwanted: 1175 });
  await click("Turn sound off");
  await silence();
  await click("Turn sound on");
  await click("Pause");
  await click("Choose an evening");
  await click("Ú");
  await click("Cống");
  await hear("a pluck after a call", { hertz: 880, decibels: -60, unwanted: 1175 });
  return "heard";
}

const server = createServer(serve).listen(0, "127.0.0.1");
await once(server, "listening");
const profile = mkdtempSync(join(tmpdir(), "flute-kite-"));
const flags = ["--headless", "--no-sandbox", "--remote-debugging-pipe", `--user-data-dir=${profile}`];
const chromium = spawn(process.env.CHROME ?? process.env.CHROME_PATH ?? "chromium", flags, { stdio: ["ignore", "ignore", "ignore", "pipe", "pipe"] });
const deadline = setTimeout(() => chromium.kill(), 120_000);
process.exitCode = 1;

chromium.on("error", () => {
  writeFileSync(process.env.SKIP_FILE, "There's no Chromium.");
  process.exit(0);
});
chromium.on("exit", () => {
  clearTimeout(deadline);
  server.close();
  rmSync(profile, { recursive: true, force: true, maxRetries: 10 });
});

const send = connect(chromium);
const { targetId } = await send("Target.createTarget", { url: "about:blank" });
const { sessionId } = await send("Target.attachToTarget", { targetId, flatten: true });
await send("Page.navigate", { url: `http://127.0.0.1:${server.address().port}/` }, sessionId);
const { result } = await send("Runtime.evaluate", { expression: `(${listen})()`, awaitPromise: true, userGesture: true }, sessionId);
console.log(result.value ?? result.description);
if (result.value === "heard") process.exitCode = 0;
send("Browser.close");
