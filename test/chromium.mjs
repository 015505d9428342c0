// Opens the built site in Chromium, for the scripts that need more of a browser than a page test has.
import { spawn } from "node:child_process";
import { once } from "node:events";
import { mkdtempSync, readFileSync, rmSync, writeFileSync } from "node:fs";
import { createServer } from "node:http";
import { tmpdir } from "node:os";
import { extname, join } from "node:path";
import { setTimeout as sleep } from "node:timers/promises";

const types = { ".html": "text/html", ".js": "text/javascript", ".css": "text/css" };

// A script changes these to cut the page's connection, or to slow it.
export const network = { isCut: false, delayMs: 0 };

async function serve(request, response) {
  const { isCut, delayMs } = network;
  await sleep(delayMs);
  if (isCut) return request.socket.destroy();
  const path = new URL(request.url, "http://page").pathname.replace(/\/$/, "/index.html");
  try {
    const body = readFileSync(join(process.env.SITE, path));
    response.writeHead(200, { "content-type": types[extname(path)] ?? "text/plain" }).end(body);
  } catch {
    response.writeHead(404).end();
  }
}

// Returns a function that sends one DevTools command down Chromium's pipe, and awaits its answer.
function connect(chromium) {
  const waiting = [];
  let unread = "";
  chromium.stdio[4].on("data", (bytes) => {
    const messages = (unread + bytes).split("\0");
    unread = messages.pop();
    for (const message of messages.map((text) => JSON.parse(text))) waiting[message.id]?.(message.result);
  });
  return (method, params, sessionId) =>
    new Promise((resolve) => {
      const id = waiting.push(resolve) - 1;
      chromium.stdio[3].write(JSON.stringify({ id, method, params, sessionId }) + "\0");
    });
}

// Runs `check` on the page, and fails the script if it throws. It's given:
// - `run`, which calls a function in the page and gives its result;
// - `press`, which presses the buttons that it names, in turn;
// - `visit`, which loads the page afresh;
// - `resize`, which sets the window's size;
// - `send`, for any other DevTools command.
export async function checkPage(check) {
  const server = createServer(serve).listen(0, "127.0.0.1");
  await once(server, "listening");
  const profile = mkdtempSync(join(tmpdir(), "flute-kite-"));
  const flags = ["--headless", "--no-sandbox", "--remote-debugging-pipe", `--user-data-dir=${profile}`];
  const chromium = spawn(process.env.CHROME ?? process.env.CHROME_PATH ?? "chromium", flags, { stdio: ["ignore", "ignore", "ignore", "pipe", "pipe"] });
  const deadline = setTimeout(() => chromium.kill(), 120_000);
  process.exitCode = 1;

  chromium.on("error", () => {
    writeFileSync(process.env.SKIP_FILE, "There's no Chromium.");
    process.exit(0);
  });
  chromium.on("exit", () => {
    clearTimeout(deadline);
    server.close();
    rmSync(profile, { recursive: true, force: true, maxRetries: 10 });
  });

  const command = connect(chromium);
  const { targetId } = await command("Target.createTarget", { url: "about:blank" });
  const { sessionId } = await command("Target.attachToTarget", { targetId, flatten: true });
  const send = (method, params) => command(method, params, sessionId);
  const run = async (code, ...args) => {
    const expression = `{ const { until, button, click } = (${helpers})(); (${code})(...${JSON.stringify(args)}) }`;
    const { result, exceptionDetails } = await send("Runtime.evaluate", { expression, awaitPromise: true, returnByValue: true, userGesture: true });
    if (exceptionDetails) throw new Error(exceptionDetails.exception.description);
    return result.value;
  };

  const press = (...names) =>
    run(async (names) => {
      for (const name of names) await click(name);
    }, names);

  const resize = (width, height) => send("Emulation.setDeviceMetricsOverride", { width, height, deviceScaleFactor: 1, mobile: false });

  const visit = async (path = "/") => {
    await send("Page.navigate", { url: `http://127.0.0.1:${server.address().port}${path}` });
    await run(() => until("the first screen", () => button("Fly freely")));
  };

  try {
    await visit();
    await check({ run, press, visit, resize, send });
    process.exitCode = 0;
  } catch (error) {
    console.log(error.message);
  }
  command("Browser.close");
}

// Any function that runs in the page can call these.
function helpers() {
  const until = async (what, isTrue) => {
    for (let tries = 0; tries < 600; tries++) {
      if (isTrue()) return;
      await new Promise((resolve) => setTimeout(resolve, 50));
    }
    throw new Error(`gave up waiting for ${what}`);
  };
  const button = (name) =>
    [...document.querySelectorAll("button")].find((it) => (it.ariaLabel ?? it.textContent.trim()) === name);
  const click = async (name) => {
    await until(name, () => button(name));
    button(name).click();
  };
  return { until, button, click };
}
