// Serves the built site on the loopback address, and drives one tab of Chromium on it.
import { spawn } from "node:child_process";
import { once } from "node:events";
import { mkdtemp, readFile, readdir, rm } from "node:fs/promises";
import { createServer } from "node:http";
import { tmpdir } from "node:os";
import { extname, join } from "node:path";
import { setTimeout as sleep } from "node:timers/promises";
import { pathToFileURL } from "node:url";

const types = { ".html": "text/html", ".css": "text/css", ".js": "text/javascript" };
const longestRunMs = 300_000;

export async function withTab(site, use) {
  const server = await serve(site);
  const profile = await mkdtemp(join(tmpdir(), "half-hull-"));
  const flags = ["--headless", "--remote-debugging-pipe", "--disable-background-networking"];

  // This is the same switch that Stet's own page tests go by.
  if (process.env.STET_NO_BROWSER_SANDBOX === "1") flags.push("--no-sandbox");
  const chromium = spawn(
    process.env.CHROME_PATH || process.env.CHROME || "chromium",
    [...flags, `--user-data-dir=${profile}`],
    { stdio: ["ignore", "ignore", "ignore", "pipe", "pipe"], timeout: longestRunMs },
  );

  const exited = once(chromium, "exit");
  const send = connect(chromium, exited);
  try {
    await use(await openTab(send, `http://127.0.0.1:${server.address().port}`, profile));
  } finally {
    server.close();
    chromium.kill();
    await exited;
    await rm(profile, { recursive: true, force: true, maxRetries: 10 });
  }
}

async function serve(site) {
  const server = createServer(async (request, response) => {
    const path = new URL(request.url, "http://127.0.0.1").pathname;
    const file = join(site, path === "/" ? "index.html" : path);
    try {
      const body = await readFile(file);
      response.writeHead(200, { "content-type": types[extname(file)] ?? "text/plain" }).end(body);
    } catch {
      response.writeHead(404).end();
    }
  });

  await once(server.listen(0, "127.0.0.1"), "listening");
  return server;
}

// The DevTools protocol is JSON over a pair of pipes, with a zero byte after each message.
function connect(chromium, exited) {
  const waiting = new Map();
  let unread = "";
  chromium.stdio[4].setEncoding("utf8").on("data", (text) => {
    const messages = (unread + text).split("\0");
    unread = messages.pop();
    for (const reply of messages.map((message) => JSON.parse(message))) {
      waiting.get(reply.id)?.(reply);
    }
  });

  return async (method, params, sessionId) => {
    const id = waiting.size + 1;
    const answered = new Promise((resolve) => waiting.set(id, resolve));
    chromium.stdio[3].write(JSON.stringify({ id, method, params, sessionId }) + "\0");
    const reply = await Promise.race([answered, exited]);
    if (!reply.result) throw new Error(`${method}: ${reply.error?.message ?? "Chromium stopped"}`);
    return reply.result;
  };
}

async function openTab(send, origin, profile) {
  const { targetId } = await send("Target.createTarget", { url: "about:blank" });
  const { sessionId } = await send("Target.attachToTarget", { targetId, flatten: true });
  const call = (method, params) => send(method, params, sessionId);

  // Otherwise a Tab past the last control would take the focus out of the window for good.
  await call("Emulation.setFocusEmulationEnabled", { enabled: true });

  // Runs a function in the page, and returns its result.
  async function run(code, ...values) {
    const expression = `(${code})(...${JSON.stringify(values)})`;
    const reply = await call("Runtime.evaluate", { expression, returnByValue: true });
    if (reply.exceptionDetails) throw new Error(reply.result.description);
    return reply.result.value;
  }

  return {
    run,
    visit: (address) => call("Page.navigate", { url: new URL(address, origin).href }),
    async waitFor(selector) {
      while (!(await run((it) => document.querySelector(it) !== null, selector))) await sleep(50);
    },
    refuseClipboard: () => send("Browser.setPermission", { permission: { name: "clipboard-write" }, setting: "denied" }),
    async setTheme({ scheme, forced }) {
      const features = [
        { name: "prefers-color-scheme", value: scheme },
        { name: "forced-colors", value: forced ? "active" : "none" },
      ];
      await call("Emulation.setEmulatedMedia", { features });
    },

    // Returns a picture of the top left corner of the page, as a PNG in base 64.
    async screenshot(width, height) {
      const clip = { x: 0, y: 0, width, height, scale: 1 };
      return (await call("Page.captureScreenshot", { clip, captureBeyondViewport: true })).data;
    },

    // Presses a button that downloads an SVG file, and returns that file's address.
    async download(button) {
      const folder = await mkdtemp(join(profile, "download-"));
      await send("Browser.setDownloadBehavior", { behavior: "allow", downloadPath: folder });
      await run((it) => document.querySelector(it).click(), button);
      let file;
      while (!(file = (await readdir(folder)).find((name) => name.endsWith(".svg")))) await sleep(50);
      return pathToFileURL(join(folder, file)).href;
    },

    // An input method shows a draft in the focused field, and then commits some text in its place.
    compose: (text) => call("Input.imeSetComposition", { text, selectionStart: text.length, selectionEnd: text.length }),
    commit: (text) => call("Input.insertText", { text }),
    undo: () => call("Input.dispatchKeyEvent", { type: "keyDown", commands: ["undo"] }),
    async pressTab() {
      for (const type of ["keyDown", "keyUp"]) {
        await call("Input.dispatchKeyEvent", { type, key: "Tab", windowsVirtualKeyCode: 9 });
      }
    },

    // Prints on this paper, held upright. If the page's styles ask for another size, a saved PDF takes
    // that size, while a printer keeps its paper and shrinks a page that's too large for it.
    async print({ short, long }, { toPrinter = false } = {}) {
      const settings = { paperWidth: short / 25.4, paperHeight: long / 25.4, preferCSSPageSize: !toPrinter };
      return Buffer.from((await call("Page.printToPDF", settings)).data, "base64");
    },
  };
}
