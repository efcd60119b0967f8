// Drives the built site in Chromium, for what a page test can't do: forced colors, and pixels.
import { spawn } from "node:child_process";
import { once } from "node:events";
import { mkdtemp, readFile, rm } from "node:fs/promises";
import { createServer } from "node:http";
import { tmpdir } from "node:os";
import { extname, join } from "node:path";
import { setTimeout as sleep } from "node:timers/promises";

const types = { ".html": "text/html", ".js": "text/javascript", ".css": "text/css" };

async function serve(site) {
  const server = createServer(async (request, response) => {
    const path = new URL(request.url, "http://localhost").pathname.replace(/\/$/, "/index.html");
    const body = await readFile(join(site, path)).catch(() => null);
    response.writeHead(body ? 200 : 404, { "content-type": types[extname(path)] ?? "text/plain" });
    response.end(body ?? "Not found");
  });
  await once(server.listen(0, "127.0.0.1"), "listening");
  return server;
}

// Speaks the DevTools protocol, whose messages over a pipe each end in a zero byte.
function connect(browser) {
  const waiting = new Map();
  let unread = "", sent = 0;
  browser.stdio[4].setEncoding("utf8").on("data", text => {
    const messages = (unread + text).split("\0");
    unread = messages.pop();
    for (const message of messages.map(JSON.parse)) waiting.get(message.id)?.(message);
  });
  return (method, params = {}, sessionId) => new Promise((resolve, reject) => {
    waiting.set(++sent, ({ result, error }) => error ? reject(Error(`${method}: ${error.message}`)) : resolve(result));
    browser.stdio[3].write(JSON.stringify({ id: sent, method, params, sessionId }) + "\0");
  });
}

class Tab {
  constructor(send, address) {
    this.send = send;
    this.address = address;
  }

  // Calls a function in the page. Its arguments and its result go as JSON.
  async run(inPage, ...args) {
    const expression = `(${inPage})(...${JSON.stringify(args)})`;
    const reply = await this.send("Runtime.evaluate", { expression, returnByValue: true, awaitPromise: true });
    if (reply.exceptionDetails) throw Error(reply.exceptionDetails.exception.description);
    return reply.result.value;
  }

  async waitFor(selector) {
    for (let tries = 0; tries < 600; tries++) {
      // A page that's still loading can't answer.
      if (await this.run(css => document.querySelector(css) !== null, selector).catch(() => false)) return;
      await sleep(50);
    }
    throw Error(`${selector} never appeared`);
  }

  async open(save, { width, height, scheme }) {
    await this.send("Emulation.setDeviceMetricsOverride", { width, height, deviceScaleFactor: 2, mobile: false });
    const media = { "forced-colors": "active", "prefers-color-scheme": scheme, "prefers-reduced-motion": "reduce" };
    await this.send("Emulation.setEmulatedMedia", { features: Object.entries(media).map(([name, value]) => ({ name, value })) });

    // This is the same site, but the game isn't running there to hear of the save.
    await this.send("Page.navigate", { url: `${this.address}/nothing` });
    await this.waitFor("pre");
    await this.run(text => localStorage.setItem("season", text), save);
    await this.send("Page.navigate", { url: this.address });
    await this.waitFor(".game");
  }

  async press(keys) {
    for (const key of keys) {
      for (const type of ["keyDown", "keyUp"]) await this.send("Input.dispatchKeyEvent", { type, key });
      await this.run(() => new Promise(requestAnimationFrame));
    }
  }

  async click(selector) {
    await this.waitFor(`${selector}:enabled`);
    await this.run(css => { document.querySelector(css).click(); return new Promise(requestAnimationFrame) }, selector);
  }

  // Takes a picture, and gives the luminance of each pixel of each box, from 0 to 1.
  async luminances(boxes) {
    const { data } = await this.send("Page.captureScreenshot", { optimizeForSpeed: true });
    const pixelsIn = await this.run(async (png, boxes) => {
      const picture = await createImageBitmap(new Blob([Uint8Array.fromBase64(png)]));
      const pen = new OffscreenCanvas(picture.width, picture.height).getContext("2d", { willReadFrequently: true });
      pen.drawImage(picture, 0, 0);
      return boxes.map(({ x, y, width, height }) => {
        const { data } = pen.getImageData(...[x, y, width, height].map(n => Math.round(n * devicePixelRatio)));
        return new Uint8Array(data).toBase64();
      });
    }, data, boxes);
    const linear = byte => byte <= 10 ? byte / 3295 : ((byte / 255 + 0.055) / 1.055) ** 2.4;
    return pixelsIn.map(text => Buffer.from(text, "base64")).map(bytes => Array.from({ length: bytes.length / 4 }, (_, i) =>
      0.2126 * linear(bytes[4 * i]) + 0.7152 * linear(bytes[4 * i + 1]) + 0.0722 * linear(bytes[4 * i + 2])));
  }
}

export async function withTab(steps) {
  const server = await serve(process.env.SITE);
  const profile = await mkdtemp(join(tmpdir(), "tyrant-"));
  const flags = ["--headless", "--remote-debugging-pipe", `--user-data-dir=${profile}`];
  if (process.env.STET_NO_BROWSER_SANDBOX) flags.push("--no-sandbox");
  const stdio = ["ignore", "ignore", "ignore", "pipe", "pipe"];
  const browser = spawn(process.env.CHROME_PATH ?? "chromium", flags, { stdio });
  const call = connect(browser);
  try {
    const { targetId } = await call("Target.createTarget", { url: "about:blank" });
    const { sessionId } = await call("Target.attachToTarget", { targetId, flatten: true });
    const send = (method, params) => call(method, params, sessionId);
    await steps(new Tab(send, `http://127.0.0.1:${server.address().port}`));
  } finally {
    call("Browser.close");
    await once(browser, "exit");
    server.close();
    await rm(profile, { recursive: true, force: true, maxRetries: 5 });
  }
}
