// Opens the built site in Chromium, for what a page test can't do: force colors, read pixels, flick.
import { spawn } from "node:child_process";
import { once } from "node:events";
import { mkdtempSync, readFileSync, rmSync } from "node:fs";
import { createServer } from "node:http";
import { tmpdir } from "node:os";
import { extname, join } from "node:path";

const types = { ".html": "text/html", ".css": "text/css", ".js": "text/javascript" };

function serveFile(request, response) {
  const path = request.url === "/" ? "/index.html" : request.url;
  try {
    const body = readFileSync(join(process.env.SITE, path));
    response.writeHead(200, { "content-type": types[extname(path)] ?? "text/plain" }).end(body);
  } catch {
    response.writeHead(404).end();
  }
}

// Gives a function that sends a DevTools command, and waits for its result.
function connect(chromium) {
  const waiting = new Map();
  let unread = "";
  let lastId = 0;
  chromium.stdio[4].setEncoding("utf8").on("data", chunk => {
    const messages = (unread + chunk).split("\0");
    unread = messages.pop();
    for (const message of messages.map(it => JSON.parse(it))) waiting.get(message.id)?.(message);
  });

  return (method, params, sessionId) => new Promise((resolve, reject) => {
    waiting.set(++lastId, it => it.error ? reject(Error(it.error.message)) : resolve(it.result));
    chromium.stdio[3].write(JSON.stringify({ id: lastId, method, params, sessionId }) + "\0");
  });
}

async function openTab(send, url) {
  const { targetId } = await send("Target.createTarget", { url: "about:blank" });
  const { sessionId } = await send("Target.attachToTarget", { targetId, flatten: true });
  return new Tab((method, params) => send(method, params, sessionId), url);
}

export async function withTab(work) {
  const server = createServer(serveFile).listen(0, "127.0.0.1");
  await once(server, "listening");
  const profile = mkdtempSync(join(tmpdir(), "parades-"));
  const flags = ["--headless", "--no-sandbox", "--remote-debugging-pipe", `--user-data-dir=${profile}`];
  const chromium = spawn(process.env.CHROME_PATH || process.env.CHROME || "chromium", flags, {
    stdio: ["ignore", "ignore", "ignore", "pipe", "pipe"],
    timeout: 300_000,
  });
  const exited = once(chromium, "exit");
  const send = connect(chromium);
  try {
    const stopped = exited.then(() => Promise.reject(Error("Chromium stopped")));
    const url = `http://127.0.0.1:${server.address().port}/`;
    await Promise.race([openTab(send, url).then(work), stopped]);
  } finally {
    send("Browser.close");
    await exited;
    server.close();
    rmSync(profile, { recursive: true, force: true, maxRetries: 5 });
  }
}

class Tab {
  constructor(send, url) {
    this.send = send;
    this.url = url;
  }

  // Calls a function in the page.
  async run(code, ...args) {
    const expression = `(${code})(...${JSON.stringify(args)})`;
    const reply = await this.send("Runtime.evaluate", { expression, awaitPromise: true, returnByValue: true });
    if (reply.exceptionDetails) throw Error(reply.exceptionDetails.exception.description);
    return reply.result.value;
  }

  // Opens a puzzle, by its number.
  async open(puzzle, { width, height, scheme, forced }) {
    await this.send("Emulation.setDeviceMetricsOverride", { width, height, deviceScaleFactor: 1, mobile: false });
    await this.send("Emulation.setEmulatedMedia", {
      features: [{ name: "forced-colors", value: forced }, { name: "prefers-color-scheme", value: scheme }],
    });
    await this.send("Page.navigate", { url: this.url });
    await this.click("[aria-label='Choose a puzzle']");
    await this.click(`.puzzle:nth-child(${puzzle})`);
  }

  async click(selector) {
    await this.run(async selector => {
      while (!document.querySelector(selector)) await new Promise(requestAnimationFrame);
      document.querySelector(selector).click();
    }, selector);
    await this.settle();
  }

  settle() {
    return this.run(async () => {
      await new Promise(requestAnimationFrame);
      for (const animation of document.getAnimations()) animation.finish();
    });
  }

  // Takes a picture of the window, and keeps it in the page under a name.
  async picture(name) {
    await this.settle();
    const { data } = await this.send("Page.captureScreenshot", { optimizeForSpeed: true });
    await this.run(async (name, data) => {
      const image = await createImageBitmap(new Blob([Uint8Array.from(atob(data), it => it.charCodeAt())]));
      const canvas = new OffscreenCanvas(image.width, image.height).getContext("2d", { willReadFrequently: true });
      canvas.drawImage(image, 0, 0);
      (window.pictures ??= {})[name] = canvas;
    }, name, data);
  }

  // How many of a box's pixels have a color in the first picture that's plainly unlike the others'.
  difference(names, box) {
    return this.run((names, { x, y, width, height }) => {
      const [left, top, right, bottom] = [x, y, x + width, y + height].map(Math.round);
      const [first, ...others] = names.map(
        it => pictures[it].getImageData(left, top, right - left, bottom - top).data,
      );
      let count = 0;
      for (let at = 0; at < first.length; at += 4) {
        const differs = other => [at, at + 1, at + 2].some(it => Math.abs(first[it] - other[it]) >= 100);
        if (others.every(differs)) count += 1;
      }
      return count;
    }, names, box);
  }

  // Where each match is, and its label.
  boxes(selector) {
    return this.run(selector => [...document.querySelectorAll(selector)].map(
      it => ({ ...it.getBoundingClientRect().toJSON(), label: it.ariaLabel }),
    ), selector);
  }

  // Does some work while each match has some classes turned on or off.
  async withClasses(selector, classes, work) {
    await this.run((selector, classes) => {
      const matches = [...document.querySelectorAll(selector)];
      (window.altered ??= []).push(matches.map(it => [it, it.className]));
      for (const element of matches) {
        for (const name in classes) element.classList.toggle(name, classes[name]);
      }
    }, selector, classes);
    await work();
    await this.run(() => {
      for (const [element, className] of altered.pop()) element.className = className;
    });
  }

  async pictureWithout(name, selector) {
    const setVisibility = (selector, value) => {
      for (const element of document.querySelectorAll(selector)) element.style.visibility = value;
    };

    await this.run(setVisibility, selector, "hidden");
    await this.picture(name);
    await this.run(setVisibility, selector, "");
  }
}
