// Drives the built site in Chromium, for what a page test can't set up: a page that's kept for the
// Back button, high-contrast colors and the browser's own font size.
import { spawn } from "node:child_process";
import { once } from "node:events";
import { mkdtemp, readFile, rm } from "node:fs/promises";
import { createServer } from "node:http";
import { tmpdir } from "node:os";
import { extname, join } from "node:path";
import { setTimeout as sleep } from "node:timers/promises";

const contentTypes = { ".html": "text/html", ".js": "text/javascript", ".svg": "image/svg+xml" };

// An address that the site doesn't have gives a blank page, which stands for any other.
async function serveSite() {
  const server = createServer(async (request, response) => {
    const path = new URL(request.url, "http://site").pathname.replace(/^\/$/, "/index.html");
    response.setHeader("content-type", contentTypes[extname(path)] ?? "text/html");
    response.end(await readFile(join(process.env.SITE, path)).catch(() => "<!doctype html>"));
  });
  await once(server.listen(0, "127.0.0.1"), "listening");
  return server;
}

// Gives a function that sends one command of the DevTools protocol, and waits for its result.
function connect(chromium) {
  const waiting = new Map();
  let lastId = 0, unread = "";
  chromium.stdio[4].setEncoding("utf8").on("data", (text) => {
    const messages = (unread + text).split("\0");
    unread = messages.pop();
    for (const message of messages.map((json) => JSON.parse(json))) {
      waiting.get(message.id)?.(message);
    }
  });

  return (method, params = {}, sessionId) => new Promise((resolve, reject) => {
    const id = ++lastId;
    waiting.set(id, ({ result, error }) => {
      if (error) reject(Error(`${method}: ${error.message}`));
      else resolve(result);
    });
    chromium.stdio[3].write(JSON.stringify({ id, method, params, sessionId }) + "\0");
  });
}

// Runs `steps` in a new browser, and passes it a function that opens a tab.
export async function inNewBrowser(title, steps) {
  const [server, profile] = await Promise.all([serveSite(), mkdtemp(join(tmpdir(), "soup-hat-"))]);

  // Its sandbox can't start in most containers, and it only ever loads this site.
  const chromium = spawn(
    process.env.CHROME_PATH ?? process.env.CHROME ?? "chromium",
    ["--headless", "--no-sandbox", "--remote-debugging-pipe", `--user-data-dir=${profile}`],
    { stdio: ["ignore", "ignore", "ignore", "pipe", "pipe"], timeout: 300_000 },
  );
  const [send, exit] = [connect(chromium), once(chromium, "exit")];

  async function openTab() {
    const { targetId } = await send("Target.createTarget", { url: "about:blank" });
    const { sessionId } = await send("Target.attachToTarget", { targetId, flatten: true });
    return new Tab((method, params) => send(method, params, sessionId), server.address().port);
  }

  try {
    await Promise.race([steps(openTab), exit.then(() => Promise.reject(Error("Chromium ended")))]);
    console.log(`passed: ${title}`);
  } catch (error) {
    console.log(`failed: ${title}\n${error.stack}`);
    process.exitCode = 1;
  }

  send("Browser.close");
  await exit;
  server.close();
  await rm(profile, { recursive: true, force: true, maxRetries: 5 });
}

// Runs in the page. Only the topmost dialog can be seen or used, if any is open.
function frontOfPage() {
  return [...document.querySelectorAll(":modal")].at(-1) ?? document.querySelector("main");
}

class Tab {
  constructor(send, port) {
    Object.assign(this, { send, port });
  }

  // Calls the function in the page, and gives what it returns.
  async run(code, ...values) {
    const reply = await this.send("Runtime.evaluate", {
      expression: `(${code})(...${JSON.stringify(values)})`,
      awaitPromise: true,
      returnByValue: true,
    });
    if (reply.exceptionDetails) throw Error(reply.exceptionDetails.exception.description);
    return reply.result.value;
  }

  // The same, but the function is first given the topmost dialog, or else the whole page.
  runInFront(code, ...values) {
    return this.run(`(...values) => (${code})((${frontOfPage})(), ...values)`, ...values);
  }

  // A page that's being left or loaded can't answer, so it's asked again.
  async until(condition, ...values) {
    for (let tries = 0; tries < 1200; tries++) {
      if (await this.run(condition, ...values).catch(() => false)) return this.settle();
      await sleep(50);
    }
    throw Error(`never true: ${condition} of ${values}`);
  }

  settle() {
    return this.run(async () => {
      for (let frames = 0; frames < 2; frames++) await new Promise(requestAnimationFrame);
    });
  }

  async navigate(method, params) {
    await this.send("Page.bringToFront");
    const left = await this.run(() => performance.timeOrigin);
    await this.send(method, params);
    await this.until((left) => (
      performance.timeOrigin !== left && document.readyState === "complete"
    ), left);
  }

  visit(address) {
    return this.navigate("Page.navigate", { url: `http://127.0.0.1:${this.port}${address}` });
  }

  reload() {
    return this.navigate("Page.reload");
  }

  // Goes this many pages forward, or back if it's negative, to one that the browser has kept.
  async returnToKeptPage(pages) {
    const { currentIndex, entries } = await this.send("Page.getNavigationHistory");
    const asked = Date.now(), entryId = entries[currentIndex + pages].id;
    await this.navigate("Page.navigateToHistoryEntry", { entryId });
    if (await this.run(() => performance.timeOrigin) > asked) throw Error("it was loaded again");
  }

  // A control is named by its label, or by how its words begin.
  async click(name) {
    await this.runInFront((scope, name) => {
      const control = [...scope.querySelectorAll("button, a, input")]
        .find((it) => it.ariaLabel === name || it.innerText.trim().startsWith(name));
      if (!control) throw Error(`there's no "${name}"`);
      control.click();
    }, name);
    await this.settle();
  }

  // Sets a slider, or picks from a list by the option's value.
  async set(label, value) {
    await this.run((label, value) => {
      const field = document.querySelector(`[aria-label="${label}"]`);
      field.value = value;
      for (const type of ["input", "change"]) {
        field.dispatchEvent(new Event(type, { bubbles: true }));
      }
    }, label, value);
    await this.settle();
  }

  // The font size is the browser's own setting. Scrollbars take up room, even on a touch screen.
  async useScreen({ width, height = 800, fontSize = 16, isTouch = false }) {
    await this.send("Emulation.setTouchEmulationEnabled", { enabled: isTouch });
    await this.send("Page.setFontSizes", { fontSizes: { standard: fontSize } });
    await this.send("Emulation.setDeviceMetricsOverride", {
      width, height, deviceScaleFactor: 1, mobile: false,
    });
    await this.settle();
  }

  texts(selector) {
    return this.run((selector) => (
      [...document.querySelectorAll(selector)].map((it) => it.innerText)
    ), selector);
  }
}
