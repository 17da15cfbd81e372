// Opens the built page in Chromium. Stet's own test tabs can't split a page into sheets of paper.
import { spawn } from "node:child_process";
import { once } from "node:events";
import { mkdtempSync, readFileSync, rmSync, writeFileSync } from "node:fs";
import { createServer } from "node:http";
import { tmpdir } from "node:os";
import { extname, join } from "node:path";

// These are in inches, and the margins are Chromium's usual ones.
export const papers = { Letter: [8.5, 11], A4: [8.27, 11.69] };

async function serve(site) {
  const types = { ".html": "text/html", ".js": "text/javascript" };
  const server = createServer((request, response) => {
    const file = join(site, request.url === "/" ? "index.html" : request.url);
    if (!types[extname(file)]) return response.writeHead(404).end();
    response.writeHead(200, { "content-type": types[extname(file)] }).end(readFileSync(file));
  });
  await once(server.listen(0, "127.0.0.1"), "listening");
  return server;
}

// Returns a function that makes one call of the DevTools protocol.
function connect(chromium) {
  const waiting = new Map();
  let [lastId, unread] = [0, ""];
  chromium.stdio[4].setEncoding("utf8").on("data", (chunk) => {
    const messages = chunk.split("\0");
    messages[0] = unread + messages[0];
    unread = messages.pop();
    for (const message of messages.map((text) => JSON.parse(text))) waiting.get(message.id)?.(message);
  });

  return async (method, params, sessionId) => {
    const id = ++lastId;
    chromium.stdio[3].write(JSON.stringify({ id, method, params, sessionId }) + "\0");
    const { result, error } = await new Promise((resolve) => waiting.set(id, resolve));
    waiting.delete(id);
    if (error) throw new Error(`${method}: ${error.message}`);
    return result;
  };
}

export async function openChromium(site) {
  const server = await serve(site);
  const folder = mkdtempSync(join(tmpdir(), "paper-"));
  const chromium = spawn(
    process.env.CHROME_PATH ?? process.env.CHROME ?? "chromium",
    // It's given only this page, and its sandbox can't start in a container.
    ["--headless", "--no-sandbox", "--remote-debugging-pipe", "--lang=en-US", `--user-data-dir=${folder}`],
    { stdio: ["ignore", "ignore", "ignore", "pipe", "pipe"] },
  );
  const call = connect(chromium);

  // Opens a plan file, on January 8, 2027, in a tab that has nothing saved.
  async function open(plan) {
    const { browserContextId } = await call("Target.createBrowserContext");
    const { targetId } = await call("Target.createTarget", { url: "about:blank", browserContextId });
    const { sessionId } = await call("Target.attachToTarget", { targetId, flatten: true });
    const send = (method, params) => call(method, params, sessionId);

    // Runs a function in the page.
    async function run(code, ...values) {
      const expression = `(${code})(...${JSON.stringify(values)})`;
      const { result, exceptionDetails } =
        await send("Runtime.evaluate", { expression, returnByValue: true, awaitPromise: true });
      if (exceptionDetails) throw new Error(exceptionDetails.exception.description);
      return result.value;
    }

    async function until(condition) {
      for (const end = Date.now() + 60_000; !(await run(condition)); ) {
        if (Date.now() > end) throw new Error(`timed out waiting for ${condition}`);
        await new Promise((resolve) => setTimeout(resolve, 20));
      }
    }

    // Clicks the first match that has this text, and waits until the page has been drawn.
    const click = (selector, text = "") =>
      run((selector, text) => {
        [...document.querySelectorAll(selector)].find((it) => it.textContent.includes(text)).click();
        return new Promise((resolve) => requestAnimationFrame(() => setTimeout(resolve)));
      }, selector, text);

    async function pdf([paperWidth, paperHeight]) {
      const { data } = await send("Page.printToPDF", { paperWidth, paperHeight });
      return Buffer.from(data, "base64");
    }

    await send("Page.enable");
    await send("Emulation.setDeviceMetricsOverride", { width: 1280, height: 900, deviceScaleFactor: 1, mobile: false });
    await send("Emulation.setEmulatedMedia", { features: [{ name: "prefers-reduced-motion", value: "reduce" }] });
    await send("Page.addScriptToEvaluateOnNewDocument", { source: "Date.now = () => Date.UTC(2027, 0, 8, 12)" });
    await send("Page.navigate", { url: `http://127.0.0.1:${server.address().port}/` });
    await until(() => document.querySelector("#order td") !== null);

    const file = join(folder, `${targetId}.json`);
    writeFileSync(file, JSON.stringify(plan));
    const { result } = await send("Runtime.evaluate", { expression: `document.querySelector("[type=file]")` });
    await send("DOM.setFileInputFiles", { files: [file], objectId: result.objectId });
    await until(() => !document.querySelector("[aria-label=Undo]").disabled);
    return { send, run, click, pdf, close: () => call("Target.disposeBrowserContext", { browserContextId }) };
  }

  async function close() {
    call("Browser.close");
    await once(chromium, "exit");
    server.close();
    rmSync(folder, { recursive: true, force: true, maxRetries: 5 });
  }

  return { open, close };
}
