// Opens the built site in Chromium, for what a page test can't do, or can't do quickly.
import { spawn } from "node:child_process";
import { once } from "node:events";
import { mkdtemp, readFile, rm } from "node:fs/promises";
import { createServer } from "node:http";
import { tmpdir } from "node:os";
import { extname, join } from "node:path";

const contentTypes = { ".html": "text/html", ".js": "text/javascript", ".css": "text/css" };

async function serve(site) {
  const server = createServer(async (request, response) => {
    const { pathname } = new URL(request.url, "http://localhost");
    const file = join(site, pathname === "/" ? "index.html" : pathname);
    const body = await readFile(file).catch(() => null);
    response.writeHead(body ? 200 : 404, { "content-type": contentTypes[extname(file)] ?? "" });
    response.end(body);
  });

  await once(server.listen(0, "127.0.0.1"), "listening");

  // If Chromium dies or runs out of time, the script fails rather than waits.
  return server.unref();
}

// Returns a function that sends a DevTools command. Each message on the pipes ends with a NUL.
function connect(browser) {
  const waiting = new Map();
  let sent = 0, unread = "";
  browser.stdio[4].setEncoding("utf8").on("data", text => {
    const messages = (unread + text).split("\0");
    unread = messages.pop();
    for (const message of messages.map(JSON.parse)) waiting.get(message.id)?.(message);
  });

  return async (method, params, sessionId) => {
    const id = ++sent;
    browser.stdio[3].write(JSON.stringify({ id, method, params, sessionId }) + "\0");
    const { result, error } = await new Promise(resolve => waiting.set(id, resolve));
    if (error) throw new Error(`${method}: ${error.message}`);
    return result;
  };
}

export async function withTab(site, use) {
  const server = await serve(site);
  const profile = await mkdtemp(join(tmpdir(), "supply-packs-"));

  // Chromium's own sandbox won't start for root, and it only opens this site.
  const browser = spawn(
    process.env.CHROME ?? process.env.CHROME_PATH ?? "chromium",
    ["--headless", "--no-sandbox", "--remote-debugging-pipe", `--user-data-dir=${profile}`],
    { stdio: ["ignore", "ignore", "ignore", "pipe", "pipe"], timeout: 5 * 60_000 },
  );

  const closed = once(browser, "close");
  const command = connect(browser);
  const { targetId } = await command("Target.createTarget", { url: "about:blank" });
  const { sessionId } = await command("Target.attachToTarget", { targetId, flatten: true });
  const send = (method, params) => command(method, params, sessionId);

  // Runs a function in the page.
  async function run(code, ...values) {
    const { result, exceptionDetails } = await send("Runtime.evaluate", {
      expression: `(${code})(...${JSON.stringify(values)})`,
      awaitPromise: true,
      returnByValue: true,
    });
    if (exceptionDetails) throw new Error(result.description);
    return result.value;
  }

  async function visit() {
    await send("Page.navigate", { url: `http://127.0.0.1:${server.address().port}/` });
    await run(async () => {
      while (!document.querySelector("main")) await new Promise(requestAnimationFrame);
    });
  }

  async function openStudy(study) {
    await run(text => localStorage.setItem("study", text), JSON.stringify(study));
    await visit();
  }

  const press = label => run(async label => {
    const buttons = [...document.querySelectorAll("button")];
    buttons.find(button => (button.ariaLabel ?? button.innerText) === label).click();
    await new Promise(requestAnimationFrame);
  }, label);

  const resize = (width, height) =>
    send("Emulation.setDeviceMetricsOverride", { width, height, deviceScaleFactor: 1, mobile: false });

  try {
    await visit();
    await use({ send, run, openStudy, press, resize });
  } finally {
    command("Browser.close");
    await closed;
    server.close();
    await rm(profile, { recursive: true, maxRetries: 5 });
  }
}
