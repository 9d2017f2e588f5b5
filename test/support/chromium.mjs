// Opens the built site in Chromium, for the scripts that need its real styles and pixels.
import { spawn } from "node:child_process";
import { once } from "node:events";
import { mkdtemp, readFile, rm } from "node:fs/promises";
import { createServer } from "node:http";
import { tmpdir } from "node:os";
import { extname, join } from "node:path";
import { setTimeout as sleep } from "node:timers/promises";

const timeLimitMs = 240_000;
const contentTypes = { ".html": "text/html", ".js": "text/javascript", ".css": "text/css" };

async function serve(folder) {
  const server = createServer(async (request, response) => {
    const { pathname } = new URL(request.url, "http://127.0.0.1");
    const file = join(folder, pathname === "/" ? "index.html" : pathname);
    const body = await readFile(file).catch(() => null);
    response.writeHead(body ? 200 : 404, { "content-type": contentTypes[extname(file)] ?? "" });
    response.end(body);
  });

  await once(server.listen(0, "127.0.0.1"), "listening");
  return server;
}

function launch(profile) {
  const { CHROME, CHROME_PATH, STET_NO_BROWSER_SANDBOX } = process.env;
  const flags = [
    "--headless",
    "--remote-debugging-pipe",
    "--disable-background-networking",
    "--disable-dev-shm-usage",
    `--user-data-dir=${profile}`,
  ];

  // Chromium keeps its sandbox, unless whoever runs the tests has turned it off for Stet's too.
  if (STET_NO_BROWSER_SANDBOX === "1") flags.push("--no-sandbox");
  return spawn(CHROME || CHROME_PATH || "chromium", flags, {
    stdio: ["ignore", "ignore", "ignore", "pipe", "pipe"],
    timeout: timeLimitMs,
  });
}

// Returns a function that sends a DevTools command, and waits for its result.
function connect(browser) {
  const [commands, replies] = browser.stdio.slice(3);
  const waiting = new Map();
  const stopped = once(browser, "exit").then(() => ({
    error: { message: "Chromium stopped, or ran out of time" },
  }));

  let unread = "";
  replies.setEncoding("utf8").on("data", (chunk) => {
    const messages = (unread + chunk).split("\0");
    unread = messages.pop();
    for (const reply of messages.map((text) => JSON.parse(text))) waiting.get(reply.id)?.(reply);
  });

  return async (method, params = {}, sessionId) => {
    const id = waiting.size + 1;
    const reply = new Promise((resolve) => waiting.set(id, resolve));
    commands.write(JSON.stringify({ id, method, params, sessionId }) + "\0");
    const { result, error } = await Promise.race([reply, stopped]);
    if (error) throw new Error(`${method}: ${error.message}`);
    return result;
  };
}

async function openTab(command, url) {
  const { targetId } = await command("Target.createTarget", { url: "about:blank" });
  const { sessionId } = await command("Target.attachToTarget", { targetId, flatten: true });
  const send = (method, params) => command(method, params, sessionId);

  // Calls a function inside the page, so it can use only its arguments and the page's globals.
  async function run(code, ...values) {
    const { result, exceptionDetails } = await send("Runtime.evaluate", {
      expression: `(${code})(...${JSON.stringify(values)})`,
      awaitPromise: true,
      returnByValue: true,
    });

    if (exceptionDetails) throw new Error(result.description);
    return result.value;
  }

  async function until(condition, ...values) {
    while (!(await run(condition, ...values))) await sleep(50);
  }

  const screen = { width: 1280, height: 800, deviceScaleFactor: 1, mobile: false };
  await send("Emulation.setDeviceMetricsOverride", screen);
  await send("Page.navigate", { url });
  return { send, run, until };
}

export async function withBuiltSite(steps) {
  const profile = await mkdtemp(join(tmpdir(), "four-buckets-"));
  const server = await serve(process.env.SITE);
  const browser = launch(profile);
  const closed = once(browser, "exit");
  try {
    await steps(await openTab(connect(browser), `http://127.0.0.1:${server.address().port}/`));
  } finally {
    browser.kill();
    await closed;
    server.close();
    await rm(profile, { recursive: true, force: true, maxRetries: 10 });
  }
}
