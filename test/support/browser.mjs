// Opens the built site in Chromium, for what the page tests can't see: paper, and real time.
import { spawn } from "node:child_process";
import { existsSync, mkdtempSync, readFileSync, rmSync } from "node:fs";
import { createServer } from "node:http";
import { tmpdir } from "node:os";
import { join } from "node:path";
import { setTimeout as sleep } from "node:timers/promises";

// Gives `steps` a tab, and closes the browser and the server afterward.
export async function withTab(steps) {
  const server = createServer(serve);
  await new Promise((ready) => server.listen(0, "127.0.0.1", ready));
  const profile = mkdtempSync(join(tmpdir(), "planner-"));
  const browser = spawn(
    process.env.CHROME_PATH ?? "chromium",
    ["--headless", "--no-sandbox", "--remote-debugging-pipe", `--user-data-dir=${profile}`],
    { stdio: ["ignore", "ignore", "ignore", "pipe", "pipe"] },
  );
  const closed = new Promise((done) => browser.on("close", done));
  const call = connect(browser);
  try {
    const { targetId } = await call("Target.createTarget", { url: "about:blank" });
    const { sessionId } = await call("Target.attachToTarget", { targetId, flatten: true });
    const send = (method, params) => call(method, params, sessionId);
    await steps(tabOf(send, `http://127.0.0.1:${server.address().port}/`));
  } finally {
    call("Browser.close");
    await closed;
    server.close();
    rmSync(profile, { recursive: true, force: true, maxRetries: 5 });
  }
}

function serve(request, response) {
  const file = join(process.env.SITE, request.url === "/" ? "index.html" : request.url);
  if (!existsSync(file)) return response.writeHead(404).end();
  const type = file.endsWith(".js") ? "text/javascript" : "text/html";
  response.writeHead(200, { "content-type": type }).end(readFileSync(file));
}

// Chromium's DevTools protocol is JSON, with a zero byte after each message.
function connect(browser) {
  const waiting = new Map();
  let unread = "", lastId = 0;
  browser.stdio[4].setEncoding("utf8").on("data", (text) => {
    const messages = (unread + text).split("\0");
    unread = messages.pop();
    for (const message of messages.map((it) => JSON.parse(it))) waiting.get(message.id)?.(message);
  });
  return (method, params = {}, sessionId) => new Promise((resolve, reject) => {
    waiting.set(++lastId, ({ error, result }) => error ? reject(new Error(error.message)) : resolve(result));
    browser.stdio[3].write(JSON.stringify({ id: lastId, method, params, sessionId }) + "\0");
  });
}

function tabOf(send, address) {
  // Calls a function in the page.
  async function run(work, ...values) {
    const expression = `(${work})(...${JSON.stringify(values)})`;
    const reply = await send("Runtime.evaluate", { expression, awaitPromise: true, returnByValue: true });
    if (reply.exceptionDetails) throw new Error(reply.exceptionDetails.exception.description);
    return reply.result.value;
  }

  async function until(condition) {
    for (let tries = 0; !(await run(condition).catch(() => false)); tries++) {
      if (tries > 600) throw new Error(`never true: ${condition}`);
      await sleep(100);
    }
  }

  async function open(plan) {
    const source = `localStorage.setItem("plan", ${JSON.stringify(JSON.stringify(plan))})`;
    await send("Page.enable");
    const { identifier } = await send("Page.addScriptToEvaluateOnNewDocument", { source });
    await send("Page.navigate", { url: address });
    await until(() => document.querySelector("#plan") !== null);
    await send("Page.removeScriptToEvaluateOnNewDocument", { identifier });
  }

  const click = (label) => run(
    (label) => [...document.querySelectorAll("button")].find((it) => it.textContent.trim() === label).click(),
    label,
  );

  return { send, run, until, open, click };
}
