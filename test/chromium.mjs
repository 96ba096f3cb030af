// The built site in Chromium, for what a page test can't ask for, such as forced colors.
import { spawn, spawnSync } from "node:child_process";
import { once } from "node:events";
import { mkdtemp, readFile, rm } from "node:fs/promises";
import { createServer } from "node:http";
import { tmpdir } from "node:os";
import { extname, join } from "node:path";
import { setTimeout as sleep } from "node:timers/promises";

const types = { ".html": "text/html", ".js": "text/javascript", ".svg": "image/svg+xml" };

async function serve(request, response) {
  const path = new URL(request.url, "http://site").pathname.replace(/\/$/, "/index.html");
  const body = await readFile(join(process.env.SITE, path)).catch(() => null);
  response.writeHead(body ? 200 : 404, { "content-type": types[extname(path)] ?? "text/plain" });
  response.end(body);
}

function launch(profile) {
  const { CHROME, CHROME_PATH, STET_NO_BROWSER_SANDBOX } = process.env;
  const program = [CHROME, CHROME_PATH, "chromium", "chromium-browser", "google-chrome"]
    .find(name => name && spawnSync(name, ["--version"]).status === 0);
  if (!program) throw new Error("Chromium wasn't found");
  const flags = ["--headless", "--remote-debugging-pipe", `--user-data-dir=${profile}`];
  if (STET_NO_BROWSER_SANDBOX) flags.push("--no-sandbox");
  return spawn(program, flags, { stdio: ["ignore", "ignore", "ignore", "pipe", "pipe"] });
}

// Returns a function that sends a command of the DevTools protocol, and gives its result.
function connect(browser) {
  const waiting = [];
  let unread = "";
  browser.stdio[4].setEncoding("utf8").on("data", text => {
    const messages = (unread + text).split("\0");
    unread = messages.pop();
    for (const message of messages.map(each => JSON.parse(each))) waiting[message.id]?.(message);
  });
  browser.on("exit", () => waiting.forEach(answer => answer({ error: { message: "Chromium quit" } })));
  return (method, params, sessionId) => new Promise((resolve, reject) => {
    const id = waiting.push(({ result, error }) => error ? reject(new Error(error.message)) : resolve(result)) - 1;
    browser.stdio[3].write(JSON.stringify({ id, method, params, sessionId }) + "\0");
  });
}

export async function withTab(steps) {
  const profile = await mkdtemp(join(tmpdir(), "steal-my-clubs-"));
  const browser = launch(profile), closed = once(browser, "close"), call = connect(browser);
  const server = createServer(serve).listen(0, "127.0.0.1");
  await once(server, "listening");
  try {
    const { targetId } = await call("Target.createTarget", { url: "about:blank" });
    const { sessionId } = await call("Target.attachToTarget", { targetId, flatten: true });
    const send = (method, params) => call(method, params, sessionId);

    // Calls a function in the page.
    async function run(code, ...args) {
      const expression = `(${code})(...${JSON.stringify(args)})`;
      const answer = await send("Runtime.evaluate", { expression, awaitPromise: true, returnByValue: true });
      if (answer.exceptionDetails) throw new Error(answer.exceptionDetails.exception.description);
      return answer.result.value;
    }

    async function waitFor(selector) {
      for (let tries = 0; !await run(wanted => !!document.querySelector(wanted), selector); tries++) {
        if (tries === 600) throw new Error(`${selector} never came`);
        await sleep(50);
      }
    }

    async function visit(address) {
      await run(() => document.body.replaceChildren());
      await send("Page.navigate", { url: `http://127.0.0.1:${server.address().port}${address}` });
      await waitFor(".board:not([inert])");
    }

    await send("Emulation.setFocusEmulationEnabled", { enabled: true });
    await steps({ send, run, waitFor, visit });
  } finally {
    await call("Browser.close").catch(() => {});
    await closed;
    server.close();
    await rm(profile, { recursive: true, force: true, maxRetries: 5 });
  }
}
