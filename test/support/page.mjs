// Opens the built site in Chromium, for the scripts in test/.
import { spawn } from "node:child_process";
import { once } from "node:events";
import { mkdtemp, readFile, rm } from "node:fs/promises";
import { createServer } from "node:http";
import { tmpdir } from "node:os";
import { extname, join } from "node:path";
import * as inPage from "./in_page.mjs";

const types = { ".html": "text/html", ".js": "text/javascript", ".css": "text/css" };
const helpers = Object.entries(inPage).map(([name, helper]) => `const ${name} = ${helper};`).join("\n");

async function serve(request, response) {
  const { pathname } = new URL(request.url, "http://127.0.0.1");
  const path = join(process.env.SITE, pathname === "/" ? "index.html" : pathname);
  const body = await readFile(path).catch(() => null);
  response.writeHead(body ? 200 : 404, { "content-type": types[extname(path)] ?? "" }).end(body);
}

// `use` gets a function that runs JavaScript in the page, and returns its result. It also gets the
// tab, to `visit` another query, `send` a command of the DevTools protocol, or `call` a function in
// the page, where it can use its arguments and the helpers of in_page.mjs.
export async function withPage(use, query = "") {
  const server = createServer(serve).listen(0, "127.0.0.1");
  await once(server, "listening");
  const profile = await mkdtemp(join(tmpdir(), "profile-"));
  const flags = ["--headless", "--remote-debugging-pipe", `--user-data-dir=${profile}`];

  // Chromium has no sandbox for root.
  if (process.getuid() === 0) flags.push("--no-sandbox");
  const browser = spawn(process.env.CHROME_PATH ?? "chromium", flags, {
    stdio: ["ignore", "ignore", "ignore", "pipe", "pipe"],
    timeout: 300_000,
  });
  const closed = once(browser, "close");

  let lastId = 0, waiting, unread = "";
  closed.then(() => waiting.reject(new Error("Chromium closed")));
  browser.stdio[4].setEncoding("utf8").on("data", (text) => {
    const messages = (unread + text).split("\0");
    unread = messages.pop();
    for (const message of messages.map((it) => JSON.parse(it))) {
      if (message.method === "Inspector.targetCrashed") waiting.reject(new Error("The tab crashed"));
      else if (message.error) waiting.reject(new Error(message.error.message));
      else if (message.id === lastId) waiting.resolve(message.result);
    }
  });

  const send = (method, params, sessionId) => new Promise((resolve, reject) => {
    waiting = { resolve, reject };
    browser.stdio[3].write(JSON.stringify({ id: ++lastId, method, params, sessionId }) + "\0");
  });

  try {
    const { targetId } = await send("Target.createTarget", { url: "about:blank" });
    const { sessionId } = await send("Target.attachToTarget", { targetId, flatten: true });
    const run = async (expression) => {
      const options = { expression, awaitPromise: true, returnByValue: true };
      const { result, exceptionDetails } = await tab.send("Runtime.evaluate", options);
      if (exceptionDetails) throw new Error(result.description);
      return result.value;
    };
    const tab = {
      send: (method, params) => send(method, params, sessionId),
      call: (action, ...values) => run(`{ ${helpers} (${action})(...${JSON.stringify(values)}) }`),
      drawn: () => run("new Promise((resolve) => requestAnimationFrame(() => requestAnimationFrame(resolve)))"),
      async visit(query) {
        await tab.send("Page.navigate", { url: `http://127.0.0.1:${server.address().port}/${query}` });
        while (!(await run(`document.readyState === "complete" && !!document.querySelector(".app")`))) await tab.drawn();
        await tab.drawn();
      },
    };

    await tab.visit(query);
    await use(run, tab);
  } finally {
    browser.kill();
    await closed;
    server.close();
    await rm(profile, { recursive: true, maxRetries: 10 });
  }
}
