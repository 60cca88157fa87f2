// Drives Chromium over its debugging pipe, for what a scene's tab can't do.
import { spawn, spawnSync } from "node:child_process";
import { once } from "node:events";
import { mkdtempSync, rmSync, writeFileSync } from "node:fs";
import { tmpdir } from "node:os";
import { join } from "node:path";
import { until } from "./server.mjs";

const program = ["chromium", "chromium-browser", "google-chrome"].find(name => !spawnSync(name, ["--version"]).error);

if (!program) {
  writeFileSync(process.env.SKIP_FILE, "it needs Chromium");
  process.exit(0);
}

// Runs `work` with a function that opens a tab, in a browser that has never been used.
export async function withChromium(work) {
  const profile = mkdtempSync(join(tmpdir(), "chromium-"));
  const flags = ["--headless", "--remote-debugging-pipe", "--disable-background-networking", `--user-data-dir=${profile}`];
  if (process.env.STET_NO_BROWSER_SANDBOX) flags.push("--no-sandbox"); // as for Stet's own tests
  const browser = spawn(program, flags, { stdio: ["ignore", "ignore", "ignore", "pipe", "pipe"], timeout: 300_000 });
  const [send, ended] = [connect(browser.stdio[3], browser.stdio[4]), once(browser, "exit")];
  try {
    await work(() => openTab(send));
  } finally {
    send("Browser.close").catch(() => {}); // It may end before it replies.
    await ended;
    rmSync(profile, { recursive: true, maxRetries: 10 });
  }
}

// Each message is JSON, and ends with a zero byte.
function connect(requests, replies) {
  const waiting = new Map();
  let [lastId, unread] = [0, ""];
  replies.setEncoding("utf8").on("data", text => {
    const messages = (unread + text).split("\0");
    unread = messages.pop();
    for (const reply of messages.map(message => JSON.parse(message))) waiting.get(reply.id)?.(reply);
  });

  replies.on("close", () => waiting.forEach(settle => settle({ error: { message: "Chromium has ended" } })));

  return (method, params = {}, sessionId) =>
    new Promise((resolve, reject) => {
      waiting.set(++lastId, ({ result, error }) => (error ? reject(new Error(`${method}: ${error.message}`)) : resolve(result)));
      requests.write(`${JSON.stringify({ id: lastId, method, params, sessionId })}\0`);
    });
}

async function openTab(sendToBrowser) {
  const { targetId } = await sendToBrowser("Target.createTarget", { url: "about:blank" });
  const { sessionId } = await sendToBrowser("Target.attachToTarget", { targetId, flatten: true });
  const send = (method, params) => sendToBrowser(method, params, sessionId);

  // Calls a function in the page. It gives undefined if that throws, or the page is being replaced.
  const run = (code, ...args) =>
    send("Runtime.evaluate", { expression: `(${code})(...${JSON.stringify(args)})`, awaitPromise: true, returnByValue: true })
      .then(reply => (reply.exceptionDetails ? undefined : reply.result.value), () => undefined);

  return {
    send,
    run,
    shows: text => until(() => run(wanted => document.body.innerText.includes(wanted), text)),

    async useCookies(cookies) {
      for (const [name, value] of cookies.split("; ").map(cookie => cookie.split("="))) {
        await send("Network.setCookie", { url: process.env.URL, name, value });
      }
    },

    async visit(address) {
      await run(() => (window.isLeft = true));
      await send("Page.navigate", { url: process.env.URL + address });
      await until(() => run(() => !window.isLeft && document.readyState == "complete"));
    },

    // Replaces what's in a field. It tries again if the page's script takes over meanwhile.
    type: (selector, text) =>
      until(async () => {
        await run(wanted => ["focus", "select"].forEach(step => document.querySelector(wanted)[step]()), selector);
        await send("Input.insertText", { text });
        return (await run(wanted => document.querySelector(wanted).value, selector)) == text;
      }),
  };
}
