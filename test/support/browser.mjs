// Opens a tab in Chromium for a script, and drives it by the DevTools protocol.
import { spawn } from "node:child_process";
import { once } from "node:events";
import { writeFileSync } from "node:fs";

// `work` is given a function that sends the tab a command. With no Chromium, the script is skipped.
export async function inBrowser(work) {
  const flags = ["--headless", "--remote-debugging-pipe", "--user-data-dir=profile"];
  if (process.getuid() === 0) flags.push("--no-sandbox"); // Chromium has none for root.
  const browser = spawn("chromium", flags, { stdio: ["ignore", "ignore", "ignore", "pipe", "pipe"], timeout: 60_000 });
  if (!(await once(browser, "spawn").catch(() => null))) return writeFileSync(process.env.SKIP_FILE, "no Chromium");
  const stopped = once(browser, "exit");

  const waiting = new Map();
  let unread = "";
  browser.stdio[4].setEncoding("utf8").on("data", (text) => {
    const messages = (unread + text).split("\0");
    unread = messages.pop();
    for (const reply of messages.map((it) => JSON.parse(it))) waiting.get(reply.id)?.(reply);
  });

  async function send(method, params, sessionId) {
    const id = waiting.size + 1;
    browser.stdio[3].write(`${JSON.stringify({ id, method, params, sessionId })}\0`);
    const reply = await Promise.race([new Promise((done) => waiting.set(id, done)), stopped]);
    if (!reply.result) throw new Error(`${method}: ${JSON.stringify(reply)}`);
    return reply.result;
  }

  try {
    const { targetId } = await send("Target.createTarget", { url: "about:blank" });
    const { sessionId } = await send("Target.attachToTarget", { targetId, flatten: true });
    await work((method, params) => send(method, params, sessionId));
  } finally {
    browser.kill();
    await stopped;
  }
}
