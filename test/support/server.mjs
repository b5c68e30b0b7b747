// Starts the built server for a script, and calls it as one person at a time.
import assert from "node:assert/strict";
import { spawn } from "node:child_process";
import { randomUUID } from "node:crypto";
import { once } from "node:events";
import { setTimeout as sleep } from "node:timers/promises";

const { PROGRAM, URL: site } = process.env;
let cookie = "";

export async function call(name, body, expectedStatus = 200) {
  const reply = await fetch(new URL(`/_calls/${name}`, site), {
    method: "POST",
    headers: { "content-type": "application/json", "idempotency-key": randomUUID(), cookie },
    body: JSON.stringify(body),
    signal: AbortSignal.timeout(20_000),
  });
  const text = await reply.text();
  assert.equal(reply.status, expectedStatus, `${name}: ${text}`);
  cookie ||= reply.headers.getSetCookie().map((line) => line.split(";")[0]).join("; ");
  return JSON.parse(text);
}

export const credentials = (name) => ({ email: `${name}@example.com`, password: "a-long-password" });

export async function signIn(name) {
  cookie = "";
  await call("account/sign_in", credentials(name));
}

// A plan's version as it is now, which a decision has to name.
export const seen = async (id) => (await call("plans/get", { id })).version;

async function waitUntilServing() {
  for (let tries = 0; tries < 300; tries++) {
    const reply = await fetch(new URL("/healthz", site)).catch(() => null);
    if (reply?.ok) return;
    await sleep(100);
  }
  assert.fail("The server didn't start.");
}

export async function whileServing(settings, work) {
  const server = spawn(PROGRAM, { env: { ...process.env, ...settings }, stdio: "inherit", timeout: 60_000 });
  const stopped = once(server, "exit");
  try {
    await waitUntilServing();
    await work();
  } finally {
    server.kill();
    await stopped;
  }
}

// Starts it with no data, and signs in as its admin.
export async function whileServingAsAdmin(work) {
  const { email, password } = credentials("admin");
  await whileServing({ ADMIN_EMAIL: email, ADMIN_PASSWORD: password }, async () => {
    await signIn("admin");
    await work();
  });
}
