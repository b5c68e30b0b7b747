#!/usr/bin/env node
// Sends the built server the plan that takes the most work: 26 parts along a diagonal, with no edge
// in common, which need 104 cuts. It has to accept that, and refuse a 27th part.
import assert from "node:assert/strict";
import { spawn } from "node:child_process";
import { randomUUID } from "node:crypto";
import { setTimeout as sleep } from "node:timers/promises";

const { PROGRAM, URL: site } = process.env;
const admin = { email: "admin@example.com", password: randomUUID() };
let cookie = "";

async function call(name, body, expectedStatus = 200) {
  const reply = await fetch(new URL(`/_calls/${name}`, site), {
    method: "POST",
    headers: { "content-type": "application/json", "idempotency-key": randomUUID(), cookie },
    body: JSON.stringify(body),
    signal: AbortSignal.timeout(20_000),
  });
  const text = await reply.text();
  assert.equal(reply.status, expectedStatus, `${name}: ${text}`);
  cookie ||= reply.headers.getSetCookie().map((line) => line.split(";")[0]).join("; ");
  return JSON.parse(text);
}

async function waitUntilServing() {
  for (let tries = 0; tries < 300; tries++) {
    const reply = await fetch(new URL("/healthz", site)).catch(() => null);
    if (reply?.ok) return;
    await sleep(100);
  }
  assert.fail("The server didn't start.");
}

function diagonal(count) {
  const parts = Array.from({ length: count }, (_, id) => ({
    id,
    name: "x".repeat(40),
    length: "70",
    width: "30",
    x: `${10 + id * 85}`,
    y: `${10 + id * 44}`,
  }));
  return { title: "Stairs", sheet_id: "full", parts };
}

const server = spawn(PROGRAM, {
  env: { ...process.env, ADMIN_EMAIL: admin.email, ADMIN_PASSWORD: admin.password },
  stdio: "inherit",
  timeout: 60_000,
});

try {
  await waitUntilServing();
  await call("account/sign_in", admin);
  const id = await call("plans/create", { title: "Stairs", sheet_id: "full" });
  const refusal = await call("plans/save", { id, blade: "3.2", change: { was: diagonal(0), now: diagonal(27) } }, 400);
  assert.match(refusal.message, /up to 26 parts/);
  await call("plans/save", { id, blade: "3.2", change: { was: diagonal(0), now: diagonal(26) } });
  await call("sign_off/submit", { seen: (await call("plans/get", { id })).version });
  assert.equal((await call("plans/get", { id })).status, "waiting");
} finally {
  server.kill();
}
