#!/usr/bin/env node
// Sends the built server the plan that takes the most work: 26 parts along a diagonal, with no edge
// in common, which need 104 cuts. It has to accept that, and refuse a 27th part.
import assert from "node:assert/strict";
import { call, seen, whileServingAsAdmin } from "./support/server.mjs";

function diagonal(count) {
  const parts = Array.from({ length: count }, (_, id) => ({
    id,
    name: "x".repeat(40),
    size: ["70", "30"],
    x: `${10 + id * 85}`,
    y: `${10 + id * 44}`,
    grain: "long_side",
  }));
  return { title: "Stairs", sheet_id: "full", parts };
}

await whileServingAsAdmin(async () => {
  const id = await call("plans/create", { title: "Stairs", sheet_id: "full" });
  const refusal = await call("plans/save", { id, blade: "3.2", change: { was: diagonal(0), now: diagonal(27) } }, 400);
  assert.match(refusal.message, /up to 26 parts/);
  await call("plans/save", { id, blade: "3.2", change: { was: diagonal(0), now: diagonal(26) } });
  await call("sign_off/submit", { seen: await seen(id) });
  assert.equal((await call("plans/get", { id })).status, "waiting");
});
