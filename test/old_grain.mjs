#!/usr/bin/env node
// Starts the built server on data from the last release whose parts had no grain (saved/0004).
// It has one plan, with a part of 300 × 900, which Ann drew, Bo checked and the admin signed.
import assert from "node:assert/strict";
import { cpSync } from "node:fs";
import { call, forgetSession, whileServing } from "./support/server.mjs";

cpSync(new URL("support/grainless_parts", import.meta.url), "data", { recursive: true });

await whileServing({ DATA: "data" }, async () => {
  await call("account/sign_in", { email: "ann@example.com", password: "a-long-password" });
  const [{ id }] = (await call("workbench/get", {})).own;
  const plan = await call("plans/get", { id });
  const { parts } = plan.layout;
  assert.deepEqual(parts.map((part) => [+part.length, +part.width, part.grain]), [[300, 900, "either_way"]]);
  assert.deepEqual([plan.status, plan.check.name, plan.hold], ["signed", "Bo", undefined]);

  const rows = parts.map(({ length, width, ...rest }) => ({ ...rest, size: [length, width] }));
  const design = { title: plan.title, sheet_id: "full", parts: rows };
  await call("plans/save", { id, blade: "3.2", change: { was: design, now: design } });
  assert.deepEqual(await call("plans/get", { id }), plan);

  forgetSession();
  await call("account/sign_in", { email: "jo@example.com", password: "a-long-password" });
  await call("sign_off/hand_out", { seen: plan.version });
  assert.equal((await call("plans/get", { id })).status, "issued");
});
