#!/usr/bin/env node
// Starts the built server on data from the last release whose stamps had no names (saved/0003).
// It has one plan, which Ann drew, Bo checked and Jo signed.
import assert from "node:assert/strict";
import { cpSync } from "node:fs";
import { call, whileServing } from "./support/server.mjs";

cpSync(new URL("support/nameless_stamps", import.meta.url), "data", { recursive: true });

async function expectNames(handout) {
  const [{ id, checker, signer }] = await call("register/lines", {});
  const plan = await call("plans/get", { id });
  const history = (await call("history/of_plan", { id })).map((line) => line.name);
  assert.deepEqual([checker, signer], ["Bo", "Jo"]);
  assert.deepEqual([plan.check.name, plan.signature.name, plan.handout?.name], ["Bo", "Jo", handout]);
  assert.deepEqual(history, [...(handout ? [handout] : []), "Jo", "Bo", "Ann"]);
  return plan;
}

await whileServing({ DATA: "data" }, async () => {
  await call("account/sign_in", { email: "jo@example.com", password: "a-long-password" });
  await call("account/rename", { name: { was: "Jo", now: "Bo" } });
  await expectNames();
});

// A later start mustn't take the names afresh.
await whileServing({ DATA: "data" }, async () => {
  const plan = await expectNames();
  await call("sign_off/hand_out", { seen: plan.version });
  await call("account/rename", { name: { was: "Bo", now: "Joseph" } });
  await expectNames("Bo");
});
