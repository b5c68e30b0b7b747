#!/usr/bin/env node
// Starts the built server on data from the last release in which stray spaces counted (saved/0006).
// Ann's Stool is signed on "Birch ", and was on hold, since the shop only lists "Birch".
import assert from "node:assert/strict";
import { cpSync } from "node:fs";
import { call, whileServing } from "./support/server.mjs";

cpSync(new URL("support/stray_space", import.meta.url), "data", { recursive: true });

await whileServing({ DATA: "data" }, async () => {
  await call("account/sign_in", { email: "iva@example.com", password: "a-long-password" });
  const [{ id, is_held }] = (await call("workbench/get", {})).to_hand_out;
  const plan = await call("plans/get", { id });
  assert.deepEqual([plan.title, plan.status, plan.hold, is_held], ["Stool", "signed", undefined, false]);
  assert.deepEqual(plan.check, { name: "Bo", at: "2027-01-09T10:23:50.275Z" });
  assert.deepEqual(plan.signature, { name: "Iva", at: "2027-01-09T10:23:50.277Z" });

  const history = (await call("history/of_plan", { id })).map((line) => `${line.name} ${line.what}`);
  assert.deepEqual(history, ["Iva signed", "Bo checked", "Ann submitted"]);
  await call("sign_off/hand_out", { seen: plan.version });
});
