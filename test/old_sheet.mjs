#!/usr/bin/env node
// A plan that was on hold for a stray space goes on, with its stamps and its history.
import assert from "node:assert/strict";
import { whileServingOldData } from "./support/old_data.mjs";
import { call, signIn } from "./support/server.mjs";

await whileServingOldData("0006", async () => {
  await signIn("iva");
  const [{ id, is_held }] = (await call("workbench/get", {})).to_hand_out;
  const plan = await call("plans/get", { id });
  assert.deepEqual([plan.title, plan.status, plan.hold, is_held], ["Stool", "signed", undefined, false]);
  assert.deepEqual(plan.check, { name: "Bo", at: "2027-01-09T10:23:50.275Z" });
  assert.deepEqual(plan.signature, { name: "Iva", at: "2027-01-09T10:23:50.277Z" });

  const history = (await call("history/of_plan", { id })).map((line) => `${line.name} ${line.what}`);
  assert.deepEqual(history, ["Iva signed", "Bo checked", "Ann submitted"]);
  await call("sign_off/hand_out", { seen: plan.version });
});
