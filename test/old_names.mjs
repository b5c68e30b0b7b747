#!/usr/bin/env node
// Stamps from before stamps had names keep the ones that they showed at the upgrade.
import assert from "node:assert/strict";
import { whileServingOldData } from "./support/old_data.mjs";
import { call, signIn } from "./support/server.mjs";

async function expectNames(handout) {
  const [{ id, checker, signer }] = await call("register/lines", {});
  const plan = await call("plans/get", { id });
  const history = (await call("history/of_plan", { id })).map((line) => line.name);
  assert.deepEqual([checker, signer], ["Bo", "Jo"]);
  assert.deepEqual([plan.check.name, plan.signature.name, plan.handout?.name], ["Bo", "Jo", handout]);
  assert.deepEqual(history, [...(handout ? [handout] : []), "Jo", "Bo", "Ann"]);
  return plan;
}

await whileServingOldData("0003", async () => {
  await signIn("jo");
  await call("account/rename", { name: { was: "Jo", now: "Bo" } });
  await expectNames();
});

// A later start mustn't take the names afresh.
await whileServingOldData("0003", async () => {
  const plan = await expectNames();
  await call("sign_off/hand_out", { seen: plan.version });
  await call("account/rename", { name: { was: "Bo", now: "Joseph" } });
  await expectNames("Bo");
});
