#!/usr/bin/env node
// A part from before parts had a grain is "Either way", and its plan keeps its signature.
import assert from "node:assert/strict";
import { whileServingOldData } from "./support/old_data.mjs";
import { call, signIn } from "./support/server.mjs";

await whileServingOldData("0004", async () => {
  await signIn("ann");
  const [{ id }] = (await call("workbench/get", {})).own;
  const plan = await call("plans/get", { id });
  const { parts } = plan.layout;
  assert.deepEqual(parts.map((part) => [+part.length, +part.width, part.grain]), [[300, 900, "either_way"]]);
  assert.deepEqual([plan.status, plan.check.name, plan.hold], ["signed", "Bo", undefined]);

  const rows = parts.map(({ length, width, ...rest }) => ({ ...rest, size: [length, width] }));
  const design = { title: plan.title, sheet_id: "full", parts: rows };
  await call("plans/save", { id, blade: "3.2", change: { was: design, now: design } });
  assert.deepEqual(await call("plans/get", { id }), plan);

  await signIn("jo");
  await call("sign_off/hand_out", { seen: plan.version });
  assert.equal((await call("plans/get", { id })).status, "issued");
});
