#!/usr/bin/env node
// A plan from before plans were passed on can be, though its history was all saved as Ann's.
import assert from "node:assert/strict";
import { whileServingOldData } from "./support/old_data.mjs";
import { call, seen, signIn } from "./support/server.mjs";

await whileServingOldData("0004", async () => {
  await signIn("jo");
  const [{ id }] = await call("register/lines", {});
  const student_id = (await call("people/list", {})).find((person) => person.name === "Bo").id;
  assert.match((await call("passing/pass_on", { seen: await seen(id), student_id }, 400)).message, /^Bo checked this plan/);

  await call("sign_off/send_back", { seen: await seen(id), note: "Bo takes over." });
  const lines = await call("history/of_plan", { id });
  assert.equal(lines.length, 4);
  await call("passing/pass_on", { seen: await seen(id), student_id });

  await signIn("bo");
  assert.deepEqual((await call("history/of_plan", { id })).slice(1), lines);
  await signIn("ann");
  await call("history/of_plan", { id }, 404);
});
