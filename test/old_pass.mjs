#!/usr/bin/env node
// Passes on a plan from a release that kept no former authors (saved/0004). Ann drew it, Bo checked
// it and the admin signed it, so its lines of history were all saved as Ann's.
import assert from "node:assert/strict";
import { cpSync } from "node:fs";
import { call, forgetSession, whileServing } from "./support/server.mjs";

cpSync(new URL("support/grainless_parts", import.meta.url), "data", { recursive: true });

async function signIn(name) {
  forgetSession();
  await call("account/sign_in", { email: `${name}@example.com`, password: "a-long-password" });
}

await whileServing({ DATA: "data" }, async () => {
  await signIn("jo");
  const [{ id }] = await call("register/lines", {});
  const student_id = (await call("people/list", {})).find((person) => person.name === "Bo").id;
  const seen = async () => (await call("plans/get", { id })).version;
  assert.match((await call("passing/pass_on", { seen: await seen(), student_id }, 400)).message, /^Bo checked this plan/);

  await call("sign_off/send_back", { seen: await seen(), note: "Bo takes over." });
  const lines = await call("history/of_plan", { id });
  assert.equal(lines.length, 4);
  await call("passing/pass_on", { seen: await seen(), student_id });

  await signIn("bo");
  assert.deepEqual((await call("history/of_plan", { id })).slice(1), lines);
  await signIn("ann");
  await call("history/of_plan", { id }, 404);
});
