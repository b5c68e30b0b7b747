#!/usr/bin/env node
// Starts the built server on data from the last release whose copies had no former authors
// (saved/0006). Ann's Bench was passed to Cy, whose copy of it is waiting for a check.
import assert from "node:assert/strict";
import { cpSync } from "node:fs";
import { call, forgetSession, whileServing } from "./support/server.mjs";

cpSync(new URL("support/stray_space", import.meta.url), "data", { recursive: true });

async function signIn(name) {
  forgetSession();
  await call("account/sign_in", { email: `${name}@example.com`, password: "a-long-password" });
}

const seen = async (id) => (await call("plans/get", { id })).version;

await whileServing({ DATA: "data" }, async () => {
  await signIn("cy");
  const { own } = await call("workbench/get", {});
  const [original, oldCopy] = ["Bench", "Copy of Bench"].map((title) => own.find((it) => it.title === title).id);
  const newCopy = await call("plans/duplicate", { id: original });
  await call("sign_off/submit", { seen: await seen(newCopy) });

  await signIn("ann");
  await call("sign_off/check", { seen: await seen(newCopy) }, 403);
  await call("sign_off/check", { seen: await seen(oldCopy) });
});
