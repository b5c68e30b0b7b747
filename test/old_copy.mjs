#!/usr/bin/env node
// A copy from before copies had former authors stays as it was, and a new copy gets them.
import { whileServingOldData } from "./support/old_data.mjs";
import { call, seen, signIn } from "./support/server.mjs";

await whileServingOldData("0006", async () => {
  await signIn("cy");
  const { own } = await call("workbench/get", {});
  const [original, oldCopy] = ["Bench", "Copy of Bench"].map((title) => own.find((it) => it.title === title).id);
  const newCopy = await call("plans/duplicate", { id: original });
  await call("sign_off/submit", { seen: await seen(newCopy) });

  await signIn("ann");
  await call("sign_off/check", { seen: await seen(newCopy) }, 403);
  await call("sign_off/check", { seen: await seen(oldCopy) });
});
