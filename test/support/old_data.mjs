// Data that earlier releases saved. Each folder in old_data/ is named for the file in saved/ that
// has its types. `signIn` works for everyone in them.
//
// 0003: Stamps had no names. There's one plan, which Ann drew, Bo checked and Jo signed.
// 0004: Parts had no grain, and plans no former authors. There's one plan, with a part of 300 × 900,
//       which Ann drew, Bo checked and Jo, the admin, signed.
// 0006: Stray spaces counted, and copies had no former authors. Ann's Stool, which Bo checked and Iva
//       signed, is on "Birch ", and was on hold, since the shop only lists "Birch". Ann's Bench was
//       passed to Cy, whose copy of it is waiting for a check.
import { cpSync, existsSync } from "node:fs";
import { whileServing } from "./server.mjs";

// The server gets a copy. A script's second call starts it again on what the first one left.
export async function whileServingOldData(version, work) {
  const folder = `data-${version}`;
  if (!existsSync(folder)) cpSync(new URL(`old_data/${version}`, import.meta.url), folder, { recursive: true });
  await whileServing({ DATA: folder }, work);
}
