#!/usr/bin/env node
// Presses Arrange on the built page, and expects an answer within a second. The search has the most
// to do when the parts all differ, may lie either way, and have plenty of room. The time is the
// page's own on the processor, so that a busy machine doesn't fail the test.
import assert from "node:assert/strict";
import { randomUUID } from "node:crypto";
import { setTimeout as sleep } from "node:timers/promises";
import { inBrowser } from "./support/browser.mjs";
import { call, credentials, whileServingAsAdmin } from "./support/server.mjs";

function heap(count, size, grain = "either_way") {
  return Array.from({ length: count }, (_, id) => {
    const sides = size(id).map((side) => side.toFixed(1));
    return { id, name: "x".repeat(40), size: sides, x: "0", y: "0", grain };
  });
}

const fits = /^The parts reach/;
const cases = [
  [heap(8, (i) => [400 + 41.3 * i, 150 + 17.9 * ((i * 5) % 8)]), "Huge", fits],
  [heap(8, (i) => [600 + 1.6 * 2 ** i, 300 - 0.8 * 2 ** i]), "Huge", fits],
  [heap(26, (i) => [300 + 11.3 * i, 100 + 7.9 * ((i * 7) % 26)]), "Huge", fits],
  [heap(26, (i) => [250 + 11.3 * i, 100 + 7.9 * ((i * 7) % 26)]), "Full sheet", fits],
  [heap(26, () => [400, 200], "long_side"), "Full sheet", /1012\.8 mm from the top and 2416 mm/],
  [heap(26, () => [600, 300], "long_side"), "Full sheet", /can't fit/],
];

await whileServingAsAdmin(async () => {
  await call("shop/add_sheet", { name: "Huge", length: "5000", width: "5000" });
  const { sheets } = await call("shop/setup", {});

  await inBrowser(async (send) => {
    async function until(expression) {
      for (let tries = 0; tries < 400; tries++) {
        const { result } = await send("Runtime.evaluate", { expression, returnByValue: true });
        if (result.value) return result.value;
        await sleep(50);
      }
      assert.fail(`This never came true: ${expression}`);
    }

    const secondsBusy = async () =>
      (await send("Performance.getMetrics")).metrics.find((it) => it.name === "TaskDuration").value;

    const headers = { "content-type": "application/json", "idempotency-key": randomUUID() };
    const signIn = JSON.stringify({ method: "POST", headers, body: JSON.stringify(credentials("admin")) });
    await send("Page.navigate", { url: process.env.URL });
    await send("Runtime.evaluate", { expression: `fetch("/_calls/account/sign_in", ${signIn})`, awaitPromise: true });
    await send("Performance.enable", { timeDomain: "threadTicks" });
    for (const [parts, sheetName, expected] of cases) {
      const start = { title: "Heap", sheet_id: sheets.find((it) => it.name === sheetName).id };
      const id = await call("plans/create", start);
      await call("plans/save", { id, blade: "3.2", change: { was: { ...start, parts: [] }, now: { ...start, parts } } });
      await send("Page.navigate", { url: new URL(`/plans/${id}/edit`, process.env.URL).href });

      const button = `[...document.querySelectorAll("button")].find((it) => it.textContent === "Arrange")`;
      // The server draws the form first. It gets `novalidate` when the page's script takes over.
      await until(`location.pathname.includes("${id}") && ${button}?.form.noValidate`);
      const before = await secondsBusy();
      await send("Runtime.evaluate", { expression: `${button}.click()` });
      assert.match(await until(`document.querySelector(".arrange-report").textContent`), expected);
      const seconds = (await secondsBusy()) - before;
      console.log(`${parts.length} parts on ${sheetName}: ${seconds.toFixed(3)} s`);
      assert.ok(seconds < 1, "Arrange took over a second.");
    }
  });
});
