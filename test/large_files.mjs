#!/usr/bin/env node
// Gives the built page files of 100 MB and more, which are too large for a page test.
import assert from "node:assert/strict";
import { withPage } from "./support/page.mjs";

const limit = 100_000_000;
const refused = (reason) => [`That file wasn't loaded. ${reason}`, "20,000 trips"];

// Each case has a file's parts, as a text and how often it's repeated, and what the page then says.
const cases = [
  [[[",", limit + 1]], refused("It's over 100 MB.")],
];

// This runs in the page.
async function load(parts) {
  const find = (selector) => document.querySelector(selector);
  const button = (text) => [...document.querySelectorAll("button")].find((it) => it.textContent === text);
  const until = async (found) => {
    while (!found()) {
      if (document.body?.textContent.includes("Something went wrong")) throw new Error("The page panicked");
      await new Promise((resolve) => setTimeout(resolve, 50));
    }
    return found();
  };

  (await until(() => button("Trip data"))).click();
  const input = await until(() => find("dialog input[type=file]"));
  const chosen = new DataTransfer();
  chosen.items.add(new File(parts.map(([text, times]) => text.repeat(times)), "trips.csv"));
  input.files = chosen.files;
  input.dispatchEvent(new Event("change", { bubbles: true }));

  await until(() => find("dialog .alert") || !find("dialog"));
  const said = [find("dialog .alert")?.textContent ?? "loaded", find("#answer-journeys").textContent];
  button("Close")?.click();
  await until(() => !find("dialog"));
  return said;
}

await withPage(async (run) => {
  for (const [parts, expected] of cases) {
    const file = JSON.stringify(parts);
    console.time(file);
    assert.deepEqual(await run(`(${load})(${file})`), expected);
    console.timeEnd(file);
  }
});
