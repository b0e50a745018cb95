#!/usr/bin/env node
// Times changes to the plan in the built page, since a page test's clock is simulated.
import assert from "node:assert/strict";
import { button, find, loadFile, until } from "./support/in_page.mjs";
import { withPage } from "./support/page.mjs";

const outward = "ab.bc.cd.de.ef.fg.ch.hi.hj.ek.kl.km";
const inward = outward.split(".").map((name) => name[1] + name[0]).join(".");
const all = `${outward}.${inward}`;
const pinned = (stretches, starts) => starts.map((start) => `${stretches}-4-1-any_time-${start}`);

// Each has three free jobs at any time, with the first of them pinned to begin with.
const plans = {
  "three short jobs on the main road": ["cd.dc-1-3-any_time-12:00", "de.ed-2-3-any_time", "ef.fg-1-2-any_time"],
  "eight short jobs on every stretch": [
    `${all}-1-1-any_time-12:00`, `${all}-2-1-any_time`, `${all}-3-1-any_time`,
    ...pinned(all, ["00:00", "01:00", "02:00", "03:00", "04:00"]),
  ],
  "long jobs that disturb most trips": [
    `${outward}-1-10-any_time-08:00`, `${inward}-2-10-any_time`, `${outward}-3-10-any_time`,
    ...pinned(inward, ["00:00", "01:00", "02:00", "03:00", "04:00"]),
  ],
};

// This runs in the page. It gives the milliseconds that freeing job 1 takes, until it's drawn.
async function timeChange(days) {
  await until(() => button("Unpin job 1"));
  if (days > 1) {
    // The made-up day's rows come from its download, which is caught before it's saved.
    let download;
    URL.createObjectURL = (blob) => ((download = blob), "#");
    HTMLAnchorElement.prototype.click = () => {};
    button("Trip data").click();
    (await until(() => button("Download these trips"))).click();
    const text = await (await until(() => download)).text();
    const rows = text.slice(text.indexOf("\n") + 1);
    await loadFile([text, rows.repeat(days - 1)]);
  }

  const start = performance.now();
  button("Unpin job 1").click();
  await until(() => find("#job-1 .badge").textContent === "Free");
  return [performance.now() - start, find("#answer-journeys").textContent];
}

for (const [name, jobs] of Object.entries(plans)) {
  await withPage(async (_, tab) => {
    for (const [days, trips, limit] of [[1, "20,000 trips", 2000], [50, "1,000,000 trips", 10_000]]) {
      const [took, loaded] = await tab.call(timeChange, days);
      console.log(`${name}, ${loaded}: ${Math.round(took)} ms`);
      assert.equal(loaded, trips);
      assert.ok(took < limit);
      await tab.call(() => button("Pin job 1").click());
    }
  }, `?show=plan&jobs=${jobs.join(",")}`);
}
