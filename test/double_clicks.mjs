#!/usr/bin/env node
// Presses each button that changes the plan, once and then twice or more, and compares all that the
// page shows. A page test can't choose the time between two clicks, or tap twice quickly.
import assert from "node:assert/strict";
import { button, change, loadFile, named } from "./support/in_page.mjs";
import { withPage } from "./support/page.mjs";
import { firstRow } from "./support/samples.mjs";

const twoJobs = "?show=plan&jobs=cd-1-4-night,ke-1-3-night";
const threeFree = "?show=plan&jobs=ih-1-2-night-23:45,hj-1-3-night,km-1-3-night,ab-2-4-night";
const closure = "?stretches=cd&show=closure&shift=night";
const oneTrip = `${firstRow}\ncar,C,D,02:00,02:10,1`;

// Each has a query, the steps that lead to a button, and the button. Some of them are refused.
const cases = [
  [closure, [], "Add to plan"],
  [`${closure}&start=22:00`, [], "Add to plan"],
  ["?show=plan&jobs=cd-1-4-night", [], "Remove job 1"],
  [twoJobs, [], "Remove job 1"],
  [twoJobs, [], "Remove job 2"],
  [twoJobs, [], "Pin job 1"],
  [`${twoJobs}-22:00`, [], "Unpin job 2"],
  [threeFree, [], "Unpin job 1"],
  [twoJobs, [["click", "Change job 1"], ["choose", "Crew 2"]], "Save"],
  [twoJobs, [["click", "Change job 1"], ["choose", "10 hours"]], "Save"],
  [`${closure}&jobs=cd-1-4-night`, [["load", oneTrip], ["click", "Trip data"]], "Use the made-up day"],
];

// This runs in the page. It takes the steps, and gives the middle of the button.
async function reach(steps, name) {
  const frame = () => new Promise(requestAnimationFrame);
  for (const [step, text] of steps) {
    if (step === "click") {
      button(text).click();
    } else if (step === "choose") {
      named("option", text).selected = true;
      change(named("option", text).parentElement);
    } else {
      await loadFile([text]);
    }
    await frame();
  }

  button(name).scrollIntoView({ block: "nearest" });
  await frame();
  const box = button(name).getBoundingClientRect();
  return { x: box.x + box.width / 2, y: box.y + box.height / 2 };
}

const shown = `JSON.stringify([document.body.innerText, document.activeElement.cloneNode().outerHTML, String(getSelection())])`;

// Each event says when it happened, so that a slow machine doesn't stretch the gaps.
async function click(tab, point, timestamp, clickCount) {
  for (const type of ["mousePressed", "mouseReleased"]) {
    await tab.send("Input.dispatchMouseEvent", { type, ...point, button: "left", clickCount, timestamp });
  }
}

// A finger doesn't land on just the same spot again.
async function tap(tab, { x, y }, timestamp, count) {
  await tab.send("Input.dispatchTouchEvent", { type: "touchStart", touchPoints: [{ x: x + 2 * count, y }], timestamp });
  await tab.send("Input.dispatchTouchEvent", { type: "touchEnd", touchPoints: [], timestamp: timestamp + 0.02 });
}

const faults = [];
await Promise.all([[1440, click], [390, tap]].map(([width, press]) => withPage(async (run, tab) => {
  await tab.send("Emulation.setDeviceMetricsOverride", { width, height: 800, deviceScaleFactor: 1, mobile: press === tap });
  await tab.send("Emulation.setTouchEmulationEnabled", { enabled: press === tap });
  await tab.send("Emulation.setEmulatedMedia", { features: [{ name: "prefers-reduced-motion", value: "reduce" }] });

  // Presses a case's button at these milliseconds, and gives what's shown before and after.
  let lastPress = 0;
  async function pressAt(times, [query, steps, name]) {
    await tab.visit(query);
    const point = await tab.call(reach, steps, name);

    // A toast goes when its time is up, whatever is pressed.
    await run(`document.querySelectorAll(".toast").forEach((it) => (it.style.display = "none"))`);

    // Chromium goes on counting taps from one page to the next.
    while (press === tap && Date.now() < lastPress + 500) await tab.drawn();
    const [before, start] = [await run(shown), Date.now()];
    for (const [i, time] of times.entries()) {
      while (Date.now() < start + time) await tab.drawn();
      await press(tab, point, (start + time) / 1000, time < 500 ? i + 1 : 1);
      lastPress = Date.now();
      await tab.drawn();
    }
    return { before, after: await run(shown) };
  }

  for (const target of cases) {
    const once = await pressAt([0], target);
    assert.ok(once.after !== once.before, `One ${press.name} did nothing: ${target}`);
    for (const times of [[0, 120], [0, 300], [0, 120, 240]]) {
      if ((await pressAt(times, target)).after !== once.after) faults.push(`${press.name} at ${times} ms: ${target}`);
    }
  }

  // Chromium doesn't count taps that are this slow, so it's the page that does.
  assert.match((await pressAt([0, 450], cases[0])).after, /Added as job 1/);
  assert.match((await pressAt([0, 120, 1120], cases[0])).after, /Added as job 2/);
})));

assert.deepEqual(faults, []);
