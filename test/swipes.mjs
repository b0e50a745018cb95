#!/usr/bin/env node
// Scrolls a phone from every kind of control in every view, and checks that nothing else changes.
import assert from "node:assert/strict";
import { button } from "./support/in_page.mjs";
import { withPage } from "./support/page.mjs";

const asked = "?stretches=cd&start=20:00&jobs=cd-1-4-night-22:00";

// Each has a query, the buttons to press first, and the part of the page to swipe from.
const scenes = [
  [asked, [], ".app"],
  [`${asked}&show=tolls`, [], ".side, .tickets"],
  [`${asked}&show=closure`, [], ".side, .under"],
  ["?stretches=cd&show=closure", [], ".length, .under"],
  [`${asked}&show=plan`, [], ".side, .under"],
  [asked, ["Watch the day", "Pause"], ".map footer"],
  [asked, ["Watch the day"], ".map footer"],
];

// Each is the finger's offsets from where it landed. A slider gets them all, and the rest the first.
const line = (right, down) => [1, 2, 3, 4, 5].map((i) => [(right * i) / 5, (down * i) / 5]);
const swipes = {
  down: line(0, 150),
  slanting: line(-100, 150),
  "down, after a wobble": [[4, 0], [10, 1], [10, 6], [10, 20], [10, 150]],
  "down, and then sideways": [[0, 30], [0, 60], [60, 60], [120, 60]],
};

// These run in the page.
function findControls(part) {
  const all = [...document.querySelectorAll(`:is(${part}) :is(button, input, label, select, [role], [data-tip])`)];
  const kind = (it) => [it.localName, it.type, it.role, it.getAttribute("class"), it.type === "range" && it.id].join();
  window.controls = [...Map.groupBy(all.filter((it) => it.getBoundingClientRect().height > 4), kind).values()].map(([first]) => first);
  return window.controls.map((it) => ({ name: it.ariaLabel ?? (it.id || it.textContent), isSlider: it.type === "range" }));
}

function reach(i) {
  window.controls[i].scrollIntoView({ block: "center" });
  if (scrollY < 10) scrollTo(0, 10);
  const box = window.controls[i].getBoundingClientRect();
  return { x: box.x + box.width / 2, y: box.y + box.height / 2 };
}

function shown() {
  // A replay that's playing moves on by itself, from 07:00.
  if (document.querySelector("#play").textContent === "Pause") return `Playing, ${document.querySelector("time").textContent < "11:00"}`;
  return JSON.stringify([document.querySelector("main").innerText, [...document.querySelectorAll("input")].map((it) => [it.value, it.checked])]);
}

const faults = [];
await withPage(async (run, tab) => {
  await tab.send("Emulation.setDeviceMetricsOverride", { width: 390, height: 800, deviceScaleFactor: 1, mobile: true });
  await tab.send("Emulation.setTouchEmulationEnabled", { enabled: true });
  const touch = (type, ...touchPoints) => tab.send("Input.dispatchTouchEvent", { type, touchPoints });

  for (const [query, buttons, part] of scenes) {
    async function open() {
      await tab.visit(query);
      for (const text of buttons) {
        await tab.call((name) => button(name).click(), text);
        await tab.drawn();
      }
      return tab.call(findControls, part);
    }

    for (const [i, { name, isSlider }] of (await open()).entries()) {
      for (const [way, offsets] of Object.entries(swipes).slice(0, isSlider ? undefined : 1)) {
        const { x, y } = await tab.call(reach, i);
        await tab.drawn();
        const [before, top] = [await tab.call(shown), await run("scrollY")];
        await touch("touchStart", { x, y });
        for (const [right, down] of offsets) await touch("touchMove", { x: x + right, y: y + down });

        // The finger rests before it lifts, so that the page doesn't glide on.
        await new Promise((resolve) => setTimeout(resolve, 100));
        await touch("touchEnd");
        await tab.drawn();

        if ((await tab.call(shown)) === before) {
          assert.ok((await run("scrollY")) < top, `The page didn't scroll ${way} from ${name}`);
        } else {
          faults.push(`${way} from ${name}: ${[query, ...buttons]}`);
          await open();
        }
      }
    }
  }

  // A finger that lands on the chart to stop the page gliding isn't a tap. The chart is stretched over
  // the page, so that it's under the finger however far that has gone.
  await tab.visit("?stretches=cd&show=closure");
  await run(`document.querySelector(".starts input").style.height = "50000px"; scrollTo(0, 40000)`);
  await tab.drawn();
  const [before, start] = [await tab.call(shown), Date.now() / 1000];
  for (const [i, type] of ["touchStart", "touchMove", "touchMove", "touchMove", "touchEnd"].entries()) {
    const touchPoints = type === "touchEnd" ? [] : [{ x: 200, y: 100 + 150 * i }];
    await tab.send("Input.dispatchTouchEvent", { type, touchPoints, timestamp: start + 0.016 * i });
  }
  await tab.drawn();
  await touch("touchStart", { x: 200, y: 400 });
  await touch("touchEnd");
  await tab.drawn();
  if ((await tab.call(shown)) !== before) faults.push("stopping a glide");
});

assert.deepEqual(faults, []);
