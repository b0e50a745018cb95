#!/usr/bin/env node
// Checks by its pixels that the page can be read in high contrast and on paper, which a page test
// can't see. Something can be read if taking it away changes some pixel by enough contrast.
import assert from "node:assert/strict";
import { withPage } from "./support/page.mjs";

const scheme = (value) => ({ name: "prefers-color-scheme", value });
const forced = { name: "forced-colors", value: "active" };
const still = { name: "prefers-reduced-motion", value: "reduce" };
const modes = {
  "light high contrast": { features: [forced, scheme("light"), still] },
  "dark high contrast": { features: [forced, scheme("dark"), still] },
  print: { media: "print", features: [scheme("light"), still] },
};

// Each has a query, and the states that have to show there, as a class or an attribute.
const [pressed, selected] = ["[aria-pressed=true]", "[aria-selected=true]"];
const scenes = [
  ["?stretches=cd", [pressed, selected]],
  ["?stretches=cd&classes=car&hours=7.8", [pressed, ".left-out"]],
  ["?journey=crowfoot.dunmere", [pressed]],
  ["?stretches=cd&show=tolls", [".picked"]],
  ["?stretches=cd&show=closure", [".closed", ".best"]],
  ["?stretches=cd&show=closure&shift=night&sides=both&start=23:00", [pressed, ".closed", ".best", ".current", ".outside"]],
  ["?show=plan&jobs=cd-1-4-night,ke-1-3-night", [".closed"]],
  ["?show=plan&jobs=cd-1-4-night-22:00", [".pinned"]],
];

// These have to be readable wherever they are. Every piece of text is put in a .words.
const figures = [".words", ".bar", ".entries", ".band", ".stint", ".stretch:has(.figure) .flow", ".job-mark"];

// These run in the page. Print styles can be emulated, but not the leaving out of backgrounds.
function dropBackgrounds() {
  for (const element of document.querySelectorAll("*")) {
    if (getComputedStyle(element).printColorAdjust === "exact") continue;
    Object.assign(element.style, { background: "none", boxShadow: "none", transition: "none" });
  }
}

function wrapWords() {
  for (const element of document.querySelectorAll(".app :not(option, .sr-only, .sr-only *)")) {
    for (const text of [...element.childNodes].filter((it) => it instanceof Text && /\p{L}|\d/u.test(it.data))) {
      const words = document.createElementNS(element.namespaceURI, "tspan");
      words.classList.add("words");
      text.replaceWith(words);
      words.append(text);
    }
  }
}

// Hides each match, or takes its state away, until `undo` is called. Gives where they are.
function takeAway(selector, isState) {
  const elements = [...document.querySelectorAll(selector)].filter((it) => it.checkVisibility({ visibilityProperty: true }));
  const boxes = elements.map((it) => it.getBoundingClientRect().toJSON()).filter((box) => box.width > 1 && box.height > 1);

  // A mark's outline and the label "best" lie above their own boxes.
  const above = { ".entries": 1, ".best": 12 }[selector] ?? 0;
  for (const box of boxes) Object.assign(box, { y: box.y - above, height: box.height + above });

  const set = (isThere) => elements.forEach((it) => {
    if (!isState) it.style.visibility = isThere ? "" : "hidden";
    else if (selector.startsWith(".")) it.classList.toggle(selector.slice(1), isThere);
    else it.setAttribute(selector.match(/[\w-]+/)[0], isThere);
  });

  set(false);
  window.undo = () => set(true);
  return boxes;
}

// Buttons and arrows fade to their new colors even with reduced motion, so a picture that's taken
// at once would show only some of a change, and how much would depend on the machine's speed.
function finishFades() {
  for (const fade of document.getAnimations()) fade.finish();
}

async function countUnreadable(boxes, pictures, contrast) {
  const pens = await Promise.all(pictures.map(async (picture) => {
    const bitmap = await createImageBitmap(new Blob([Uint8Array.from(atob(picture), (it) => it.charCodeAt(0))]));
    const pen = new OffscreenCanvas(bitmap.width, bitmap.height).getContext("2d", { willReadFrequently: true });
    pen.drawImage(bitmap, 0, 0);
    return pen;
  }));

  const linear = (byte) => (byte <= 10 ? byte / 255 / 12.92 : ((byte / 255 + 0.055) / 1.055) ** 2.4);
  const light = (pixels, i) => 0.05 + 0.2126 * linear(pixels[i]) + 0.7152 * linear(pixels[i + 1]) + 0.0722 * linear(pixels[i + 2]);
  return boxes.filter((box) => {
    const [a, b] = pens.map((pen) => pen.getImageData(...[box.x, box.y, box.width, box.height].map(Math.round)).data);
    for (let i = 0; i < a.length; i += 4) {
      if (Math.max(light(a, i) / light(b, i), light(b, i) / light(a, i)) >= contrast) return false;
    }
    return true;
  }).length;
}

const faults = [];
await withPage(async (run, tab) => {
  const picture = async () => {
    await tab.call(finishFades);
    return (await tab.send("Page.captureScreenshot", { optimizeForSpeed: true })).data;
  };
  await tab.send("Emulation.setDeviceMetricsOverride", { width: 1200, height: 1600, deviceScaleFactor: 1, mobile: false });

  for (const [mode, media] of Object.entries(modes)) {
    await tab.send("Emulation.setEmulatedMedia", media);
    for (const [query, states] of scenes) {
      await tab.visit(query);
      if (media.media === "print") await tab.call(dropBackgrounds);

      // A bar that can't be seen still hides the lines behind it.
      await run(`document.querySelectorAll(".scale div").forEach((it) => (it.style.border = "none"))`);
      await tab.call(wrapWords);
      const whole = await picture();
      for (const selector of [...figures, ...states]) {
        const isState = states.includes(selector);
        const boxes = await tab.call(takeAway, selector, isState);
        assert.ok(boxes.length > 0 || !isState, `Nothing is ${selector} at ${query}`);
        const count = boxes.length && (await tab.call(countUnreadable, boxes, [whole, await picture()], isState ? 1.4 : 3));
        await run("undo()");
        if (count > 0) faults.push(`${mode}: ${count} of ${selector} at ${query}`);
      }
    }
  }
});

assert.deepEqual(faults, []);
