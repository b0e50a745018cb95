#!/usr/bin/env node
// Checks by its pixels that the page can be read in high contrast and on paper, which a page test
// can't see. Something can be read if hiding it changes some pixel by a contrast of 3 to 1.
import assert from "node:assert/strict";
import { withPage } from "./support/page.mjs";

const scheme = (value) => ({ name: "prefers-color-scheme", value });
const forced = { name: "forced-colors", value: "active" };
const still = { name: "prefers-reduced-motion", value: "reduce" };
const modes = {
  "light high contrast": { features: [forced, scheme("light"), still] },
  "dark high contrast": { features: [forced, scheme("dark"), still] },
  print: { media: "print", features: [scheme("light"), still] },
};

// Each has a query, and what has to be readable there.
const scenes = [
  ["?stretches=cd", [".hours .bar", ".entries", ".vehicles .bar", ".junction .name"]],
  ["?stretches=cd&show=closure", [".starts .bar", ".closed .figure"]],
  ["?show=plan&jobs=cd-1-4-night,ke-1-3-night", [".junction .name", ".closed .figure", ".job-mark text", ".stint", ".stint b"]],
];

// These run in the page. Print styles can be emulated, but not the leaving out of backgrounds.
function dropBackgrounds() {
  for (const element of document.querySelectorAll("*")) {
    if (getComputedStyle(element).printColorAdjust === "exact") continue;
    Object.assign(element.style, { background: "none", boxShadow: "none", transition: "none" });
  }
}

function setHidden(selector, isHidden) {
  for (const element of document.querySelectorAll(selector)) element.style.visibility = isHidden ? "hidden" : "";
}

async function countUnreadable(selector, pictures) {
  const pens = await Promise.all(pictures.map(async (picture) => {
    const bitmap = await createImageBitmap(new Blob([Uint8Array.from(atob(picture), (it) => it.charCodeAt(0))]));
    const pen = new OffscreenCanvas(bitmap.width, bitmap.height).getContext("2d", { willReadFrequently: true });
    pen.drawImage(bitmap, 0, 0);
    return pen;
  }));

  const linear = (byte) => (byte <= 10 ? byte / 255 / 12.92 : ((byte / 255 + 0.055) / 1.055) ** 2.4);
  const light = (pixels, i) => 0.05 + 0.2126 * linear(pixels[i]) + 0.7152 * linear(pixels[i + 1]) + 0.0722 * linear(pixels[i + 2]);
  const boxes = [...document.querySelectorAll(selector)].map((it) => it.getBoundingClientRect()).filter((box) => box.width > 1 && box.height > 1);
  if (boxes.length === 0) throw new Error(`Nothing matches ${selector}`);

  return boxes.filter((box) => {
    const [a, b] = pens.map((pen) => pen.getImageData(...[box.x, box.y, box.width, box.height].map(Math.round)).data);
    for (let i = 0; i < a.length; i += 4) {
      if (Math.max(light(a, i) / light(b, i), light(b, i) / light(a, i)) >= 3) return false;
    }
    return true;
  }).length;
}

const faults = [];
await withPage(async (run, tab) => {
  const call = (action, ...values) => run(`(${action})(...${JSON.stringify(values)})`);
  const picture = async () => (await tab.send("Page.captureScreenshot", { optimizeForSpeed: true })).data;
  await tab.send("Emulation.setDeviceMetricsOverride", { width: 1200, height: 1100, deviceScaleFactor: 1, mobile: false });

  for (const [mode, media] of Object.entries(modes)) {
    await tab.send("Emulation.setEmulatedMedia", media);
    for (const [query, selectors] of scenes) {
      await tab.visit(query);
      if (media.media === "print") await call(dropBackgrounds);

      // A bar that can't be seen still hides the lines behind it.
      await run(`document.querySelectorAll(".scale div").forEach((it) => (it.style.border = "none"))`);
      const whole = await picture();
      for (const selector of selectors) {
        await call(setHidden, selector, true);
        const without = await picture();
        await call(setHidden, selector, false);
        const count = await call(countUnreadable, selector, [whole, without]);
        if (count > 0) faults.push(`${mode}: ${count} of ${selector} at ${query}`);
      }
    }
  }
});

assert.deepEqual(faults, []);
