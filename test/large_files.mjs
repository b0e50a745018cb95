#!/usr/bin/env node
// Gives the built page files of 100 MB and more, which are too large for a page test.
import assert from "node:assert/strict";
import { button, find, loadFile, until } from "./support/in_page.mjs";
import { withPage } from "./support/page.mjs";
import { firstRow } from "./support/samples.mjs";

const limit = 100_000_000;
const refused = (reason) => [`That file wasn't loaded. ${reason}`, "20,000 trips"];
const tooLarge = refused("It's over 100 MB.");
const tooMany = refused("It has more than 1,000,000 trips.");
const noHeader = refused(`Its first row has to be ${firstRow}.`);

const header = `${firstRow}\n`;
const row = "car,I,M,7:0,9:0,10000\n";

// A file of just `size` bytes, which has `filler` for as long as it fits, and then blank lines.
function filled(size, start, filler) {
  const [room, each] = [size - Buffer.byteLength(start), Buffer.byteLength(filler)];
  return [[start, 1], [filler, Math.floor(room / each)], ["\n", room % each]];
}

// Each case has a file's parts, as a text and how often it's repeated, and what the page then says.
const cases = [
  [[[",", limit + 1]], tooLarge],
  [filled(limit + 1, header, row), tooLarge],
  [filled(limit + 1, header, "€"), tooLarge],
  [filled(limit + 1, "\ufeff" + header + row, "\n"), tooLarge],
  [Array(5).fill(filled(118_000_000, header, row)).flat(), tooLarge],

  ...[",", ";", "x", "€", ",\n", "\n"].map((filler) => [filled(limit, "", filler), noHeader]),
  ...[",", ";", "x", '"",', ",,,,,,\n"].map((filler) => [filled(limit, header, filler), refused("Trip 1: it needs six cells.")]),
  ...["\n", ",,,,,\r\n"].map((filler) => [filled(limit, header, filler), refused("It has no trips.")]),
  [filled(limit, header, row), tooMany],

  // A number stands for a byte, and this one isn't UTF-8.
  [[[0x80, limit + 1]], tooLarge],
  [[[0x80, limit]], refused("It isn't UTF-8 text.")],
  [[[header, 1], [0x80, limit - header.length]], refused("Trip 1: it isn't UTF-8 text.")],
  [[[header, 1], [row.padStart(100), 999_999], [0x80, 1]], refused("Trip 1000000: it isn't UTF-8 text.")],

  // This is at both limits, with the longest route and the highest toll.
  [[[header, 1], [row.padStart(100), 999_999], [row.padStart(100 - header.length), 1]], ["loaded", "1,000,000 trips"]],
];

// This runs in the page.
async function load(parts) {
  const repeat = ([part, times]) => (typeof part === "string" ? part.repeat(times) : new Uint8Array(times).fill(part));
  const said = [(await loadFile(parts.map(repeat))) ?? "loaded", find("#answer-journeys").textContent];
  button("Close")?.click();
  await until(() => !find("dialog"));
  return said;
}

await withPage(async (_, tab) => {
  for (const [parts, expected] of cases) {
    const file = JSON.stringify(parts);
    console.time(file);
    assert.deepEqual(await tab.call(load, parts), expected);
    console.timeEnd(file);

    // Chromium can't read a file that a script made while 500 MB of earlier ones are still in memory.
    await tab.send("HeapProfiler.collectGarbage");
  }
});
