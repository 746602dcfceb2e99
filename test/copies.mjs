#!/usr/bin/env node
// Adds from copies through the browser's own chooser, by keyboard, and at the sizes where a file or
// the browser's storage runs out.
import assert from "node:assert/strict";
import { mkdtempSync, rmSync, writeFileSync } from "node:fs";
import { tmpdir } from "node:os";
import { join } from "node:path";
import { setTimeout as sleep } from "node:timers/promises";
import { firstConstellations } from "./support/facts.mjs";
import { withPage } from "./support/page.mjs";

const tenMegabytes = 10 * 1024 * 1024;
const folder = mkdtempSync(join(tmpdir(), "copies-"));

// A line between two stars, drawn with all of the pen's 3,000 points.
function fullest(i) {
  const stroke = Array.from({ length: 3000 }, (_, n) => ({ x: Math.round(n / 3) - 500, y: 100 + 7 * (n % 2) }));
  const figure = { strokes: [stroke], corners: [stroke[0], stroke.at(-1)], lines: [[0, 1]] };
  return { name: `Line ${i}`, figure, stars: [2 * i, 2 * i + 1] };
}

const fullCopy = count => JSON.stringify({ constellations: Array.from({ length: count }, (_, i) => fullest(i)) });

// Runs in the page.
function fillStorage() {
  let filler = "";
  for (let step = 2 ** 23; step >= 1; step /= 2) {
    try {
      localStorage.setItem("filler", filler + "x".repeat(step));
      filler += "x".repeat(step);
    } catch (error) {
      if (error.name !== "QuotaExceededError") throw error;
    }
  }
}

await withPage(async page => {
  const texts = selector => page.run(it => [...document.querySelectorAll(it)].map(found => found.textContent), selector);
  const stored = () => page.run(() => localStorage.getItem("atlas"));
  const focused = () => page.run(() => document.activeElement.textContent.trim());

  async function press(key, windowsVirtualKeyCode, text) {
    await page.send("Input.dispatchKeyEvent", { type: "keyDown", key, windowsVirtualKeyCode, text });
    await page.send("Input.dispatchKeyEvent", { type: "keyUp", key, windowsVirtualKeyCode });
  }

  async function tabTo(label) {
    for (let i = 0; i < 5 && await focused() !== label; i++) await press("Tab", 9);
    assert.equal(await focused(), label);
  }

  async function dismiss() {
    await page.click("Dismiss");
    while ((await texts(".toast")).length > 0) await sleep(20);
  }

  // Gives the notice, and dismisses it.
  async function add(contents) {
    const file = join(folder, "star-chart.json");
    writeFileSync(file, contents);
    await page.run(() => [...document.querySelectorAll("button")].find(it => it.textContent.includes("Add from")).focus());
    const opened = page.next("Page.fileChooserOpened");
    await press("Enter", 13, "\r");
    const { backendNodeId, mode } = await opened;
    assert.equal(mode, "selectSingle");
    await page.send("DOM.setFileInputFiles", { backendNodeId, files: [file] });
    while ((await texts(".toast")).length === 0) await sleep(20);
    await page.frames(3);
    const notices = await texts(".toast");
    assert.equal(await focused(), "Add from a copy");
    await dismiss();
    return notices.join("|").replace(/\s*×/, "");
  }

  await page.send("Browser.setDownloadBehavior", { behavior: "deny" });
  await page.send("Page.setInterceptFileChooserDialog", { enabled: true, cancel: true });
  await page.visit("/?view=chart", firstConstellations(1));
  const before = await stored();
  await tabTo("Save a copy");
  const download = page.next("Page.downloadWillBegin");
  await press("Enter", 13, "\r");
  assert.equal((await download).suggestedFilename, "star-chart.json");

  // This chooser is closed as soon as it opens.
  await tabTo("Add from a copy");
  const closed = page.next("Page.fileChooserOpened");
  await press(" ", 32, " ");
  await closed;
  await page.frames(3);
  assert.deepEqual([await texts(".toast"), await stored()], [[], before]);
  await page.send("Page.setInterceptFileChooserDialog", { enabled: true });

  // The same file can be chosen twice running.
  await page.visit("/?view=chart");
  const two = JSON.stringify(firstConstellations(2));
  assert.match(await add(two.padEnd(tenMegabytes + 1)), /over 10 MB/);
  assert.equal(await add(two.padEnd(tenMegabytes)), "2 constellations were added.");
  assert.match(await add(two), /^0 constellations were added\. 2 were left out/);
  const kept = await stored();
  assert.deepEqual(JSON.parse(kept), firstConstellations(2));

  assert.match(await add(`{"constellations":[${"0,".repeat(5_000_000)}0]}`), /5,000,001 couldn't be read/);

  // This is as many as a file has room for, and each has a star of both the Teapot and the Cat.
  const ends = [{ x: -500, y: 0 }, { x: 500, y: 0 }];
  const thief = { name: "A", figure: { strokes: [], corners: ends, lines: [] }, stars: [341, 2133] };
  const thieves = await add(JSON.stringify({ constellations: Array(90_000).fill(thief) }));
  assert.equal(thieves.match(/^A was left out because Teapot 1 and Cat 2 have/gm).length, 10);
  assert.match(thieves, /^89,990 more were left out/m);

  // A copy that's too much for the browser leaves no trace, and doesn't stop the next save.
  assert.match(await add(fullCopy(185)), /^This browser can't keep/);
  assert.deepEqual([await texts("h3"), await stored()], [["Teapot 1", "Cat 2"], kept]);
  assert.doesNotMatch(await page.run(() => document.body.innerText), /couldn't be saved/);
  assert.match(await add(JSON.stringify(firstConstellations(3))), /^1 constellation was added/);
  assert.deepEqual(JSON.parse(await stored()), firstConstellations(3));

  // In a browser that's full to the last byte, a damaged chart's text stays until there's room.
  const [teapot, cat] = firstConstellations(2).constellations;
  const five = JSON.stringify(firstConstellations(5));
  await page.visit("/?view=chart", { constellations: [teapot, { ...cat, name: "" }] });
  const damaged = await stored();
  await dismiss();
  await page.run(fillStorage);
  assert.equal(await add(five), "This browser can't keep that copy. It may be full. Nothing was added.");
  assert.deepEqual([await texts("h3"), await stored()], [["Teapot 1"], damaged]);
  await page.run(() => localStorage.removeItem("filler"));
  assert.equal(await add(five), "4 constellations were added. 1 was left out, because it's on your chart already.");
  assert.deepEqual(JSON.parse(await stored()), JSON.parse(five));
  assert.equal(await page.run(() => localStorage.getItem("atlas.unread")), damaged);

  await page.visit("/?view=chart");
  assert.equal(await add(fullCopy(90)), "90 constellations were added.");
  assert.deepEqual(JSON.parse(await stored()), JSON.parse(fullCopy(90)));
}).finally(() => rmSync(folder, { recursive: true }));
