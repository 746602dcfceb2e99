#!/usr/bin/env node
// The pen runs dry after 3,000 points, and the fullest drawing can still be corrected, found and
// kept. Undo runs out too, after 200 steps.
import assert from "node:assert/strict";
import { withPage } from "./support/page.mjs";

const dry = "The pen has run dry. Undo a stroke, or find what you have.";

// Points on a spiral, about 5 pixels apart, so that the pen counts each one.
function spiral(from, to) {
  return Array.from({ length: to - from }, (_, i) => {
    const angle = Math.sqrt(2 * (from + i) + 400), radius = 3.6 * angle;
    return { x: 640 + radius * Math.cos(angle), y: 325 + radius * Math.sin(angle) };
  });
}

await withPage(async page => {
  const mouse = (type, { x, y }) =>
    page.send("Input.dispatchMouseEvent", { type, x, y, button: "left", clickCount: 1 });

  // The browser would send one move a frame, so these are sent from inside the page.
  async function move(points) {
    await page.run(points => {
      for (const { x, y } of points) {
        const details = { clientX: x, clientY: y, buttons: 1, bubbles: true, isPrimary: true };
        document.querySelector("#sky").dispatchEvent(
          new PointerEvent("pointermove", { ...details, pointerId: 1, pointerType: "mouse" }),
        );
      }
    }, points);
    await page.frames(1);
  }

  async function draw(points) {
    await mouse("mousePressed", points[0]);
    await move(points.slice(1));
    await mouse("mouseReleased", points.at(-1));
    await page.frames(1);
  }

  const isChalked = ({ x, y }) => page.run((x, y) => {
    const pen = document.querySelector("#sky").getContext("2d");
    return pen.getImageData(x * devicePixelRatio, y * devicePixelRatio, 1, 1).data[1] > 200;
  }, x, y);

  // The pen runs dry in the middle of the second stroke, at exactly the 3,000th point.
  await page.visit("/");
  const points = spiral(0, 3100);
  await draw(points.slice(0, 2000));
  await mouse("mousePressed", points[2000]);
  await move(points.slice(2001, 2999));
  assert.match(await page.advice(), /^14 corners/);
  await move([points[2999]]);
  assert.equal(await page.advice(), dry);
  await move(points.slice(3000));
  await mouse("mouseReleased", points.at(-1));
  await page.frames(1);
  assert.equal(await page.advice(), dry);
  assert.ok(await isChalked(points[2999]), "the last point is drawn");
  assert.ok(!(await isChalked(points[3001])), "nothing is drawn after it");

  // A dry pen leaves no mark, and nothing to undo. So Undo takes back the long stroke.
  const aside = [{ x: 1000, y: 200 }, { x: 1000, y: 300 }];
  await draw(aside);
  assert.ok(!(await isChalked(aside[0])), "a dry pen leaves no mark");
  await page.click("Undo");
  assert.match(await page.advice(), /^14 corners/);
  assert.ok(!(await isChalked(points[2999])), "the long stroke has gone");
  await draw(aside);
  assert.ok(await isChalked(aside[0]), "the pen works again");

  await draw(points.slice(2000));
  assert.equal(await page.advice(), dry);

  // Corners take no ink. The end of the short stroke has one, which is taken away and put back.
  await page.click("Corners");
  await draw([aside[0]]);
  assert.match(await page.advice(), /^13 corners\. Tap a ring/);
  await draw([aside[0]]);
  assert.match(await page.advice(), /^14 corners\. Tap a ring/);
  await page.click("Find it in the stars");
  await page.frames(50);
  assert.match(await page.advice(), /^Found! 14 stars/);
  await page.run(() => document.querySelector("input").focus());
  await page.send("Input.insertText", { text: "Snail" });
  await page.frames(1);
  await page.click("Name it");
  const saved = await page.run(() => localStorage.getItem("atlas"));
  assert.deepEqual(JSON.parse(saved).constellations.map(it => it.name), ["Snail"]);
  assert.ok(saved.length < 70_000, `it's saved in ${saved.length} bytes`);
  assert.match(await page.advice(), /^Draw anything/);

  // The kite is the first of 201 steps, so it can't be undone.
  await page.visit("/");
  await draw([[640, 120], [760, 260], [640, 520], [520, 260], [640, 120]].map(([x, y]) => ({ x, y })));
  for (let i = 0; i < 200; i++) {
    for (const type of ["mousePressed", "mouseReleased"]) await mouse(type, { x: 640, y: 300 });
  }

  assert.match(await page.advice(), /^5 corners/);
  const undo = () => page.run(() => {
    const button = document.querySelector("[aria-label=Undo]"), canUndo = !button.disabled;
    button.click();
    return canUndo;
  });

  let presses = 0;
  while (presses <= 200 && await undo()) presses++;
  assert.equal(presses, 200);
  assert.equal(await page.advice(), "4 corners, and each will need a star.");
});
