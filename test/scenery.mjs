#!/usr/bin/env node
// With Draw, a tap leaves a mark exactly where the night can be seen. That's judged from pictures of
// the window, so it holds for whatever is put in front of the sky, at any size.
import assert from "node:assert/strict";
import { withPage } from "./support/page.mjs";

// Runs in the page. The night shows wherever a change of its color does. A spot that's at the edge
// of something, or on a control, is left out.
async function spotsIn(pictures, step) {
  const [dark, light] = await Promise.all(pictures.map(async picture => {
    const image = await createImageBitmap(new Blob([Uint8Array.from(atob(picture), it => it.charCodeAt(0))]));
    const pen = new OffscreenCanvas(image.width, image.height).getContext("2d");
    pen.drawImage(image, 0, 0);
    return pen.getImageData(0, 0, image.width, image.height).data;
  }));

  const showsNight = (x, y) => light[4 * (y * innerWidth + x)] - dark[4 * (y * innerWidth + x)] > 60;
  const spots = [];
  for (let y = innerHeight - 10; y > 2; y -= step) {
    for (let x = 3 + y % step; x < innerWidth - 2; x += step) {
      const around = [-2, 0, 2].flatMap(dx => [-2, 0, 2].map(dy => showsNight(x + dx, y + dy)));
      const isControl = document.elementFromPoint(x, y).closest(".dock, a") !== null;
      if (!isControl && new Set(around).size === 1) spots.push({ x, y, isNight: around[0] });
    }
  }

  return spots;
}

await withPage(async page => {
  async function pictureWithNight(color) {
    await page.run(color => {
      document.querySelector(".night").style.background = color;
      for (const it of document.querySelectorAll("#sky, h1")) it.style.opacity = 0;
    }, color);
    return (await page.send("Page.captureScreenshot")).data;
  }

  async function leavesMark({ x, y }) {
    for (const type of ["mousePressed", "mouseReleased"]) {
      await page.send("Input.dispatchMouseEvent", { type, x, y, button: "left", clickCount: 1 });
    }

    return page.run(() => {
      const undo = document.querySelector("[aria-label=Undo]"), canUndo = !undo.disabled;
      undo.click();
      return canUndo;
    });
  }

  for (const [width, height, step] of [[1280, 800, 53], [1920, 1080, 131], [667, 375, 61], [375, 667, 41]]) {
    await page.send("Emulation.setDeviceMetricsOverride", { width, height, deviceScaleFactor: 1, mobile: false });
    await page.visit("/");
    const spots = await page.run(spotsIn, [await pictureWithNight("black"), await pictureWithNight("white")], step);
    assert.equal(new Set(spots.map(it => it.isNight)).size, 2, "there's both night and scenery");
    const wrong = [];
    for (const spot of spots) if (await leavesMark(spot) !== spot.isNight) wrong.push(spot);
    assert.equal(wrong.length, 0, `at ${width} by ${height}, ${wrong.length} of ${spots.length} taps were wrong, such as ${JSON.stringify(wrong[0])}`);
  }
});
