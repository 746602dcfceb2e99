#!/usr/bin/env node
// Prints the chart to PDF. It has the first sheet to itself, and the plates follow in rows of
// three, each one whole and on the same sheet as its words.
import assert from "node:assert/strict";
import { atlas, firstConstellations } from "./support/facts.mjs";
import { withPage } from "./support/page.mjs";
import { readSheets } from "./support/pdf.mjs";

// In inches.
const papers = { A4: [8.27, 11.69], Letter: [8.5, 11], A5: [5.83, 8.27] };
const margin = 0.4;

const withoutSpaces = text => text.replace(/\s/g, "");

async function expectPrint(page, title, paperWidth, paperHeight) {
  const captions = await page.run(() => [...document.querySelectorAll(".caption")].map(it => it.textContent));
  const { data } = await page.send("Page.printToPDF", {
    paperWidth, paperHeight, marginTop: margin, marginBottom: margin, marginLeft: margin, marginRight: margin,
  });
  const [first, ...rest] = readSheets(Buffer.from(data, "base64"));
  const expect = (condition, rule) => assert.ok(condition, `${title}: ${rule}`);
  const isWholeSquare = it => it.isWhole && Math.abs(it.right - it.left - (it.top - it.bottom)) < 1;

  const [chart] = first.pictures;
  const room = 72 * (Math.min(paperWidth, paperHeight) - 2 * margin);
  expect(first.pictures.length === 1 && first.words === "", "the chart is alone on its sheet");
  expect(isWholeSquare(chart), "the chart is whole and square");
  expect(chart.right - chart.left > 0.97 * room, "the chart is as large as the paper allows");

  let heading = "Theconstellations";
  for (const { pictures, words } of rest) {
    expect(pictures.length > 0, "no sheet is without a plate");
    expect(pictures.every(isWholeSquare), "each plate is whole and square");
    const own = captions.splice(0, pictures.length);
    assert.equal(words, heading + withoutSpaces(own.join("")), `${title}: a sheet has its own plates' words`);
    heading = "";

    const rows = [...Map.groupBy(pictures, it => it.top).values()].map(row => row.length);
    if (captions.length === 0) expect(rows.pop() <= 3, "the last row has three at most");
    expect(rows.every(length => length === 3), "the plates are in rows of three");
  }

  expect(captions.length === 0, "every constellation has a plate");
}

async function expectEveryPrint(page, title) {
  for (const [paper, [short, long]] of Object.entries(papers)) {
    await expectPrint(page, `${title} on ${paper}`, short, long);
    await expectPrint(page, `${title} on ${paper}, sideways`, long, short);
  }
}

const longNames = atlas.constellations.slice(0, 7).map((it, i) => ({ ...it, name: "W".repeat(39) + i }));

await withPage(async page => {
  for (const count of [0, 1, atlas.constellations.length]) {
    await page.visit("/?view=chart", firstConstellations(count));
    assert.equal(await page.run(() => document.querySelectorAll(".caption").length), count);
    await expectEveryPrint(page, `${count} constellations`);
  }

  await page.visit("/?view=chart", { constellations: longNames });
  await expectEveryPrint(page, "the longest names");

  // The notice about it, with its Undo button, is still on the screen.
  await page.visit("/?view=chart", firstConstellations(4));
  await page.click("Let Cat 2 go");
  await page.frames(3);
  assert.ok(await page.run(() => document.querySelector(".toast") !== null));
  await expectPrint(page, "just after one was let go", ...papers.A4);
});
