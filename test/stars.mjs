#!/usr/bin/env node
// Stars are never added or moved. This reads every pixel of the night, the chart and the plates:
// each spot has to be one of the sky's stars, and each star that's in view has to be a spot.
import assert from "node:assert/strict";
import { firstConstellations, places, stars } from "./support/facts.mjs";
import { withPage } from "./support/page.mjs";

// Runs in the page. It leaves out lines and words, since a scrap of hatching or the dot of an i
// can't be told from a star. A stroke that's only dots, or text that's only symbols, still shows.
// So does one that's only small hollow circles, unless `window.hidesCircles` is set.
function hideLinesAndWords() {
  const pen = CanvasRenderingContext2D.prototype;
  let start, longest = 0, smallestCircle = Infinity;
  function intercept(name, shouldDraw) {
    const real = pen[name];
    pen[name] = function (...args) {
      if (shouldDraw(...args) !== false) real.apply(this, args);
    };
  }

  function note(length, { isCircle } = {}) {
    longest = Math.max(longest, length);
    smallestCircle = Math.min(smallestCircle, isCircle ? length : 0);
  }

  intercept("beginPath", () => { [longest, smallestCircle] = [0, Infinity]; });
  intercept("moveTo", (x, y) => { start = { x, y }; });
  intercept("lineTo", (x, y) => note(Math.hypot(x - start.x, y - start.y)));
  intercept("arc", (x, y, radius) => note(2 * radius, { isCircle: true }));
  intercept("rect", (x, y, width) => note(width));
  intercept("stroke", () => longest < 12 && !(window.hidesCircles && smallestCircle > 6));
  for (const name of ["fillText", "strokeText"]) intercept(name, text => !/[\p{L}\d]/u.test(text));
}

// Runs in the page. The grounds are dark blue and cream, so a pixel's red is enough to go by.
async function readRed(selector) {
  const canvas = document.querySelector(selector);
  const { data, width, height } = canvas.getContext("2d").getImageData(0, 0, canvas.width, canvas.height);
  const red = new Uint8Array(width * height).map((_, i) => data[4 * i]);
  const reader = new FileReader();
  await new Promise(resolve => { reader.onload = resolve; reader.readAsDataURL(new Blob([red])); });
  return { width, height, base64: reader.result.split(",")[1] };
}

// A view puts `center`, a point of the sky, at `middle` on the canvas.
function place({ x, y }, { center, middle, scale, turn }) {
  const [cos, sin] = [scale * Math.cos(turn), scale * Math.sin(turn)];
  return {
    x: middle.x + cos * (x - center.x) - sin * (y - center.y),
    y: middle.y + sin * (x - center.x) + cos * (y - center.y),
  };
}

// A star is far lighter than the night, or darker than paper. A speck that's fainter than any star
// is a spot too, if it stands out on all four sides. But beyond the rim, a gap in the pines does.
function findSpots(red, width, { sharpness, isStarlike, lightness }, view) {
  // Gradients are dithered, so this goes by a block of nine pixels.
  const row = i => red[i - 1] + red[i] + red[i + 1];
  const shade = i => lightness * (row(i - width) + row(i) + row(i + width)) / 9;
  const sides = [1, -1, width, -width].map(step => 3 * sharpness * step);
  const hasBlock = i => 0 < i % width && i % width < width - 1;
  const isSpeck = i => hasBlock(i) && sides.every(side => shade(i) > shade(i + side) + 15);

  const zenith = place({ x: 0, y: 0 }, view);
  const isInSky = i =>
    Math.hypot((i % width) / sharpness - zenith.x, i / width / sharpness - zenith.y) < 1000 * view.scale;
  return red.map((value, i) => isStarlike(value) || (isSpeck(i) && isInSky(i)));
}

// `extent` says how far from its middle a star may show.
async function expectStars(page, title, canvas, view, extras = []) {
  const { selector, sharpness, isStarlike, extent } = canvas;
  const { width, height, base64 } = await page.run(readRed, selector);
  const red = Buffer.from(base64, "base64");
  const strays = findSpots(red, width, canvas, view);
  const expected = stars.map((star, number) => ({ ...star, number, ...place(star, view) }));
  const missing = [];
  let count = 0;
  for (const star of [...expected, ...extras]) {
    const [x, y, reach] = [star.x, star.y, extent(star)].map(length => length * sharpness);
    const [left, right] = [Math.max(0, Math.floor(x - reach)), Math.min(width, x + reach)];
    for (let row = Math.max(0, Math.floor(y - reach)); row < Math.min(height, y + reach); row++) {
      for (let column = left; column < right; column++) {
        if (Math.hypot(column + 0.5 - x, row + 0.5 - y) <= reach) strays[row * width + column] = 0;
      }
    }

    if (x < 1 || y < 1 || x > width - 1 || y > height - 1) continue;
    count++;
    if (!isStarlike(red[Math.floor(y) * width + Math.floor(x)])) missing.push(star.number);
  }

  const stray = strays.indexOf(1);
  const at = [stray % width, stray / width].map(length => Math.round(length / sharpness));
  assert.equal(stray, -1, `${title}: there's a spot at ${at}, where the sky has no star`);
  assert.deepEqual(missing, [], `${title}: these stars aren't where the sky has them`);
  assert.ok(count >= 20, `${title}: only ${count} stars are in view`);
}

const starsOf = saved => new Set(saved.constellations.flatMap(it => it.stars));

const loneStarsOf = saved => new Set(saved.constellations.flatMap(
  ({ stars, figure }) => stars.filter((_, corner) => !figure.lines.flat().includes(corner)),
));

// A star's disc grows with its brightness, and slowly as the sky is magnified.
const disc = (star, scale) => (0.55 + 0.3 * Math.sqrt(star.brightness)) * scale ** 0.4;

// The pane is 650 pixels across. Bright stars glow, and so do a constellation's.
function expectNight(page, title, camera, named) {
  const scale = 650 / camera.span;
  const extent = star => {
    if (named.has(star.number)) return 1 + 3.5 * (disc(star, scale) + 1.8);
    return 1 + (star.brightness >= 14 ? 3 : 1.1) * disc(star, scale);
  };
  const night = { selector: "#sky", sharpness: 2, lightness: 1, isStarlike: red => red > 90, extent };
  return expectStars(page, title, night, { middle: { x: 640, y: 325 }, ...camera, scale });
}

// Bright stars have points, and a constellation's are bolder. Those in `circled` have a circle that
// may be too small to be hidden with the lines.
function onPaper(selector, scale, named, circled) {
  const extent = star => 0.5 + Math.max(
    (star.brightness >= 14 ? 2.2 : 0.85) * disc(star, scale),
    named.has(star.number) ? disc(star, scale) + 1.8 : 0,
    circled.has(star.number) ? disc(star, scale) + 7.3 * Math.sqrt(scale) : 0,
  );
  return { selector, sharpness: 3, lightness: -1, isStarlike: red => red < 140, extent };
}

// Seen close up, a figure is upright and fills 74% of the pane.
const closeUp = ({ x, y, scale, turn }) => ({ center: { x, y }, span: 1000 * scale / 0.74, turn: -turn });

const home = { center: { x: 120, y: -20 }, span: 640, turn: -1.1 };
const wholeSky = { center: { x: 0, y: 0 }, span: 2050, turn: home.turn };

// The key in the chart's corner shows one star of each magnitude.
const key = [80, 42, 20, 9, 4, 1].map((brightness, i) => ({ x: 31 + 20 * i, y: 753, brightness }));

const chartView = { center: { x: 0, y: 0 }, middle: { x: 400, y: 400 }, scale: 0.35, turn: 0 };

function plateView(i) {
  const camera = closeUp(places[i]);
  return { ...camera, scale: 1.1 * 260 / camera.span, middle: { x: 130, y: 130 } };
}

const plateCanvas = i => `li:nth-child(${i + 1}) canvas`;

async function expectPaper(page, saved, circledIn) {
  for (const shown of [firstConstellations(0), saved]) {
    await page.visit("/?view=chart", shown);
    const chart = onPaper("#chart", chartView.scale, starsOf(shown), circledIn(shown));
    await expectStars(page, "the chart", chart, chartView, key);
  }

  for (const [i, own] of saved.constellations.entries()) {
    const [view, shown] = [plateView(i), { constellations: [own] }];
    await expectStars(page, own.name, onPaper(plateCanvas(i), view.scale, starsOf(shown), circledIn(shown)), view);
  }
}

// Runs in the page. It's as small and as pale as the chart's faintest star.
function paintFalseStar(selector, { x, y }) {
  const pen = document.querySelector(selector).getContext("2d");
  pen.beginPath();
  pen.arc(x, y, 0.48, 0, 2 * Math.PI);
  pen.fillStyle = "rgb(24 30 52 / 0.7)";
  pen.fill();
}

// This checks the check, with a false star that's between a lone star and its circle.
async function expectFalseStarsCaught(page, saved) {
  const i = saved.constellations.findIndex(own => loneStarsOf({ constellations: [own] }).size > 0);
  const shown = { constellations: [saved.constellations[i]] };
  const [lone] = loneStarsOf(shown);
  await page.visit("/?view=chart", shown);
  for (const [selector, view, extras] of [["#chart", chartView, key], [plateCanvas(0), plateView(i), []]]) {
    const check = () => expectStars(page, selector, onPaper(selector, view.scale, starsOf(shown), new Set()), view, extras);
    await check();
    const { x, y } = place(stars[lone], view);
    await page.run(paintFalseStar, selector, { x: x + disc(stars[lone], view.scale) + 2.7, y });
    await assert.rejects(check, /where the sky has no star/, `${selector}: a false star went unseen`);
  }
}

await withPage(async page => {
  await page.runOnLoad(hideLinesAndWords);

  await page.visit("/");
  await page.frames(20);
  await expectNight(page, "the first view", home, new Set());

  // Even with Draw, the right button drags the sky. A page test can't hold that button down.
  for (const [type, x, y] of [["mousePressed", 600, 300], ["mouseMoved", 650, 330], ["mouseReleased", 650, 330]]) {
    await page.send("Input.dispatchMouseEvent", { type, x, y, button: "right", buttons: type === "mouseReleased" ? 0 : 2 });
  }

  await page.frames(1);
  await expectNight(page, "after a drag", { ...home, middle: { x: 690, y: 355 } }, new Set());
  assert.match(await page.advice(), /^Draw anything/);
  assert.ok(await page.run(() => document.querySelector("[aria-label=Undo]").disabled));

  await page.visit("/");
  await page.click("Teapot");
  await page.frames(15);
  await expectNight(page, "under a drawing", home, new Set());
  await page.click("Find it in the stars");
  await page.frames(20);
  assert.match(await page.advice(), /^Trying/);
  await expectNight(page, "during a search", wholeSky, new Set());
  await page.frames(60);
  assert.match(await page.advice(), /^Found!/);
  await expectNight(page, "a find", closeUp(places[0]), starsOf(firstConstellations(1)));

  const saved = firstConstellations(places.length);
  const last = closeUp(places.at(-1));
  await page.visit("/", saved);
  await expectNight(page, "among constellations", { ...last, span: 2 * last.span }, starsOf(saved));

  // The circles round lone stars mustn't cover a star or stray from their own, so the paper is read
  // with them. It's read again without, to see what's inside them.
  await expectPaper(page, saved, loneStarsOf);
  await page.runOnLoad(() => { window.hidesCircles = true; });
  await expectPaper(page, saved, () => new Set());
  await expectFalseStarsCaught(page, saved);
});
