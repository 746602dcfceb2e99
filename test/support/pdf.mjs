// Reads the pictures and words on each sheet of a PDF. It knows only what Chromium writes for a
// page with nothing turned.
import { inflateSync } from "node:zlib";

export function readSheets(bytes) {
  const objects = new Map();
  const pattern = /(\d+) 0 obj\n([^]*?)(?: stream\n([^]*?)\nendstream)?\nendobj/g;
  for (const [, id, head, stream] of bytes.toString("latin1").matchAll(pattern)) {
    objects.set(id, { head, stream });
  }

  const linked = (head, key) => objects.get(head.match(`/${key} (\\d+) 0 R`)[1]);
  const unpacked = ({ stream }) => inflateSync(Buffer.from(stream, "latin1")).toString("latin1");
  return [...objects.values()]
    .filter(({ head }) => head.startsWith("<</Type /Page\n"))
    .map(({ head }) => {
      const [width, height] = head.match(/MediaBox \[0 0 (\S+) (\S+)\]/).slice(1).map(Number);
      const lettersOf = font => readLetters(unpacked(linked(linked(head, font).head, "ToUnicode")));
      return readSheet(unpacked(linked(head, "Contents")), width, height, lettersOf);
    });
}

// Which letter each of a font's numbers stands for.
function readLetters(table) {
  const letters = new Map();
  const hex = digits => parseInt(digits, 16);
  for (const [, first, last, text] of table.matchAll(/^<(\w+)> (?:<(\w+)> )?<(\w+)>$/gm)) {
    for (let i = 0; i <= hex(last ?? first) - hex(first); i++) {
      letters.set(hex(first) + i, String.fromCharCode(...text.match(/..../g).map(it => hex(it) + i)));
    }
  }

  return letters;
}

// Lengths are in points, from the bottom left. A picture is whole if no margin or edge cuts it.
// The words have no spaces, since none is written where a line wraps.
function readSheet(commands, width, height, lettersOf) {
  const sheet = { width, height, pictures: [], words: "" };
  const paper = { left: 0, bottom: 0, right: width, top: height };
  const saved = [];
  let state = { across: 1, up: 1, x: 0, y: 0, clips: [paper] }, outline, letters;
  function boxAt(x, y, across, up) {
    const xs = [x, x + across].map(it => state.x + it * state.across);
    const ys = [y, y + up].map(it => state.y + it * state.up);
    return { left: Math.min(...xs), right: Math.max(...xs), bottom: Math.min(...ys), top: Math.max(...ys) };
  }

  for (const line of commands.split("\n")) {
    const parts = line.split(" "), numbers = parts.map(Number);
    switch (parts.at(-1)) {
      case "q": saved.push(state); break;
      case "Q": state = saved.pop(); break;
      case "re": outline = boxAt(...numbers); break;
      case "n": state = { ...state, clips: [...state.clips, outline] }; break;
      case "Tf": letters = lettersOf(parts[0].slice(1)); break;
      case "cm":
        state = {
          ...state,
          across: state.across * numbers[0],
          up: state.up * numbers[3],
          x: state.x + state.across * numbers[4],
          y: state.y + state.up * numbers[5],
        };
        break;
      case "Do": {
        const box = boxAt(0, 0, 1, 1);
        sheet.pictures.push({ ...box, isWhole: state.clips.every(clip => holds(clip, box)) });
        break;
      }
      case "Tj":
        for (const digits of parts.at(-2).match(/\w{4}/g)) {
          sheet.words += letters.get(parseInt(digits, 16)).trim();
        }
    }
  }

  return sheet;
}

// Layout rounds to a pixel, which is three quarters of a point.
function holds(outer, inner) {
  return [
    inner.left - outer.left, outer.right - inner.right, inner.bottom - outer.bottom, outer.top - inner.top,
  ].every(gap => gap > -0.75);
}
