// Reads back what a PDF draws. It knows only as much of the format as Chromium writes.
import { inflateSync } from "node:zlib";

function readObjects(pdf) {
  const [file, objects] = [pdf.toString("latin1"), new Map()];
  const start = /(\d+) 0 obj\n([^]*?)(\nendobj| stream\n)/g;
  for (let found; (found = start.exec(file)); ) {
    const [, id, head, ending] = found;
    const size = ending === " stream\n" ? Number(head.match(/\/Length (\d+)/)[1]) : 0;
    const bytes = pdf.subarray(start.lastIndex, (start.lastIndex += size));
    objects.set(id, { head, stream: (head.includes("/FlateDecode") ? inflateSync(bytes) : bytes).toString("latin1") });
  }
  return objects;
}

const hex = (digits) => parseInt(digits, 16);

// Gives each glyph's text, and its width in ems.
function readFont(objects, id) {
  const part = (key) => objects.get(objects.get(id).head.match(`/${key} \\[?(\\d+)`)[1]);
  const [texts, widths] = [new Map(), new Map()];
  for (const [, first, last, text] of part("ToUnicode").stream.matchAll(/^<(\w+)> (?:<(\w+)> )?<(\w+)>$/gm)) {
    for (let glyph = hex(first); glyph <= hex(last ?? first); glyph++) {
      texts.set(glyph, String.fromCharCode(...text.match(/..../g).map((unit) => hex(unit) + glyph - hex(first))));
    }
  }

  const [, listed, usual] = part("DescendantFonts").head.match(/\/W \[([^]*)\]\s\/DW (\d+)/);
  for (const [, first, each, last, all] of listed.matchAll(/(\d+) (?:\[(.*?)\]|(\d+) ([\d.]+))/g)) {
    const run = each?.split(" ") ?? Array(last - first + 1).fill(all);
    run.forEach((width, i) => widths.set(Number(first) + i, width));
  }
  return (glyph) => ({ text: texts.get(glyph), width: (widths.get(glyph) ?? usual) / 1000 });
}

const place = ([a, b, c, d, e, f], x, y) => [a * x + c * y + e, b * x + d * y + f];
const times = ([a, b, c, d, e, f], m) =>
  [a * m[0] + b * m[2], a * m[1] + b * m[3], c * m[0] + d * m[2], c * m[1] + d * m[3], ...place(m, e, f)];
const corners = (m, x, y, width, height) =>
  [place(m, x, y), place(m, x + width, y), place(m, x, y + height), place(m, x + width, y + height)];

// A box is in points, from the foot of its page.
function boxAround(points) {
  const [xs, ys] = [points.map(([x]) => x), points.map(([, y]) => y)];
  return { left: Math.min(...xs), right: Math.max(...xs), bottom: Math.min(...ys), top: Math.max(...ys) };
}

export const shared = (a, b) => ({
  left: Math.max(a.left, b.left),
  right: Math.min(a.right, b.right),
  bottom: Math.max(a.bottom, b.bottom),
  top: Math.min(a.top, b.top),
});

// Returns each page's marks, in the order that they're drawn. Each has a `box`, and the `clip` that
// it's cut to. A letter also has its `text`, and its color as the number `ink`.
export function readPages(pdf) {
  const [objects, fonts] = [readObjects(pdf), new Map()];

  function* draw(stream, state) {
    const saved = [];
    let [values, path, line] = [[], [], null];
    for (const word of stream.replace(/<<.*?>> ?BDC/g, "BDC").split(/\s+/)) {
      if (!/^[A-Za-z]/.test(word)) {
        values.push(word);
        continue;
      }

      const numbers = values.map(Number);
      if (word === "q") saved.push({ ...state });
      else if (word === "Q") state = saved.pop();
      else if (word === "cm") state.matrix = times(numbers, state.matrix);
      else if (word === "rg") state.ink = numbers.reduce((ink, part) => 256 * ink + Math.round(255 * part), 0);
      else if (word === "Do") yield* draw(objects.get(values[0].slice(2)).stream, { ...state });
      else if (word === "re") path.push(...corners(state.matrix, ...numbers));
      else if (/^[mlc]$/.test(word)) path.push(place(state.matrix, ...numbers.slice(-2)));
      else if (/^W\*?$/.test(word)) state.clip = shared(state.clip, boxAround(path));
      else if (word === "n") path = [];
      else if (/^[fSB]\*?$/.test(word)) yield { box: boxAround(path.splice(0)), clip: state.clip };
      else if (word === "Tm") line = numbers;
      else if (word === "Td") line = times([1, 0, 0, 1, ...numbers], line);
      else if (word === "Tf") {
        const id = values[0].slice(2);
        if (!fonts.has(id)) fonts.set(id, readFont(objects, id));
        Object.assign(state, { font: fonts.get(id), size: numbers[1] });
      } else if (word === "Tj") {
        let x = 0;
        for (const glyph of values[0].match(/\w{4}/g)) {
          const { text, width } = state.font(hex(glyph));
          const box = boxAround(corners(times(line, state.matrix), x, 0, width * state.size, 0.7 * state.size));
          if (text.trim()) yield { box, clip: state.clip, text, ink: state.ink };
          x += width * state.size;
        }
      }
      values = [];
    }
  }

  return [...objects.values()]
    .filter(({ head }) => /\/Type \/Page\b/.test(head))
    .map(({ head }) => {
      const [left, bottom, right, top] = head.match(/\/MediaBox \[(.*?)\]/)[1].split(" ").map(Number);
      const { stream } = objects.get(head.match(/\/Contents (\d+)/)[1]);
      return [...draw(stream, { matrix: [1, 0, 0, 1, 0, 0], clip: { left, bottom, right, top } })];
    });
}
