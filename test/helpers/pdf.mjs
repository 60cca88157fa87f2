// Reads the text of a PDF that Chromium made. It knows only as much of the format as that takes.
import { inflateSync } from "node:zlib";

// Gives each sheet's pieces of text, in the order that they're drawn. A piece is on one line, and
// has its box in points from the sheet's top left corner, and whether any of it is cut off.
export function readSheets(pdf) {
  const objects = new Map([...pdf.toString("latin1").matchAll(/(\d+) 0 obj\n(.*?)\nendobj/gs)].map(([, id, body]) => [id, body]));
  const linked = (body, key) => objects.get(body.match(new RegExp(`/${key} \\[?(\\d+) 0 R`))[1]);
  const pages = [...objects.values()].filter(body => body.startsWith("<</Type /Page\n"));
  return pages.map(page => {
    const fonts = new Map([...page.matchAll(/\/(F\d+) (\d+) 0 R/g)].map(([, name, id]) => {
      const font = objects.get(id);
      return [name, { letters: lettersOf(unpack(linked(font, "ToUnicode"))), widthOf: widthsOf(linked(font, "DescendantFonts")) }];
    }));

    const [width, height] = page.match(/\/MediaBox \[0 0 (\S+) (\S+)\]/).slice(1).map(Number);
    return piecesOf(unpack(linked(page, "Contents")), fonts, width, height);
  });
}

function unpack(body) {
  const stream = body.slice(body.indexOf("stream\n") + "stream\n".length);
  return body.includes("/FlateDecode") ? inflateSync(Buffer.from(stream, "latin1")).toString("latin1") : stream;
}

const hex = digits => parseInt(digits, 16);

// By glyph number.
function lettersOf(table) {
  const letters = new Map();
  for (const [, first, last, code] of table.split("endcodespacerange")[1].matchAll(/^<(\w+)>(?: <(\w+)>)? <(\w+)>$/gm)) {
    for (let step = 0; hex(first) + step <= hex(last ?? first); step++) {
      letters.set(hex(first) + step, String.fromCharCode(...code.match(/..../g).map(unit => hex(unit) + step)));
    }
  }
  return letters;
}

// A width is given as a share of the font's size.
function widthsOf(font) {
  const widths = new Map();
  for (const [, first, list, last, shared] of (font.match(/\/W \[(.*)\]/)?.[1] ?? "").matchAll(/(\d+) (?:\[(.*?)\]|(\d+) (\S+))/g)) {
    (list?.split(" ") ?? Array(last - first + 1).fill(shared)).forEach((width, step) => widths.set(Number(first) + step, width));
  }
  return glyph => (widths.get(glyph) ?? font.match(/\/DW (\S+?)>>/)[1]) / 1000;
}

const place = ([a, b, c, d, e, f], x, y) => [a * x + c * y + e, b * x + d * y + f];

function within(outer, [a, b, c, d, e, f]) {
  const turn = [...outer.slice(0, 4), 0, 0];
  return [...place(turn, a, b), ...place(turn, c, d), ...place(outer, e, f)];
}

function boxAround(points) {
  const [xs, ys] = [points.map(([x]) => x), points.map(([, y]) => y)];
  return { left: Math.min(...xs), right: Math.max(...xs), top: Math.min(...ys), bottom: Math.max(...ys) };
}

const holds = (outer, inner) =>
  outer.left - 1 <= inner.left && inner.right <= outer.right + 1 && outer.top - 1 <= inner.top && inner.bottom <= outer.bottom + 1;

function piecesOf(drawing, fonts, width, height) {
  const [pieces, saved] = [[], []];
  let state = { matrix: [1, 0, 0, -1, 0, height], clips: [boxAround([[0, 0], [width, height]])] };
  let [path, font, size, line, text, corners] = [[]];
  for (const step of drawing.split("\n").map(it => it.split(" "))) {
    const [operator, numbers] = [step.at(-1), step.slice(0, -1).map(Number)];
    const [x, y, across, down] = numbers;
    if (operator == "q") saved.push({ ...state });
    if (operator == "Q") state = saved.pop();
    if (operator == "cm") state.matrix = within(state.matrix, numbers);
    if (["m", "l", "c"].includes(operator)) path.push(place(state.matrix, ...numbers.slice(-2)));
    if (operator == "re") path.push(place(state.matrix, x, y), place(state.matrix, x + across, y + down));
    if (operator == "n") state.clips = [...state.clips, boxAround(path)];
    if (["n", "f", "f*", "S"].includes(operator)) path = [];
    if (operator == "BT") [text, corners] = ["", []];
    if (operator == "Tf") [font, size] = [fonts.get(step[0].slice(1)), y];
    if (operator == "Tm") line = within(state.matrix, numbers);
    if (step[2] == "Td") line = within(line, [1, 0, 0, 1, x, y]);
    if (operator == "Tj") {
      const glyphs = step.at(-2).slice(1, -1).match(/..../g).map(hex);
      const length = glyphs.reduce((sum, glyph) => sum + font.widthOf(glyph), 0);
      text += glyphs.map(glyph => font.letters.get(glyph)).join("");
      corners.push(place(line, 0, -0.2 * size), place(line, length * size, 0.75 * size));
    }

    if (operator == "ET" && text.trim()) {
      const box = boxAround(corners);
      pieces.push({ text: text.normalize("NFKC"), ...box, isCut: !state.clips.every(clip => holds(clip, box)) });
    }
  }
  return pieces;
}
