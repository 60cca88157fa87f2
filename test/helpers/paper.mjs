// Prints a tab, and reads its sheets back.
import { readSheets } from "./pdf.mjs";

// In inches.
export const papers = {
  "upright A4": [8.27, 11.69],
  "A4 sideways": [11.69, 8.27],
};

export async function print(tab, [paperWidth, paperHeight]) {
  const { data } = await tab.send("Page.printToPDF", { paperWidth, paperHeight });
  return readSheets(Buffer.from(data, "base64"));
}

const sharesRow = (a, b) => a.top + 1 < b.bottom && b.top + 1 < a.bottom;

// The parts of the workings on a sheet, from the top down: each band's tax, each "Total" with its
// tax, and a "comparison" for each of those.
export function workingsOn(sheet) {
  return sheet.toSorted((a, b) => a.top - b.top).flatMap(piece => {
    const tax = () => sheet.find(it => sharesRow(it, piece) && /^\$[\d,]+\.\d\d$/.test(it.text))?.text;
    if (piece.text.startsWith("×")) return [tax()];
    if (piece.text == "Total") return [`Total ${tax()}`];
    return /^At \d+–\d+ rates/.test(piece.text) ? ["comparison"] : [];
  });
}

// Describes any text that's cut off, or is printed on top of other text.
export function blemishesOn(sheet) {
  const overlaps = (a, b) => sharesRow(a, b) && a.left + 1 < b.right && b.left + 1 < a.right;
  return sheet.flatMap((piece, at) => [
    ...(piece.isCut ? [`"${piece.text}" is cut off`] : []),
    ...sheet.slice(at + 1).filter(other => overlaps(piece, other)).map(other => `"${other.text}" is on top of "${piece.text}"`),
  ]);
}

// Without its spaces, since a line may break at any of them.
export const textOn = sheets => sheets.flat().map(piece => piece.text).join("").replace(/\s/g, "");
