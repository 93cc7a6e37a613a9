// Reads the text of a PDF that Chromium made. It knows only what Chromium writes.
import { inflateSync } from "node:zlib";

// Returns each page's letters in the order that they're drawn, as { letter, y }, where y is in
// points from the top. Spaces are left out, and so is whatever is drawn off the paper.
export function readPages(pdf) {
  const file = pdf.toString("latin1");
  const objects = new Map();
  for (const [, id, body] of file.matchAll(/^(\d+) 0 obj\n(.*?)\nendobj$/gms)) {
    objects.set(id, body);
  }

  const linked = (object, key) => objects.get(object.match(`/${key} (\\d+) 0 R`)[1]);
  function pagesUnder(node) {
    const kids = node.match(/\/Kids \[(.*?)\]/s);
    if (!kids) return [node];
    return [...kids[1].matchAll(/(\d+) 0 R/g)].flatMap(([, id]) => pagesUnder(objects.get(id)));
  }

  const catalog = linked(file.slice(file.lastIndexOf("trailer")), "Root");
  return pagesUnder(linked(catalog, "Pages")).map((page) => {
    const fonts = new Map();
    for (const [, name, id] of page.matchAll(/\/(F\d+) (\d+) 0 R/g)) {
      fonts.set(name, readFont(streamOf(linked(objects.get(id), "ToUnicode"))));
    }

    const height = Number(page.match(/\/MediaBox \[0 0 \S+ (\S+)\]/)[1]);
    return readLetters(streamOf(linked(page, "Contents")), fonts, height);
  });
}

function streamOf(object) {
  const bytes = Buffer.from(object.slice(object.indexOf("stream\n") + 7), "latin1");
  return (object.includes("/FlateDecode") ? inflateSync(bytes) : bytes).toString("latin1");
}

// Returns the letters by their glyphs' numbers.
function readFont(table) {
  const letters = new Map();
  const rows = table.slice(table.indexOf("endcodespacerange")).match(/^<.*>$/gm);
  for (const row of rows) {
    const fields = row.match(/\w+/g);
    const [first, last] = [fields[0], fields.at(-2)].map((hex) => parseInt(hex, 16));
    const codes = fields.at(-1).match(/\w{4}/g).map((hex) => parseInt(hex, 16));
    for (let glyph = first; glyph <= last; glyph++) {
      const text = String.fromCharCode(...codes.map((code) => code + glyph - first));
      letters.set(glyph, text.normalize("NFKC").trim()); // A glyph may be two letters, as "fi" is.
    }
  }

  return letters;
}

// Text is never slanted, so only the scale and the shift of y are followed.
function readLetters(drawing, fonts, height) {
  const letters = [];
  const saved = [];
  let [scale, shift, baseline, font] = [1, 0, 0, null];
  for (const line of drawing.split("\n")) {
    const words = line.split(" ");
    const operator = words.at(-1);
    if (operator === "q") saved.push([scale, shift]);
    if (operator === "Q") [scale, shift] = saved.pop();
    if (operator === "cm") [scale, shift] = [scale * words[3], shift + scale * words[5]];
    if (operator === "Tf") font = fonts.get(words[0].slice(1));
    if (operator === "Tm") baseline = Number(words[5]);
    if (operator !== "Tj") continue;

    const y = height - (shift + scale * baseline);
    if (y < 0 || y > height) continue;
    for (const glyph of words.at(-2).match(/\w{4}/g)) {
      for (const letter of font.get(parseInt(glyph, 16))) letters.push({ letter, y });
    }
  }

  return letters;
}
