// What has to be true of a sheet on paper.
import assert from "node:assert/strict";

// Where a text is printed in one piece, as { page, top, bottom }, or undefined if it isn't.
export function find(pages, text) {
  const wanted = text.replace(/\s/g, "");
  for (const [page, letters] of pages.entries()) {
    const at = letters.map((it) => it.letter).join("").indexOf(wanted);
    if (at >= 0) return { page, top: letters[at].y, bottom: letters[at + wanted.length - 1].y };
  }
}

export function assertOnOnePage(pages, texts) {
  const places = texts.map((text) => find(pages, text));
  for (const [i, place] of places.entries()) {
    assert.ok(place, `"${texts[i]}" isn't whole on any page`);
    assert.equal(place.page, places[0].page, `"${texts[i]}" isn't on the page of "${texts[0]}"`);
  }
}
