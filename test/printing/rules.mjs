// What has to be true of a sheet on paper.
import assert from "node:assert/strict";
import { margin } from "./printer.mjs";

// Where a text is last printed in one piece, as { page, top, bottom }. So "Eating out" finds the
// heading, and not a mark.
function find(pages, text) {
  const wanted = text.replace(/\s/g, "");
  for (const [page, letters] of [...pages.entries()].reverse()) {
    const at = letters.map((it) => it.letter).join("").lastIndexOf(wanted);
    if (at >= 0) return { page, top: letters[at].y, bottom: letters[at + wanted.length - 1].y };
  }

  assert.fail(`"${text}" isn't whole on any page`);
}

export function assertOnOnePage(pages, texts) {
  for (const text of texts) {
    const isThere = find(pages, text).page === find(pages, texts[0]).page;
    assert.ok(isThere, `"${text}" isn't on the page of "${texts[0]}"`);
  }
}

// `roll` is the same sheet on a paper that's long enough for all of it. A PDF has only the text, so
// this allows an inch for the picture and the padding around that.
function fitsOnAPage(roll, texts, paper) {
  assert.equal(roll.length, 1, "the roll is too short");
  const points = find(roll, texts.at(-1)).bottom - find(roll, texts[0]).top;
  return points / 72 + 1 <= paper.height - 2 * margin;
}

// A party's line, its marks and its note. Only a note's own line breaks divide them into texts.
function inPot(sheet, party) {
  const gone = sheet.marks[party.stay_id] ? "No longer staying" : "";
  return withNote(sheet, party, `${party.people} × ${party.name} · ${party.room} ${gone}`);
}

function inLine(sheet, { diners: party, dishes, to_confirm }) {
  const wish = `${party.people} × ${dishes.join(", or else ")}`;
  const toConfirm = to_confirm.length > 0 ? `Has to confirm ${to_confirm[0]}` : "";
  return withNote(sheet, party, `${party.name} · ${party.room} ${wish} ${toConfirm}`);
}

function withNote(sheet, party, text) {
  const out = sheet.parties_out.includes(party.stay_id) ? "Eating out" : "";
  return `${text} ${out} ${party.note}`.split(/\n+/);
}

// Each party is on one page with its marks and its note, and each pot with its dish's name, unless
// they're taller than a page.
export function assertNothingIsParted(sheet, pages, roll, paper) {
  const parties = [
    ...sheet.pots.flatMap((pot) => pot.diners.map((party) => inPot(sheet, party))),
    ...sheet.line.map((waiting) => inLine(sheet, waiting)),
  ];
  const pots = sheet.pots.map((pot) => [
    pot.dish.name,
    ...pot.diners.flatMap((party) => inPot(sheet, party)),
  ]);
  for (const texts of [...parties, ...pots]) {
    if (fitsOnAPage(roll, texts, paper)) assertOnOnePage(pages, texts);
    else for (const text of texts) find(pages, text);
  }
}

// Each party is under its own heading, and each heading is on the page of its first party.
export function assertListsAreWhole(sheet, pages) {
  const asRow = (party) => `${party.name} ${party.room} ${party.people}`;
  const lists = [
    ...sheet.pots.map((pot) => [pot.dish.name, ...pot.diners.map((it) => inPot(sheet, it)[0])]),
    [
      sheet.is_open ? "Waiting list" : "Waited, no place",
      ...sheet.line.map((waiting) => inLine(sheet, waiting)[0]),
    ],
    [sheet.is_open ? "Still to choose" : "Not dining", ...sheet.without_dinner.map(asRow)],
    ["Eating out", ...sheet.eating_out.map(asRow)],
  ].filter((list) => list.length > 1);

  for (const [i, [heading, ...parties]] of lists.entries()) {
    assertOnOnePage(pages, [heading, parties[0]]);
    const next = lists[i + 1]?.[0];
    for (const text of parties) {
      const isUnder = isAbove(pages, heading, text) && (!next || isAbove(pages, text, next));
      assert.ok(isUnder, `"${text}" isn't under "${heading}"`);
    }
  }
}

function isAbove(pages, upper, lower) {
  const [a, b] = [find(pages, upper), find(pages, lower)];
  return a.page < b.page || (a.page === b.page && a.top < b.top);
}
