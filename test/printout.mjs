#!/usr/bin/env node
// Prints the cook's sheet to PDF in Chromium, and reads what's on each page. A scene can't, since
// it doesn't split the page into sheets of paper.
import { test } from "node:test";
import { withPrinter } from "./printing/printer.mjs";
import { assertListsAreWhole, assertNothingIsParted, assertOnOnePage } from "./printing/rules.mjs";
import { party, pot, randomSheet, sheet } from "./printing/sheets.mjs";

const a4 = { name: "A4", width: 8.27, height: 11.69 };
const letter = { name: "Letter", width: 8.5, height: 11 };
const sideways = { name: "A4 sideways", width: a4.height, height: a4.width };

const almonds = "Shoulder of lamb in honey and cinnamon, with toasted almonds and sesame.";
const olives = "Simmered with green olives, saffron and ginger.";

await withPrinter(async (print) => {
  for (const paper of [a4, letter]) {
    await test(`on ${paper.name}, two full pots each print whole, with their notes`, async () => {
      const allergic = (number) => party(number, `Note${number}: allergic to nuts`);
      const pots = [
        pot("Lamb with prunes", almonds, [1, 2, 3].map(allergic)),
        pot("Chicken with preserved lemon", olives, [4, 5, 6].map(allergic)),
      ];
      const pages = await print(sheet({ pots }), paper);
      for (const { dish, diners } of pots) {
        const lines = diners.map((it) => `2 × ${it.name} · ${it.room} ${it.note}`);
        assertOnOnePage(pages, [dish.name, ...lines]);
      }
    });

    for (const [is_open, heading] of [[true, "Still to choose"], [false, "Not dining"]]) {
      await test(`on ${paper.name}, 26 print under "${heading}", and 2 eating out`, async () => {
        const parties = Array.from({ length: 31 }, (_, i) => party(i + 1));
        const pots = [pot("Lamb with prunes", almonds, parties.slice(0, 3))];
        const [without_dinner, eating_out] = [parties.slice(3, 29), parties.slice(29)];
        const long = sheet({ is_open, pots, without_dinner, eating_out });
        assertListsAreWhole(long, await print(long, paper));
      });
    }
  }

  for (let seed = 1; seed <= 36; seed++) {
    const paper = [a4, letter, sideways][seed % 3];
    await test(`on ${paper.name}, random sheet ${seed} keeps the rules`, async () => {
      const drawn = randomSheet(seed);
      const pages = await print(drawn, paper);
      const roll = await print(drawn, { ...paper, height: 300 });
      assertNothingIsParted(drawn, pages, roll, paper);
      assertListsAreWhole(drawn, pages);
    });
  }
});
