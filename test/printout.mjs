#!/usr/bin/env node
// Prints the cook's sheet to PDF in Chromium, and reads what's on each page. A scene can't, since
// it doesn't split the page into sheets of paper.
import { test } from "node:test";
import { withPrinter } from "./printing/printer.mjs";
import { assertOnOnePage } from "./printing/rules.mjs";
import { party, pot, sheet } from "./printing/sheets.mjs";

const a4 = { name: "A4", width: 8.27, height: 11.69 };
const letter = { name: "Letter", width: 8.5, height: 11 };

const almonds = "Shoulder of lamb in honey and cinnamon, with toasted almonds and sesame.";
const olives = "Simmered with green olives, saffron and ginger.";

await withPrinter(async (print) => {
  for (const paper of [a4, letter]) {
    await test(`on ${paper.name}, two full pots each print whole, with their notes`, async () => {
      const allergic = (number) => party(number, `Note${number}: allergic to nuts`);
      const pots = [
        pot("Lamb with prunes", almonds, [1, 2, 3].map(allergic)),
        pot("Chicken with preserved lemon", olives, [4, 5, 6].map(allergic)),
      ];
      const pages = await print(sheet({ pots }), paper);
      for (const { dish, diners } of pots) {
        const lines = diners.map((it) => `2 × ${it.name} · ${it.room} ${it.note}`);
        assertOnOnePage(pages, [dish.name, ...lines]);
      }
    });
  }
});
