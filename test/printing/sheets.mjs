// Makes sheets, in the form that src/kitchen.stet sends them.

export function party(number, note = "") {
  const [name, room] = [`Party${number}`, `Room ${number}`];
  return { stay_id: `stay${number}`, name, room, note, people: 2 };
}

export function pot(name, description, diners) {
  const portions = diners.reduce((sum, it) => sum + it.people, 0);
  const dish = { name, description, is_vegetarian: false, portions_per_pot: Math.max(6, portions) };
  return { id: name, dish, menu_now_says: null, portions, diners };
}

export function sheet(parts) {
  return {
    today: "2000-01-01",
    is_open: true,
    pot_count: Math.max(2, parts.pots.length),
    portions: parts.pots.reduce((sum, it) => sum + it.portions, 0),
    marks: {},
    line: [],
    one_more_pot_seats: 0,
    without_dinner: [],
    eating_out: [],
    parties_out: [],
    may_manage: true,
    ...parts,
  };
}

// The same seed always gives the same sheet. Some of its pots and notes are taller than a page.
export function randomSheet(seed) {
  let state = seed;
  const below = (limit) => (state = (state * 48271 + 11) % 0x7fffffff) % limit;
  const oneOf = (...choices) => choices[below(choices.length)];
  const several = (most, make) => Array.from({ length: below(most + 1) }, (_, i) => make(i));

  const [marks, parties_out] = [{}, []];
  let lastNumber = 100;
  function nextParty() {
    const number = ++lastNumber;
    const blankLines = "\n".repeat(below(30) === 0 ? 60 : 1 + below(4));
    const note = oneOf(
      "",
      `Note${number}: allergic to nuts`,
      `Note${number}: ${"no sesame, ".repeat(below(26))}`,
      `Note${number} begins${blankLines}Note${number} ends`,
    );
    if (below(5) === 0) marks[`stay${number}`] = "no_longer_staying";
    if (below(5) === 0) parties_out.push(`stay${number}`);
    return party(number, note);
  }

  const pots = several(4, (i) => {
    const diners = [nextParty(), ...several(oneOf(2, 5, 19), nextParty)];
    return pot(`Tagine ${i}`, "With saffron. ".repeat(below(14)), diners);
  });
  const line = several(oneOf(0, 3, 15), () => ({
    diners: nextParty(),
    dishes: ["Kefta", "Couscous"],
    to_confirm: oneOf([], ["Kefta"]),
  }));

  // A name may have 100 letters, and a room 40, with or without spaces.
  function nextRow() {
    const { name, room, ...rest } = party(++lastNumber);
    return {
      ...rest,
      name: name + oneOf(" Alaoui", "WWWWWWW").repeat(oneOf(0, 0, 0, 13)),
      room: room + oneOf(" garden", "MMMMMMM").repeat(oneOf(0, 0, 0, 4)),
    };
  }

  const without_dinner = several(oneOf(5, 60), nextRow);
  const eating_out = several(oneOf(5, 60), nextRow);
  const is_open = below(2) === 0;
  return sheet({ is_open, pots, marks, parties_out, line, without_dinner, eating_out });
}
