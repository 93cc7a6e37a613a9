// Makes sheets, in the form that src/kitchen.stet sends them.

export function party(number, note = "") {
  const [name, room] = [`Party${number}`, `Room ${number}`];
  return { stay_id: `stay${number}`, name, room, note, people: 2 };
}

export function pot(name, description, diners) {
  const portions = diners.reduce((sum, it) => sum + it.people, 0);
  const dish = { name, description, is_vegetarian: false, portions_per_pot: Math.max(6, portions) };
  return { id: name, dish, menu_now_says: null, portions, diners };
}

export function sheet(parts) {
  return {
    today: "2000-01-01",
    is_open: true,
    pot_count: Math.max(2, parts.pots.length),
    portions: parts.pots.reduce((sum, it) => sum + it.portions, 0),
    marks: {},
    line: [],
    one_more_pot_seats: 0,
    without_dinner: [],
    eating_out: [],
    parties_out: [],
    may_manage: true,
    ...parts,
  };
}
