import ./state { MenuEntry, State }

const lamb = Dish { name: "Lamb" }
const fish = Dish { name: "Fish", portions_per_pot: 4 }

fn menu_with(entry: MenuEntry = MenuEntry { dish: lamb }) -> State {
  var db = State {}
  db.dishes.insert("Lamb", entry)
  db.dishes.insert("Fish", MenuEntry { dish: fish })
  db
}

// Ann has these portions of lamb, each in a pot of its own.
fn night_with(pot_count: Int, taken: [Int]) -> Night {
  var night = Night { pot_count }
  for i, portions in taken { night.start("pot {i}", "Lamb", lamb, "ann", portions) }
  night
}

fn asking(portions: Portions, dishes: [Dish]) -> Request {
  Request { portions, choices: dishes.map(dish => Choice(dish.name, dish)) }
}

// Serves the line, and describes each pot.
fn served(db: State, take night: Night, requests: List<(Text, Request)>) -> List<Text> {
  _ = serve(db.dishes, edit night, Map.of_pairs(requests), "new")
  night.pots.map((_, pot) => {
    "{pot.dish.name}: {pot.orders.map((id, portions) => "{id} {portions}").join(", ")}"
  })
}

test "a party gets the earliest pot that fits the whole request, and only then a free one" {
  line: List<(Text, Request)> = [
    ("bo", asking(2, [lamb])),
    ("cy", asking(4, [lamb])),
    ("ann", asking(1, [lamb])),
  ]
  expect served(menu_with(), night_with(4, [5, 4, 3]), line)
    == ["Lamb: ann 6", "Lamb: ann 4, bo 2", "Lamb: ann 3", "Lamb: cy 4"]
}

test "a first choice in a free pot comes before a second choice that's on" {
  line: List<(Text, Request)> = [("bo", asking(2, [fish, lamb])), ("cy", asking(3, [fish, lamb]))]
  expect served(menu_with(), night_with(2, [1]), line) == ["Lamb: ann 1, cy 3", "Fish: bo 2"]
}

test "a party that doesn't fit is passed over, and those behind it are tried" {
  line: List<(Text, Request)> = [("bo", asking(5, [fish, lamb])), ("cy", asking(2, [lamb]))]
  db = menu_with(MenuEntry { dish: lamb, is_offered: false })
  expect served(db, night_with(2, [4]), line) == ["Lamb: ann 4, cy 2"]
}

test "a dish that isn't as the party read it is passed over" {
  as_read = each(
    Dish { ..lamb, name: "Mutton" },
    Dish { ..lamb, description: "No nuts" },
    Dish { ..lamb, is_vegetarian: true },
  )

  request = Request { portions: 1, choices: [Choice("Lamb", as_read), Choice("Fish", fish)] }
  expect served(menu_with(), night_with(2, [1]), [("bo", request)]) == ["Lamb: ann 1", "Fish: bo 1"]
}

// A pot and the menu disagree if the dish was edited after noon, and the clock was then set back.
test "a pot is passed over if either it or the menu has another description" {
  edited = Dish { ..lamb, description: "With walnuts" }
  line: List<(Text, Request)> = [("bo", asking(1, [each(lamb, edited)]))]
  expect served(menu_with(MenuEntry { dish: edited }), night_with(1, [1]), line) == ["Lamb: ann 1"]
}
