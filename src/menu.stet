// The dishes that guests can choose from.
import calls
import unicode
import server/backend { Staff, Tx }
import ./dish { Dish }
import ./state { MenuEntry, State }

pub data MenuDish { key id: Text, dish: Dish }

export query list(_: Staff, db: State) -> List<MenuDish> {
  db.dishes.all().map(row => MenuDish { id: row.key(), dish: row.value().dish })
}

export mutation add(_: Staff, edit db: State, edit tx: Tx, dish: Dish) {
  if db.dishes.find(it => it.name, unicode.name_key(dish.name)) is not none {
    fail calls.invalid("That dish is already on the menu.", field: "name")
  }

  db.dishes.insert(tx.new_id(), MenuEntry { dish })
}
