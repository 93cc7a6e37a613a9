// Giving the parties in a night's line their places. Nothing here is saved, so the sheet can also
// ask what another pot would do.
import ./dish { Dish, Portions }
import ./line { Choice, Line, Request }
import ./night { Night }
import ./state { State }

// Goes through the line from the front, and returns the dish that each seated party got, by stay
// id. Once is enough, since seating a party never makes room for one that was passed over. The ids
// of new pots begin with `batch`.
pub fn serve(db: State, edit night: Night, line: Line, batch: Str) -> Map<Text, Choice> {
  var seated = Map<Text, Choice>()
  for stay_id, request in line {
    (choice, place) = first_place(db, night, request) else continue
    seat(edit night, stay_id, request.portions, choice.dish_id, place, batch)
    seated[stay_id] = choice
  }

  seated
}

type Place = in_pot(Text) | in_free_pot(Dish)

fn first_place(db: State, night: Night, request: Request) -> (Choice, Place)? {
  for choice in request.choices {
    if place_for(db, night, choice, request.portions) is some(place) { return (choice, place) }
  }

  none
}

fn place_for(db: State, night: Night, choice: Choice, portions: Int) -> Place? {
  entry = db.dishes.get(choice.dish_id)
  if entry is some(latest) and Choice(choice.dish_id, latest.dish) != choice { return none }
  for id, pot in night.pots {
    if pot.dish_id != choice.dish_id or pot.room() < portions { continue }
    if Choice(pot.dish_id, pot.dish) == choice { return :in_pot(id) }
  }

  offer = try entry
  can_start = offer.is_offered and night.free_pots() > 0 and portions <= offer.dish.portions_per_pot
  if can_start { :in_free_pot(offer.dish) } else { none }
}

fn seat(
  edit night: Night,
  stay_id: Str,
  portions: Portions,
  dish_id: Str,
  place: Place,
  batch: Str,
) {
  match place {
    :in_pot(id) => night.set_order(id, stay_id, night.order(id, stay_id) + portions)
    :in_free_pot(dish) => {
      id = "{batch}-{night.pots.size}"
      if night.pots.has(id) { panic("a new id is in use") }
      night.start(id, dish_id, dish, stay_id, portions)
    }
  } catch _ {
    panic("that place has room")
  }
}
