// Giving the parties in a night's line their places. Nothing here is saved, so the sheet can also
// ask what another pot would do.
import ./dish { Dish, Portions }
import ./line { Choice, Line, Request }
import ./line_lemmas { outcome_lasts }
import ./line_specs {
  can_be_met, can_join, can_start, has_outcome, has_place, is_given, menu_agrees, only_adds_pots,
}
import ./night { Night }
import ./night_specs { spares_others }
import ./state { Dishes }

// Goes through the line from the front, and returns the dish that each seated party got, by stay
// id. Once is enough, since seating a party never makes room for one that was passed over. The ids
// of new pots begin with `batch`.
pub fn serve(dishes: Dishes, edit night: Night, line: Line, batch: Str) -> Map<Text, Choice> {
  claim only_adds_pots(dishes, old night, night)
  claim if result.is_empty() { identical(night, old night) }
  claim every id, request in line { result.has(id) or not can_be_met(dishes, night, request) }
  claim every id: Text {
    has_outcome(dishes, old night, night, line.get(id), id, result.get(id))
  }

  var seated = Map<Text, Choice>()
  stay_ids = line.keys()
  for turn, stay_id in stay_ids {
    invariant only_adds_pots(dishes, old night, night)
    invariant if seated.is_empty() { identical(night, old night) }
    invariant every id, _ in seated { stay_ids[..turn].has(id) }
    invariant every id, request in line {
      if stay_ids[..turn].has(id) { seated.has(id) or not can_be_met(dishes, night, request) }
    }

    invariant every id: Text {
      has_outcome(dishes, old night, night, line.get(id), id, seated.get(id))
    }

    request = line[stay_id]
    (choice, place) = first_place(dishes, night, request) else continue
    nobody_is_passed(
      proof_only(
        every id,
        ahead in line {
          if stay_ids[..turn].has(id) { seated.has(id) or not can_be_met(dishes, night, ahead) }
        },
      )
    )

    spec then = night
    prove not seated.has(stay_id)
    prove has_outcome(dishes, old night, then, line.get(stay_id), stay_id, none)
    seat(dishes, edit night, stay_id, request.portions, choice, place, batch)
    prove has_outcome(dishes, old night, night, line.get(stay_id), stay_id, choice)
    prove every id: Text {
      if id != stay_id {
        has_outcome(dishes, old night, night, line.get(id), id, seated.get(id))
      }
    } by {
      outcome_lasts(dishes, old night, then, night, line.get(id), id, seated.get(id))
    }

    seated[stay_id] = choice
  }

  seated
}

// As a party is seated, nobody who is still waiting ahead of it could be.
fn nobody_is_passed(fact: ProofOnly<Bool>) {
  proved require fact
}

type Place = in_pot(Text) | in_free_pot(Dish)

// Whether this is the earliest pot that fits, or else a free one.
spec fn is_place(dishes: Dishes, night: Night, choice: Choice, portions: Int, at: Place) -> Bool {
  menu_agrees(dishes, choice) and match at {
    :in_pot(id) => night.pots.get(id) is some(pot)
      and can_join(pot, choice, portions)
      and any i, entry in night.pots.entry_list() {
        entry.key == id and every j in 0..i {
          not can_join(night.pots.entry_list()[j].value, choice, portions)
        }
      }
    :in_free_pot(dish) => can_start(dishes, night, choice, portions)
      and dishes.row(choice.dish_id)?.dish == dish
      and every _, pot in night.pots { not can_join(pot, choice, portions) }
  }
}

fn first_place(dishes: Dishes, night: Night, request: Request) -> (Choice, Place)? {
  spec choices = request.choices
  spec portions = request.portions
  claim (result is none) == not can_be_met(dishes, night, request)
  claim if result is some((choice, place)) {
    is_place(dishes, night, choice, portions, place) and any i in 0..choices.size {
      choices[i] == choice
        and every j in 0..i { not has_place(dishes, night, choices[j], portions) }
    }
  }

  for choice in request.choices {
    place = place_for(dishes, night, choice, request.portions) else continue
    return (choice, place)
  }

  none
}

fn place_for(dishes: Dishes, night: Night, choice: Choice, portions: Int) -> Place? {
  claim (result is none) == not has_place(dishes, night, choice, portions)
  claim if result is some(place) { is_place(dishes, night, choice, portions, place) }

  entry = dishes.get(choice.dish_id)
  if entry is some(latest) and Choice(choice.dish_id, latest.dish) != choice { return none }
  for id, pot in night.pots {
    if pot.dish_id != choice.dish_id or pot.room() < portions { continue }
    if Choice(pot.dish_id, pot.dish) == choice { return :in_pot(id) }
  }

  offer = try entry
  fits = offer.is_offered and night.free_pots() > 0 and portions <= offer.dish.portions_per_pot
  if fits { :in_free_pot(offer.dish) } else { none }
}

fn seat(
  dishes: Dishes,
  edit night: Night,
  stay_id: Str,
  portions: Portions,
  choice: Choice,
  place: Place,
  batch: Str,
) {
  proved require is_place(dishes, night, choice, portions, place)
  claim is_given(old night, night, stay_id, choice, portions)
  claim match place {
    :in_pot(id) => night.order(id, stay_id) == (old night).order(id, stay_id) + portions
    :in_free_pot(_) => night.pots.size == (old night).pots.size + 1
  }

  claim spares_others(old night, night, stay_id) and only_adds_pots(dishes, old night, night)
  claim every other: Request {
    if can_be_met(dishes, night, other) { can_be_met(dishes, old night, other) }
  }

  match place {
    :in_pot(id) => night.set_order(id, stay_id, night.order(id, stay_id) + portions)
    :in_free_pot(dish) => {
      id = "{batch}-{night.pots.size}"
      if night.pots.has(id) { panic("a new id is in use") }
      night.start(id, choice.dish_id, dish, stay_id, portions)
    }
  } catch _ {
    panic("that place has room")
  }
}
