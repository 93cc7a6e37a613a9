// A night's waiting list.
import json { Json }
import time { Date }
import ./dish { Description, Dish, DishName, Portions }

// A dish as a party read it. The size of its pot makes no difference to what they'd eat.
pub data Choice { dish_id: Text, name: DishName, description: Description, is_vegetarian: Bool }

pub fn Choice.new(dish_id: Str, dish: Dish) -> Choice {
  Dish { name, description, is_vegetarian, .. } = dish
  Choice { dish_id, name, description, is_vegetarian }
}

pub Choice is Json

// The choices are in order of preference.
pub data Request { portions: Portions, choices: List<Choice> } where 1 <= choices.size <= 3

// The requests by stay id, from the front of the line to the back.
pub type Line = Map<Text, Request>

// What the line has given a party, which they have to be told of. They may have had some already,
// or have changed their order since, so what they're told comes from `seat_notices.dinner_for`.
//
// So nothing reads `portions`. It's still saved because earlier releases can't read a seat without
// it, whether in `untold_seats` or in queued mail, and going back to one would then take a backup.
pub data Seat { stay_id: Text, date: Date, portions: Portions, dish: Choice }

pub Seat is Json { is_saved = true }
