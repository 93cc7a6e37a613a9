// A dish that the cook can make. A form shows the message that follows each `where`.
import unicode

pub type DishName = Text
  where not it.is_blank() and it.char_count() <= 60, "Enter a name of up to 60 characters."

pub type Description = Text where it.char_count() <= 200, "Keep it to 200 characters."
pub type Portions = Int where 1 <= it <= 40, "Choose from 1 to 40 portions."

pub data Dish {
  name: DishName,
  description: Description = "",
  is_vegetarian: Bool = false,
  portions_per_pot: Portions = 6,
}

// Capitals make no difference.
pub fn Dish.is_named(self, name: Str) -> Bool { unicode.name_key(@name) == unicode.name_key(name) }
