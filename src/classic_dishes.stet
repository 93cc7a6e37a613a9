// The dishes that a host can start their menu with.
import ./dish { Dish }

pub const classic_dishes: List<Dish> = [
  Dish {
    name: "Lamb with prunes",
    description: "Shoulder of lamb in honey and cinnamon, with toasted almonds and sesame.",
  },
  Dish {
    name: "Chicken with preserved lemon",
    description: "Simmered with green olives, saffron and ginger.",
  },
  Dish {
    name: "Berber vegetables",
    description: "Potato, carrot, courgette and peas, stacked high with ras el hanout.",
    is_vegetarian: true,
  },
  Dish {
    name: "Kefta with eggs",
    description: "Beef meatballs in a cumin and tomato sauce, with eggs baked on top.",
  },
  Dish {
    name: "Sea bream in chermoula",
    description: "Baked over peppers and potatoes, with coriander, garlic and lemon.",
    portions_per_pot: 4,
  },
  Dish {
    name: "Seven-vegetable couscous",
    description: "Hand-rolled semolina, steamed three times, with chickpeas and pumpkin.",
    is_vegetarian: true,
    portions_per_pot: 8,
  },
]
