// The words that claims about what a party may order are made in. None of this runs.
import ./dinner { SharedPot }
import ./menu { MenuDish }
import ./night { Night, Pot }
import ./night_specs { has_room }
import ./roles { Role }
import ./state { State }

pub spec fn may_order(db: State, user_id: Str, rank: Int, stay_id: Str) -> Bool {
  db.stays.row(stay_id) is some(row) and (rank >= Role.host.rank() or row.guest_id == user_id)
}

pub spec fn is_on_offer(db: State, offer: MenuDish) -> Bool {
  offer.is_offered and db.offers(offer.id, offer.dish)
}

pub spec fn shows_shared_pot(shown: SharedPot, night: Night, stay_id: Str) -> Bool {
  night.pots.get(shown.order.pot_id) is some(pot)
    and shown.dish == pot.dish
    and shown.portions == pot.portions()
    and shown.order.portions == pot.portions_for(stay_id)
}

// Whether there's a free pot, and no pot of this dish could feed the rest of the party.
pub spec fn is_worth_starting(night: Night, offer: MenuDish, undecided: Int) -> Bool {
  undecided > 0 and night.pots.size < night.pot_count and not has_room(night, offer.id, undecided)
}

// Whether a party's order fits in a pot of another dish: one that's on, a free one, or the one that
// they'd free by leaving.
pub spec fn fits_instead(night: Night, pot_id: Str, stay_id: Str, offer: MenuDish) -> Bool {
  pot = night.pots.get(pot_id) else return false
  portions = pot.orders.get(stay_id) else return false
  has_free_pot = night.pots.size < night.pot_count or pot.orders.size == 1
  offer.id != pot.dish_id
    and (has_room(night, offer.id, portions)
      or (has_free_pot and portions <= offer.dish.portions_per_pot))
}

// Whether a pot is shown with the menu's description just when it's tonight's, and has another.
pub spec fn is_warning_for(db: State, pot: Pot, is_tonight: Bool, warning: Text?) -> Bool {
  entry = db.dishes.row(pot.dish_id) else return warning is none
  latest = entry.dish.description
  if is_tonight and latest != pot.dish.description { warning == latest } else { warning is none }
}
