// The words that claims about the cook's sheet are made in. None of this runs.
import time { Date }
import server/backend { User }
import server/private_rows
import ./kitchen { Diners, InLine, Mark, NightTotal, PotToCook, Sheet }
import ./night { Night, Pot }
import ./offer_specs { is_warning_for }
import ./roles { Role }
import ./state { State }

pub spec fn works_here(user: User) -> Bool { user.role >= Role.cook.rank() }

pub spec fn knows_party(db: State, stay_id: Str) -> Bool { db.parties.row(stay_id) is not none }

pub spec fn knows_guests(db: State) -> Bool {
  every stay_id: Text { db.stays.row(stay_id) is none or knows_party(db, stay_id) }
}

pub spec fn knows_diners(db: State, night: Night) -> Bool {
  every _, pot in night.pots {
    every stay_id, _ in pot.orders { knows_party(db, stay_id) }
  }
}

// Whether these are just the night's pots, each listed once.
pub spec fn shows_pots_to_cook(shown: [PotToCook], night: Night) -> Bool {
  entries = night.pots.entry_list()
  shown.size == entries.size and every i, entry in entries {
    shown[i].id == entry.key and shows_pot_to_cook(shown[i], entry.value)
  }
}

// Whether this has the pot's dish, a line for each of its orders, and their total.
pub spec fn shows_pot_to_cook(shown: PotToCook, pot: Pot) -> Bool {
  orders = pot.orders.entry_list()
  shown.dish == pot.dish
    and shown.portions == shown.diners.sum(line => line.people)
    and shown.diners.size == orders.size
    and every i, order in orders {
      shown.diners[i].stay_id == order.key and shown.diners[i].people == order.value
    }
}

pub spec fn has_warnings(db: State, shown: [PotToCook], night: Night, is_tonight: Bool) -> Bool {
  every card in shown {
    night.pots.get(card.id) is some(pot) and is_warning_for(db, pot, is_tonight, card.menu_now_says)
  }
}

// Whether just those parties are marked that have portions which nobody is there to eat.
pub spec fn are_marked(db: State, date: Date, marks: Map<Text, Mark>) -> Bool {
  every stay_id: Text { is_marked(db, date, stay_id, marks.get(stay_id)) }
}

pub spec fn is_marked(db: State, date: Date, stay_id: Str, mark: Mark?) -> Bool {
  people = db.people_staying(stay_id, date)
  portions = db.saved_night(date).portions_for(stay_id)
  match mark {
    none => portions <= people
    some(:no_longer_staying) => people == 0 and portions > 0
    some(:now_party_of(count)) => count == people and 0 < people < portions
  }
}

// How many of a party the sheet counts, in every pot, in the line, with no dinner and eating out.
pub spec fn people_counted(sheet: Sheet, stay_id: Str) -> Int {
  sheet.pots.sum(pot => people_in(pot.diners, stay_id))
    + people_in_line(sheet.line, stay_id)
    + people_in(sheet.without_dinner, stay_id)
    + people_in(sheet.eating_out, stay_id)
}

pub spec fn people_in_line(line: [InLine], stay_id: Str) -> Int {
  line.sum(it => if it.diners.stay_id == stay_id { it.diners.people } else { 0 })
}

pub spec fn people_in(lines: [Diners], stay_id: Str) -> Int {
  lines.sum(line => if line.stay_id == stay_id { line.people } else { 0 })
}

pub spec fn shows_total(total: NightTotal, night: Night) -> Bool {
  total.pot_count == night.pot_count
    and total.portions == night.pots.values().sum(pot => pot.orders.values().sum(n => Int(n)))
}

pub spec fn are_labeled(db: State, lines: [Diners]) -> Bool {
  every line in lines { is_labeled(db, line) }
}

pub spec fn is_labeled(db: State, line: Diners) -> Bool {
  reader = private_rows.read_as(line.stay_id)
  db.parties.row(line.stay_id)?.read(reader) is some(party)
    and line.name == party.name
    and line.room == party.room
    and line.note == (db.notes.row(line.stay_id)?.read(reader) else "")
}
