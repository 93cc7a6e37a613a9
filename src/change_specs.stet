// The words that claims about a change to the saved data are made in: what it does to the nights,
// the menu, a party's note and its nights out. None of this runs.
import time { Date }
import server/private_rows
import ./dish { Dish }
import ./night { Night }
import ./night_specs { has_no_new_dish, has_same_orders, spares_others, was_on }
import ./riad_time
import ./state { State }

// Whether every night that has closed reads just as it did, with a row or without one.
pub spec fn keeps_closed_nights(before: State, after: State, now: Moment) -> Bool {
  every date: Date {
    riad_time.is_open(date, now) or identical(after.saved_night(date), before.saved_night(date))
  }
}

// Whether each stay that has a note still has its name, or else its address.
pub spec fn passes_on_no_note(before: State, after: State) -> Bool {
  every id: Text {
    reader = private_rows.read_as(id)
    if before.notes.row(id)?.read(reader) is some(note)
        and not note.is_blank()
        and before.parties.row(id)?.read(reader) is some(was)
        and after.parties.row(id)?.read(reader) is some(party) {
      party.name == was.name or party.email == was.email
    }
  }
}

// Whether no dish that's in a pot tonight or later has been given another name or vegetarian mark.
pub spec fn keeps_what_was_ordered(before: State, after: State, now: Moment) -> Bool {
  every id: Text {
    if after.dishes.row(id) is some(entry) { is_as_ordered(before, id, entry.dish, now) }
  }
}

pub spec fn is_as_ordered(db: State, id: Str, dish: Dish, now: Moment) -> Bool {
  (db.dishes.row(id) is some(entry) and is_same_food(entry.dish, dish)) or every date: Date {
    if riad_time.today(now) <= date and db.nights.row(date) is some(night) {
      every _, pot in night.pots { pot.dish_id != id or is_same_food(pot.dish, dish) }
    }
  }
}

pub spec fn is_same_food(one: Dish, other: Dish) -> Bool {
  one.name == other.name and one.is_vegetarian == other.is_vegetarian
}

// Whether everyone has just the orders that they had, in the same pots.
pub spec fn keeps_every_order(before: State, after: State) -> Bool {
  every date: Date {
    if before.nights.row(date) is some(was) {
      after.nights.row(date) is some(night) and has_same_orders(was, night)
    }
  }
}

// The same, except for this party's orders on the nights that aren't part of their stay.
pub spec fn only_releases(before: State, after: State, stay_id: Str) -> Bool {
  every date: Date {
    if before.nights.row(date) is some(was) {
      after.nights.row(date) is some(night)
        and (identical(was, night)
          or (after.people_staying(stay_id, date) == 0 and spares_others(was, night, stay_id)))
    }
  }
}

// Whether a party has a person for each portion that night, unless it has closed.
pub spec fn fits_stay(db: State, stay_id: Str, date: Date, now: Moment) -> Bool {
  night = db.nights.row(date) else return true
  not riad_time.is_open(date, now)
    or night.portions_for(stay_id) <= db.people_staying(stay_id, date)
}

// What a proof needs to know of the host's changes that go through many nights: they touch only
// open ones, and give nobody a new dish or more portions.
pub spec fn only_adjusts_open_nights(before: State, after: State, now: Moment) -> Bool {
  every date: Date {
    match (before.nights.row(date), after.nights.row(date)) {
      (some(was), some(night)) =>
        identical(was, night) or (riad_time.is_open(date, now) and adds_nothing(after, was, night))
      (was, night) => was is none and night is none
    }
  }
}

spec fn adds_nothing(db: State, was: Night, night: Night) -> Bool {
  has_no_new_dish(was, night)
    and only_revises(db, was, night)
    and every stay_id: Text { night.portions_for(stay_id) <= was.portions_for(stay_id) }
}

// Whether each pot was on before, and has its dish either as it was or as the menu now gives it.
pub spec fn only_revises(db: State, was: Night, night: Night) -> Bool {
  every id, pot in night.pots {
    was.pots.get(id) is some(earlier)
      and (pot.dish == earlier.dish or db.dishes.row(pot.dish_id)?.dish == pot.dish)
  }
}

// Whether each pot either was on just as it is, or is a new one of an offered dish.
pub spec fn starts_only_offers(db: State, was: Night, night: Night) -> Bool {
  every id, pot in night.pots {
    was_on(was, id, pot) or (not was.pots.has(id) and db.offers(pot.dish_id, pot.dish))
  }
}

// Whether the party is eating out that night just if `is_out`, and all others are as they were.
pub spec fn sets_eating_out(
  before: State,
  after: State,
  stay_id: Str,
  date: Date,
  is_out: Bool,
) -> Bool {
  after.nights_out.differs_only_at(before.nights_out, stay_id) and every day: Date {
    after.is_eating_out(stay_id, day)
      == if day == date { is_out } else { before.is_eating_out(stay_id, day) }
  }
}

// Whether the party is still eating out on just those nights that its stay still has.
pub spec fn keeps_nights_out(before: State, after: State, stay_id: Str) -> Bool {
  after.nights_out.differs_only_at(before.nights_out, stay_id) and every date: Date {
    after.is_eating_out(stay_id, date)
      == (before.is_eating_out(stay_id, date) and after.people_staying(stay_id, date) > 0)
  }
}
