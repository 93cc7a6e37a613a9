// The host's list of dishes, and their edits to it. offers.stet has what guests are offered of it.
import calls { Edit, Seen }
import time { Date }
import unicode
import server/backend { After, Staff, Tx }
import ./change_specs {
  is_as_ordered, is_same_food, keeps_every_order, keeps_what_was_ordered, only_adjusts_open_nights,
}
import ./classic_dishes { classic_dishes }
import ./dish { Dish }
import ./line_specs { nights_obey_rules }
import ./mail_settings
import ./night { Misfit }
import ./notice_specs { has_notice }
import ./notices
import ./removed_dishes { Opening }
import ./riad_time
import ./state { MenuEntry, State }

pub data MenuDish { key id: Text, dish: Dish, is_offered: Bool }

pub fn MenuDish.new(id: Str, entry: MenuEntry) -> MenuDish {
  MenuDish { id, dish: entry.dish, is_offered: entry.is_offered }
}

export query list(_: Staff, db: State) -> List<MenuDish> {
  db.dishes.all().map(row => MenuDish(row.key(), row.value()))
}

// A transaction can't read the mail settings, so that's done first.
export mutation add(_: Staff, dish: Dish) -> After<NewDish, ()> {
  After(NewDish { dish, can_mail: mail_settings.can_send() })
}

data NewDish { dish: Dish, can_mail: Bool }

NewDish is backend.Change {
  // If the dish was removed while it's still in a pot, adding it again counts as editing it.
  fn save(self, _: Staff, edit db: State, edit tx: Tx) {
    claim only_adjusts_open_nights(old db, db, tx.now) and keeps_every_order(old db, db)
    claim keeps_what_was_ordered(old db, db, tx.now)

    Opening { id, last_heard } = removed_dishes.make_way_for(edit db, edit tx, @dish.name)
    put_on_menu(edit db, id, MenuEntry { dish: @dish }, tx.now)
    revise_open_pots(edit db, id, @dish, tx.now)
    if last_heard is some(was) {
      notices.tell_diners(edit db, edit tx, id, was.description, @dish, @can_mail)
    }
  }
}

// Gives a new riad a menu to start from. A classic that's still in a pot comes back as it was.
export mutation add_classics(_: Staff, edit db: State, edit tx: Tx) {
  for classic in classic_dishes {
    invariant keeps_what_was_ordered(old db, db, tx.now)

    if id_named(db, classic.name) is not none { continue }
    Opening { id, last_heard } = removed_dishes.make_way_for(edit db, edit tx, classic.name)
    put_on_menu(edit db, id, MenuEntry { dish: last_heard else classic }, tx.now)
  }
}

export mutation update(_: Staff, id: Text, change: Edit<Dish>) -> After<ChangedDish, Dish> {
  After(ChangedDish { id, change, can_mail: mail_settings.can_send() })
}

data ChangedDish { id: Text, change: Edit<Dish>, can_mail: Bool }

ChangedDish is backend.Change {
  fn save(self, _: Staff, edit db: State, edit tx: Tx) -> Dish {
    claim only_adjusts_open_nights(old db, db, tx.now) and keeps_every_order(old db, db)
    claim keeps_what_was_ordered(old db, db, tx.now)
    claim if succeeds { nights_obey_rules(old db, db, true) }
    claim if succeeds {
      every date: Date { is_revised(db, @id, result, date, tx.now) }
    }

    claim if succeeds {
      if (old db).dishes.row(@id)?.dish.description == result.description {
        identical(db.notices, old db.notices)
      } else {
        has_notice(db, @id, result.description, @can_mail, tx.now)
      }
    }

    entry = find(db, @id)
    dish = @change.over(entry.dish)
    put_on_menu(edit db, @id, MenuEntry { ..entry, dish }, tx.now)
    revise_open_pots(edit db, @id, dish, tx.now)
    notices.tell_diners(edit db, edit tx, @id, entry.dish.description, dish, @can_mail)
    dish
  }
}

// Guests choose a dish by its name and its vegetarian mark, so those are fixed while it's in a pot
// tonight or later, even one that has closed.
fn put_on_menu(edit db: State, id: Str, entry: MenuEntry, now: Moment) {
  claim if succeeds { is_as_ordered(old db, id, entry.dish, now) }
  claim if (old db).dishes.row(id) is some(saved) and is_same_food(saved.dish, entry.dish) {
    succeeds
  }

  (was, dish) = (db.dishes.get(id)?.dish, entry.dish)
  if was?.name != dish.name { check_name_is_free(db, id, dish.name, now) }
  if was?.name != dish.name or was?.is_vegetarian != dish.is_vegetarian {
    check_matches_pots(db, id, dish, now)
  }

  db.dishes.put(id, entry)
}

fn check_name_is_free(db: State, id: Str, name: Str, now: Moment) {
  if id_named(db, name) is some(other) and other != id {
    fail calls.invalid("That dish is already on the menu.")
  }

  if db.pots_from_today(now).any(pot => pot.dish_id != id and pot.dish.is_named(name)) {
    fail calls.invalid("Guests have chosen another dish that has that name.")
  }
}

// `Pot.revise` refuses this too, but it never sees tonight's pots after noon, and this does.
fn check_matches_pots(db: State, id: Str, dish: Dish, now: Moment) {
  claim if succeeds { is_as_ordered(db, id, dish, now) }

  clash = db.nights_from_today(now).first_where(date => db.night(date).pots.any((_, pot) => {
    pot.dish_id == id
      and (pot.dish.name != dish.name or pot.dish.is_vegetarian != dish.is_vegetarian)
  }))

  if clash is some(date) { fail explain(:different_dish, date) }
}

fn revise_open_pots(edit db: State, id: Str, dish: Dish, now: Moment) {
  proved require db.dishes.row(id)?.dish == dish
  claim only_adjusts_open_nights(old db, db, now) and keeps_every_order(old db, db)
  claim if succeeds {
    every date: Date { is_revised(db, id, dish, date, now) }
  }

  dates = db.nights_from_today(now)
  for done, date in dates {
    invariant every i in 0..done { is_revised(db, id, dish, dates[i], now) }
    invariant only_adjusts_open_nights(old db, db, now) and keeps_every_order(old db, db)

    var night = db.open_night(date, now) else continue
    if not night.pots.any((_, pot) => pot.dish_id == id) { continue }
    night.revise(id, dish) catch why { fail explain(why, date) }
    db.nights.put(date, night)
  }
}

// Whether each of that night's pots of a dish has it as it's given here, unless the night has
// closed.
spec fn is_revised(db: State, id: Str, dish: Dish, date: Date, now: Moment) -> Bool {
  night = db.nights.row(date) else return true
  not riad_time.is_open(date, now)
    or every _, pot in night.pots { pot.dish_id != id or pot.dish == dish }
}

fn explain(misfit: Misfit, date: Date) -> calls.CallError {
  day = riad_time.in_words(date)
  calls.invalid(match misfit {
    :different_dish => "Guests have chosen this for {day}, so you can't change its name or whether it's vegetarian. Add a dish with another name instead."
    :too_small(ordered) => "A pot of this for {day} already has {ordered} portions ordered."
  })
}

export mutation set_offered(_: Staff, edit db: State, id: Text, is_offered: Bool) {
  claim identical(db.nights, old db.nights)

  db.dishes.put(id, MenuEntry { ..find(db, id), is_offered })
}

export mutation remove(_: Staff, edit db: State, seen: Seen<MenuDish>) {
  claim identical(db.nights, old db.nights)

  id = seen.value.id
  seen.check_unchanged(MenuDish(id, find(db, id)))
  db.dishes.remove(id)
}

pub fn find(db: State, id: Str) -> MenuEntry {
  db.dishes.get(id) else fail calls.not_found("That dish has been removed from the menu.")
}

fn id_named(db: State, name: Str) -> Text? {
  (id, _) = try db.dishes.find(it => it.name, unicode.name_key(name))
  id
}
