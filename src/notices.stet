// Telling the parties that have a dish that its description has changed.
import calls { Seen }
import time { Date }
import server/backend { Staff, Tx }
import server/jobs { Queue }
import ./access
import ./dish { Dish }
import ./notice { Notice, Telling }
import ./notice_mail { Letter, Letters }
import ./notice_specs { has_dinner_of, has_notice, will_eat }
import ./state { State }

// Call this in the change that gives the menu this dish, whose description until now `was`.
pub fn tell_diners(edit db: State, edit tx: Tx, id: Str, was: Str, dish: Dish, can_mail: Bool) {
  claim if dish.description == was {
    identical(db.notices, old db.notices)
  } else {
    has_notice(db, id, dish.description, can_mail, tx.now)
  }

  if dish.description == was { return }
  parties = parties_to_tell(db, id, can_mail, tx.now)
  for stay_id, telling in parties {
    if not telling.is_mailed { continue }
    (nights, dish_name) = (telling.nights, name_in_pot(db, id, telling.nights[0]))
    letter = Letter { stay_id, dish_id: id, dish_name, nights, was, now: dish.description }
    Letters {}.add(edit tx, stay_id, letter)
  }

  db.notices.put(id, Notice { dish_name: dish.name, description: dish.description, parties })
}

pub fn forget(edit db: State, dish_id: Str) { db.notices.remove(dish_id) }

fn parties_to_tell(db: State, dish_id: Str, can_mail: Bool, now: Moment) -> Map<Text, Telling> {
  claim every stay_id: Text {
    every date: Date {
      (result.get(stay_id) is some(telling) and telling.nights.has(date))
        == will_eat(db, dish_id, stay_id, date, now)
    }
  }

  claim every stay_id, telling in result {
    not telling.nights.is_empty()
      and telling.is_mailed == (can_mail and db.stays.row(stay_id)?.guest_id is not none)
  }

  var found = Map<Text, Telling>()
  dinners = db.nights_from_today(now)
    .flat_map(date => diners_on(db, dish_id, date).map(id => (Text(id), date)))
  for done, (stay_id, date) in dinners {
    invariant every id: Text {
      every day: Date {
        (found.get(id) is some(telling) and telling.nights.has(day))
          == dinners[..done].has((id, day))
      }
    }

    invariant every id, telling in found {
      not telling.nights.is_empty()
        and telling.is_mailed == (can_mail and db.stays.row(id)?.guest_id is not none)
    }

    is_mailed = can_mail and db.stays.get(stay_id)?.guest_id is not none
    edit telling = found.get_or_insert(stay_id, Telling { nights: [], is_mailed })
    if not telling.nights.has(date) { telling.nights.push(date) }
  }

  found
}

// Those who have this dish that night and are still staying. A party is listed for each of its
// pots.
fn diners_on(db: State, dish_id: Str, date: Date) -> List<Text> {
  claim every stay_id: Text {
    result.has(stay_id) == has_dinner_of(db, dish_id, stay_id, date)
  }

  db.night(date).parties_having(dish_id).filter(stay_id => db.people_staying(stay_id, date) > 0)
}

// Diners know a dish by its pot's name, which isn't the menu's if the clock was set back past a
// renaming.
fn name_in_pot(db: State, dish_id: Str, date: Date) -> Text {
  db.night(date).pots.values().first_where(pot => pot.dish_id == dish_id)?.dish.name
    else panic("someone has it that night")
}

pub data ListedParty { key stay_id: Text, name: Text, room: Text, telling: Telling }

pub data ListedNotice {
  key dish_id: Text,
  dish_name: Text,
  description: Text,
  parties: List<ListedParty>,
}

// The notices that no host has seen to yet.
export query list(host: Staff, db: State) -> List<ListedNotice> {
  db.notices.all()
    .to_list()
    .map(((id, notice)) => listed(db, host, id, notice))
    .filter(notice => not notice.parties.is_empty())
}

export mutation dismiss(host: Staff, edit db: State, seen: Seen<ListedNotice>) {
  id = seen.value.dish_id
  saved = db.notices.get(id) else fail calls.not_found()
  seen.check_unchanged(listed(db, host, id, saved))
  db.notices.put(id, Notice { ..saved, parties: Map() })
}

// A party that has since been canceled is left out.
fn listed(db: State, host: Staff, dish_id: Str, notice: Notice) -> ListedNotice {
  var parties = List<ListedParty>()
  for stay_id, telling in notice.parties {
    if not db.stays.has(stay_id) { continue }
    party = access.party(db, host.id, host.role, stay_id)
    parties.push(ListedParty { stay_id, name: party.name, room: party.room, telling })
  }

  ListedNotice { dish_id, dish_name: notice.dish_name, description: notice.description, parties }
}
