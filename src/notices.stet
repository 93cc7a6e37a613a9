// Telling the parties that have a dish that its description has changed.
import calls { Seen }
import time { Date }
import server/backend { Staff, Tx }
import server/jobs { Queue }
import ./access
import ./dish { Dish }
import ./notice { Notice, Telling }
import ./notice_mail { Letter, Letters }
import ./state { State }

// Call this in the change that gives the menu this dish, whose description until now `was`.
pub fn tell_diners(edit db: State, edit tx: Tx, id: Str, was: Str, dish: Dish, can_mail: Bool) {
  now = dish.description
  if now == was { return }
  var parties = Map<Text, Telling>()
  for stay_id, nights in nights_ordered(db, id, tx.now) {
    is_mailed = can_mail and db.stays.get(stay_id)?.guest_id is not none
    parties[stay_id] = Telling { nights, is_mailed }
    if is_mailed {
      dish_name = name_in_pot(db, id, nights[0])
      Letters {}.add(edit tx, stay_id, Letter { stay_id, dish_id: id, dish_name, nights, was, now })
    }
  }

  db.notices.put(id, Notice { dish_name: dish.name, description: now, parties })
}

// After noon the host can rename a dish, and tonight's diners still know it by its pot's name.
fn name_in_pot(db: State, dish_id: Str, date: Date) -> Text {
  db.night(date).pots.values().first_where(pot => pot.dish_id == dish_id)?.dish.name
    else panic("someone has it that night")
}

// The nights of their stay on which each party has this dish, from tonight on.
fn nights_ordered(db: State, dish_id: Str, now: Moment) -> Map<Text, List<Date>> {
  var found = Map<Text, List<Date>>()
  for date in db.nights_from_today(now) {
    for stay_id in Set.of(db.night(date).parties_having(dish_id)) {
      if db.people_staying(stay_id, date) > 0 { found.get_or_insert(stay_id, []).push(date) }
    }
  }

  found
}

pub data ListedParty { key stay_id: Text, name: Text, room: Text, telling: Telling }

pub data ListedNotice {
  key dish_id: Text,
  dish_name: Text,
  description: Text,
  parties: List<ListedParty>,
}

// The notices that no host has seen to yet.
export query list(host: Staff, db: State) -> List<ListedNotice> {
  db.notices.all()
    .to_list()
    .map(((id, notice)) => listed(db, host, id, notice))
    .filter(notice => not notice.parties.is_empty())
}

export mutation dismiss(host: Staff, edit db: State, seen: Seen<ListedNotice>) {
  id = seen.value.dish_id
  saved = db.notices.get(id) else fail calls.not_found()
  seen.check_unchanged(listed(db, host, id, saved))
  db.notices.put(id, Notice { ..saved, parties: Map() })
}

// A party that has since been canceled is left out.
fn listed(db: State, host: Staff, dish_id: Str, notice: Notice) -> ListedNotice {
  var parties = List<ListedParty>()
  for stay_id, telling in notice.parties {
    if not db.stays.has(stay_id) { continue }
    party = access.party(db, host.id, host.role, stay_id)
    parties.push(ListedParty { stay_id, name: party.name, room: party.room, telling })
  }

  ListedNotice { dish_id, dish_name: notice.dish_name, description: notice.description, parties }
}
