// Telling the parties that have a dish that its description has changed.
import calls { Seen }
import time { Date }
import server/backend { Staff }
import ./access
import ./dish { Description, Dish }
import ./notice { Notice, Telling }
import ./state { State }

// Call this in the change that gives the menu this dish, whose description until now `was`.
pub fn tell_diners(edit db: State, id: Str, was: Description, dish: Dish, now: Moment) {
  if dish.description == was { return }
  var parties = Map<Text, Telling>()
  for stay_id, nights in nights_ordered(db, id, now) {
    parties[stay_id] = Telling { nights, is_mailed: false }
  }

  db.notices.put(id, Notice { dish_name: dish.name, description: dish.description, parties })
}

// The nights of their stay on which each party has this dish, from tonight on.
fn nights_ordered(db: State, dish_id: Str, now: Moment) -> Map<Text, List<Date>> {
  var found = Map<Text, List<Date>>()
  for date in db.nights_from_today(now) {
    for stay_id in Set.of(db.night(date).parties_having(dish_id)) {
      if db.people_staying(stay_id, date) > 0 { found.get_or_insert(stay_id, []).push(date) }
    }
  }

  found
}

pub data ListedParty { key stay_id: Text, name: Text, room: Text, telling: Telling }

pub data ListedNotice {
  key dish_id: Text,
  dish_name: Text,
  description: Text,
  parties: List<ListedParty>,
}

// The notices that no host has seen to yet.
export query list(host: Staff, db: State) -> List<ListedNotice> {
  db.notices.all()
    .to_list()
    .map(((id, notice)) => listed(db, host, id, notice))
    .filter(notice => not notice.parties.is_empty())
}

export mutation dismiss(host: Staff, edit db: State, seen: Seen<ListedNotice>) {
  id = seen.value.dish_id
  saved = db.notices.get(id) else fail calls.not_found()
  seen.check_unchanged(listed(db, host, id, saved))
  db.notices.put(id, Notice { ..saved, parties: Map() })
}

// A party that has since been canceled is left out.
fn listed(db: State, host: Staff, dish_id: Str, notice: Notice) -> ListedNotice {
  var parties = List<ListedParty>()
  for stay_id, telling in notice.parties {
    if not db.stays.has(stay_id) { continue }
    party = access.party(db, host.id, host.role, stay_id)
    parties.push(ListedParty { stay_id, name: party.name, room: party.room, telling })
  }

  ListedNotice { dish_id, dish_name: notice.dish_name, description: notice.description, parties }
}
