// The rule about telling diners of a new description. rules.stet lists it.
import time { Date }
import server/saved_state { Tx }
import ./night { Pot }
import ./state { State }

// A party that the line then seats has read the new description already.
pub fn new_description_has_notice(before: State, after: State, edit tx: Tx) {
  diners_are_told = after.dishes.all_changes(before.dishes, (id, _, row) => {
    entry = row else return true
    tells_diners(before, after, id, entry.dish.description, tx.now)
  })

  tx.guard_rule("a new description has a notice for each party that has the dish", diners_are_told)
}

// Whether, if this description is new, its notice lists each party that has the dish on a night of
// their stay, tonight or later.
fn tells_diners(before: State, after: State, id: Str, description: Str, now: Moment) -> Bool {
  if not is_news(before, id, description, now) { return true }
  notice = after.notices.get(id)
  after.nights_from_today(now).all(date => {
    pots_of(after, id, date).all(pot => pot.orders.all((stay_id, _) => {
      after.people_staying(stay_id, date) == 0
        or (notice is some(sent)
          and sent.description == description
          and sent.parties.get(stay_id) is some(telling)
          and telling.nights.has(date))
    }))
  })
}

fn is_news(db: State, id: Str, description: Str, now: Moment) -> Bool {
  if db.dishes.get(id) is some(entry) { return entry.dish.description != description }
  if db.notices.get(id) is some(notice) { return notice.description != description }
  db.nights_from_today(now).all(date => {
    pots_of(db, id, date).all(pot => pot.dish.description != description)
  })
}

fn pots_of(db: State, dish_id: Str, date: Date) -> List<Pot> {
  db.night(date).pots.values().filter(pot => pot.dish_id == dish_id)
}
