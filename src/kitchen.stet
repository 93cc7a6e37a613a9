// What the cook has to prepare.
import fields
import time { Date }
import server/backend { Now, User }
import ./access
import ./current_line
import ./dish { Dish }
import ./kitchen_specs {
  are_labeled, are_marked, has_warnings, is_labeled, is_marked, knows_diners, knows_guests,
  knows_party, people_counted, people_in, people_in_line, shows_pot_to_cook, shows_pots_to_cook,
  shows_total, works_here,
}
import ./line { Request }
import ./line_specs { parties_waiting, waiting_for }
import ./night { Night, Pot, PotCount }
import ./offer_specs { is_warning_for }
import ./offers
import ./riad_time
import ./seating
import ./state { State }

// Some of one party's people, who are having a dish, are waiting for one, or have ordered nothing.
pub data Diners { key stay_id: Text, name: Text, room: Text, note: Text, people: Int }

pub Diners is fields.Fields

pub data PotToCook {
  key id: Text,
  dish: Dish,
  menu_now_says: Text?,
  portions: Int,
  diners: List<Diners>,
}

// `dishes` are in order of preference. The party has `to_confirm` those that have changed.
pub data InLine { diners: Diners, dishes: List<Text>, to_confirm: List<Text> }

// `waiting` counts people, and is 0 once the night has closed.
pub data NightTotal { date: Date, portions: Int, pot_count: Int, waiting: Int }

// Why a party won't eat all that's cooked for it.
pub type Mark = no_longer_staying | now_party_of(people: Int)

// Those with no portion and no request are either `without_dinner` or `eating_out`. A party that
// said it after noon may be in a pot or the line instead, and `parties_out` has those too.
pub data Sheet {
  date: Date,
  today: Date,
  is_open: Bool,
  pot_count: PotCount,
  portions: Int,
  pots: List<PotToCook>,
  marks: Map<Text, Mark>,  // by stay id
  line: List<InLine>,
  one_more_pot_seats: Int,  // people
  without_dinner: List<Diners>,
  eating_out: List<Diners>,
  parties_out: Set<Text>,  // by stay id
  week: List<NightTotal>,
  may_manage: Bool,
}

// With no date, this is tonight's.
export query sheet(user: User, db: State, now: Now, wanted: Date?) -> Sheet {
  spec shown = wanted else riad_time.today(now)
  spec saved = db.saved_night(shown)
  claim if succeeds { works_here(user) }
  claim if works_here(user) and knows_diners(db, saved) and knows_guests(db) { succeeds }
  claim if succeeds {
    result.date == shown
      and result.is_open == riad_time.is_open(shown, now)
      and result.pot_count == saved.pot_count
      and shows_pots_to_cook(result.pots, saved)
      and result.portions == result.pots.sum(pot => pot.portions)
  }

  // Each person who is staying is counted once. A party has more portions than people only if its
  // stay was cut after the night closed, and the cook still makes those.
  claim if succeeds {
    every stay_id: Text {
      people_counted(result, stay_id)
        == max(db.people_staying(stay_id, shown), saved.portions_for(stay_id))
    }
  }

  // Each line has its own party's name, room and note.
  claim if succeeds {
    (every pot in result.pots { are_labeled(db, pot.diners) })
      and (every waiting in result.line { is_labeled(db, waiting.diners) })
      and are_labeled(db, result.without_dinner)
      and are_labeled(db, result.eating_out)
  }

  // A party that's eating out is never still to choose, and nobody else is said to be eating out.
  claim if succeeds {
    (every party in result.without_dinner { not db.is_eating_out(party.stay_id, shown) })
      and (every party in result.eating_out { db.is_eating_out(party.stay_id, shown) })
      and every stay_id: Text {
        result.parties_out.has(stay_id)
          == (db.is_eating_out(stay_id, shown) and db.people_staying(stay_id, shown) > 0)
      }
  }

  claim if succeeds {
    result.line.map(it => it.diners.stay_id) == parties_waiting(db, shown) and every stay_id: Text {
      people_in_line(result.line, stay_id) == waiting_for(db, shown, stay_id)
    }
  }

  claim if succeeds {
    has_warnings(db, result.pots, saved, shown == riad_time.today(now))
  }

  claim if succeeds {
    if shown == riad_time.today(now) {
      are_marked(db, shown, result.marks)
    } else {
      result.marks.is_empty()
    }
  }

  claim if succeeds {
    every total in result.week { shows_total(total, db.saved_night(total.date)) }
  }

  access.check_works_here(user)
  today = riad_time.today(now)
  date = wanted else today
  night = db.night(date)
  is_open = riad_time.is_open(date, now)
  Unplaced { without_dinner, eating_out } = take unplaced_on(db, user, date)
  Sheet {
    date,
    today,
    is_open,
    pot_count: night.pot_count,
    portions: night.portions(),
    pots: pots_to_cook(db, user, night, date == today),
    marks: if date == today { marks_for(db, date) } else { Map() },
    line: line_on(db, user, date, is_open),
    one_more_pot_seats: if is_open { seated_by_one_more_pot(db, date) } else { 0 },
    without_dinner,
    eating_out,
    parties_out: parties_out(db, date),
    week: week_with(date, today).map(day => total_for(db, day, now)),
    may_manage: access.is_host(user),
  }
}

fn pots_to_cook(db: State, user: User, night: Night, is_tonight: Bool) -> List<PotToCook> {
  claim if works_here(user) and knows_diners(db, night) { succeeds }
  claim if succeeds {
    shows_pots_to_cook(result, night) and every pot in result { are_labeled(db, pot.diners) }
  }

  claim if succeeds { has_warnings(db, result, night, is_tonight) }
  claim if succeeds { result.sum(pot => pot.portions) == night.portions() }
  claim if succeeds {
    every stay_id: Text {
      result.sum(pot => people_in(pot.diners, stay_id)) == night.portions_for(stay_id)
    }
  }

  night.pots.map((id, pot) => pot_to_cook(db, user, id, pot, is_tonight))
}

fn pot_to_cook(db: State, user: User, id: Str, pot: Pot, is_tonight: Bool) -> PotToCook {
  claim if works_here(user) and (every stay_id, _ in pot.orders { knows_party(db, stay_id) }) {
    succeeds
  }

  claim if succeeds {
    result.id == id
      and result.portions == pot.portions()
      and shows_pot_to_cook(result, pot)
      and are_labeled(db, result.diners)
      and is_warning_for(db, pot, is_tonight, result.menu_now_says)
  }

  claim if succeeds {
    every stay_id: Text {
      people_in(result.diners, stay_id) == pot.portions_for(stay_id)
    }
  }

  lines = pot.orders.map((stay_id, portions) => diners(db, user, stay_id, portions))
  menu_now_says = offers.now_says(db, pot, is_tonight)
  PotToCook { id, dish: pot.dish, menu_now_says, portions: pot.portions(), diners: lines }
}

fn diners(db: State, user: User, stay_id: Str, people: Int) -> Diners {
  claim if works_here(user) and knows_party(db, stay_id) { succeeds }
  claim if succeeds {
    result.stay_id == stay_id and result.people == people and is_labeled(db, result)
  }

  party = access.party(db, user.id, user.role, stay_id)
  note = access.note(db, user.id, user.role, stay_id)
  Diners { stay_id, name: party.name, room: party.room, note, people }
}

// The night is final at noon, but its stays can still be cut or canceled.
fn marks_for(db: State, date: Date) -> Map<Text, Mark> {
  claim are_marked(db, date, result)

  night = db.night(date)
  var marks = Map<Text, Mark>()
  stay_ids = night.pots.values().flat_map(pot => pot.orders.keys())
  for done, stay_id in stay_ids {
    invariant every id: Text {
      if stay_ids[..done].has(id) {
        is_marked(db, date, id, marks.get(id))
      } else {
        not marks.has(id)
      }
    }

    people = db.people_staying(stay_id, date)
    if people >= night.portions_for(stay_id) { continue }
    marks[stay_id] = if people == 0 { :no_longer_staying } else { :now_party_of(people) }
  }

  marks
}

fn line_on(db: State, user: User, date: Date, is_open: Bool) -> List<InLine> {
  claim if works_here(user) and knows_guests(db) { succeeds }
  claim if succeeds {
    result.map(it => it.diners.stay_id) == parties_waiting(db, date)
      and every waiting in result { is_labeled(db, waiting.diners) }
  }

  claim if succeeds {
    every stay_id: Text {
      people_in_line(result, stay_id) == waiting_for(db, date, stay_id)
    }
  }

  (night, line) = (db.night(date), current_line.on(db, date))
  prove every id: Text { (line.get(id)?.portions else 0) == waiting_for(db, date, id) }
  prove every id, _ in line { db.stays.row(id) is not none }
  var listed = List<InLine>()
  stay_ids = line.keys()
  for done, stay_id in stay_ids {
    invariant listed.map(it => it.diners.stay_id) == stay_ids[..done]
    invariant every waiting in listed { is_labeled(db, waiting.diners) }
    invariant every id: Text {
      people_in_line(listed, id)
        == if stay_ids[..done].has(id) { waiting_for(db, date, id) } else { 0 }
    }

    listed.push(in_line(db, user, night, stay_id, line[stay_id], is_open))
  }

  listed
}

fn in_line(
  db: State,
  user: User,
  night: Night,
  id: Str,
  request: Request,
  is_open: Bool,
) -> InLine {
  claim if works_here(user) and knows_party(db, id) { succeeds }
  claim if succeeds {
    result.diners.stay_id == id
      and result.diners.people == request.portions
      and is_labeled(db, result.diners)
  }

  changed = if is_open { offers.changed_since_read(db, night, request) } else { [] }
  InLine {
    diners: diners(db, user, id, request.portions),
    dishes: request.choices.map(
      it => Text(offers.as_it_reads(db, night, it.dish_id)?.name else it.name)
    ),
    to_confirm: changed.map(it => Text(it.name)),
  }
}

fn seated_by_one_more_pot(db: State, date: Date) -> Int {
  (night, line) = (db.night(date), current_line.to_serve(db, date))
  pot_count = PotCount.of(night.pot_count + 1) else return 0
  var larger = Night { ..night, pot_count }
  _ = seating.serve(db.dishes, edit larger, line, "trial")
  larger.portions() - night.portions()
}

// The people who have no portion and no request. Each party is in one of the lists at most.
data Unplaced { without_dinner: List<Diners>, eating_out: List<Diners> }

fn unplaced_on(db: State, user: User, date: Date) -> Unplaced {
  claim if works_here(user) and knows_guests(db) { succeeds }
  claim if succeeds {
    are_labeled(db, result.without_dinner) and are_labeled(db, result.eating_out)
  }

  claim if succeeds {
    (every party in result.without_dinner { not db.is_eating_out(party.stay_id, date) })
      and every party in result.eating_out { db.is_eating_out(party.stay_id, date) }
  }

  claim if succeeds {
    every stay_id: Text {
      (staying_in, out) =
        (people_in(result.without_dinner, stay_id), people_in(result.eating_out, stay_id))
      (if db.is_eating_out(stay_id, date) { staying_in } else { out }) == 0
        and staying_in + out + waiting_for(db, date, stay_id)
          == max(0, db.people_staying(stay_id, date) - db.saved_night(date).portions_for(stay_id))
    }
  }

  (night, line) = (db.night(date), current_line.on(db, date))
  var without_dinner = List<Diners>(), eating_out = List<Diners>()
  for stay_id in Set.of(db.stays_leaving_after(date)) {
    waiting = line.get(stay_id)?.portions else 0
    people = db.people_without_portion(stay_id, date, night) - waiting
    if people <= 0 { continue }
    party = diners(db, user, stay_id, people)
    if db.is_eating_out(stay_id, date) {
      eating_out.push(party)
    } else {
      without_dinner.push(party)
    }
  }

  Unplaced { without_dinner, eating_out }
}

fn parties_out(db: State, date: Date) -> Set<Text> {
  claim every id: Text {
    result.has(id) == (db.is_eating_out(id, date) and db.people_staying(id, date) > 0)
  }

  Set.of(db.stays_leaving_after(date))
    .filter(id => db.is_eating_out(id, date) and db.people_staying(id, date) > 0)
}

// Weeks are counted from today, so that the cook first sees tonight and the six nights after it.
fn week_with(date: Date, today: Date) -> List<Date> {
  position = time.days_between(today, date).floor_mod(7)
  List.filled_by(7, i => i - position).filter_map(offset => date.plus_days(offset))
}

fn total_for(db: State, date: Date, now: Moment) -> NightTotal {
  night = db.night(date)
  waiting = if riad_time.is_open(date, now) { people_waiting(db, date) } else { 0 }
  NightTotal { date, portions: night.portions(), pot_count: night.pot_count, waiting }
}

fn people_waiting(db: State, date: Date) -> Int {
  current_line.on(db, date).values().sum(request => Int(request.portions))
}
