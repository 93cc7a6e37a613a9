// What the cook has to prepare.
import fields
import time { Date }
import server/backend { Now, User }
import ./access
import ./dish { Dish }
import ./night { PotCount }
import ./riad_time
import ./state { State }

// Some of one party's people, who are either having a dish or have ordered nothing.
pub data Diners { key stay_id: Text, name: Text, room: Text, note: Text, people: Int }

pub Diners is fields.Fields

pub data PotToCook { key id: Text, dish: Dish, portions: Int, diners: List<Diners> }
pub data NightTotal { date: Date, portions: Int, pot_count: Int }

pub data Sheet {
  date: Date,
  today: Date,
  is_open: Bool,
  pot_count: PotCount,
  portions: Int,
  pots: List<PotToCook>,
  without_dinner: List<Diners>,
  week: List<NightTotal>,
  may_manage: Bool,
}

// With no date, this is tonight's.
export query sheet(user: User, db: State, now: Now, wanted: Date?) -> Sheet {
  access.check_works_here(user)
  today = riad_time.today(now)
  date = wanted else today
  night = db.night(date)
  pots = night.pots.map((id, pot) => PotToCook {
    id,
    dish: pot.dish,
    portions: pot.portions(),
    diners: pot.orders.map((stay_id, portions) => diners(db, user, stay_id, portions)),
  })

  Sheet {
    date,
    today,
    is_open: riad_time.is_open(date, now),
    pot_count: night.pot_count,
    portions: night.portions(),
    pots,
    without_dinner: without_dinner(db, user, date),
    week: week_with(date, today).map(day => total_for(db, day)),
    may_manage: access.is_host(user),
  }
}

fn diners(db: State, user: User, stay_id: Str, people: Int) -> Diners {
  party = access.party(db, user.id, user.role, stay_id)
  note = access.note(db, user.id, user.role, stay_id)
  Diners { stay_id, name: party.name, room: party.room, note, people }
}

fn without_dinner(db: State, user: User, date: Date) -> List<Diners> {
  night = db.night(date)
  var found = List<Diners>()
  for stay_id in db.stays_leaving_after(date) {
    people = db.people_staying(stay_id, date) - night.portions_for(stay_id)
    if people > 0 { found.push(diners(db, user, stay_id, people)) }
  }

  found
}

// Weeks are counted from today, so that the cook first sees tonight and the six nights after it.
fn week_with(date: Date, today: Date) -> List<Date> {
  position = time.days_between(today, date).floor_mod(7)
  List.filled_by(7, i => i - position).filter_map(offset => date.plus_days(offset))
}

fn total_for(db: State, date: Date) -> NightTotal {
  night = db.night(date)
  NightTotal { date, portions: night.portions(), pot_count: night.pot_count }
}
