// What a party sees of dinner. It says how full each pot is, and never who else is in it.
import calls { Edit }
import time { Date }
import server/backend { Now, Tx, User }
import server/private_rows { Private }
import ./access
import ./current_line
import ./dish { Dish }
import ./eating_out { Stake }
import ./line { Choice }
import ./line_specs { waiting_for }
import ./menu { MenuDish }
import ./night { Night }
import ./offer_specs {
  fits_instead, is_on_offer, is_warning_for, is_worth_starting, may_order, shows_shared_pot,
}
import ./offers
import ./orders { Order }
import ./requests { OwnRequest }
import ./riad_time
import ./state { State }
import ./stay { Note, Stay }

pub data OwnStay { key id: Text, arrival: Date }

// Those that aren't over yet, soonest first.
export query my_stays(user: User, db: State, now: Now) -> List<OwnStay> {
  access.own_stays(db, user)
    .filter(((_, booked)) => booked.departure > riad_time.today(now))
    .map(((id, booked)) => OwnStay { id, arrival: booked.arrival })
    .sorted_by(it => it.arrival)
}

// `dishes` names what the party has ordered.
pub data PlannedNight {
  date: Date,
  is_open: Bool,
  dishes: List<Text>,
  is_waiting: Bool,
  is_eating_out: Bool,
}

pub data Plan { name: Text, party_size: Int, note: Note, today: Date, nights: List<PlannedNight> }

export query plan(user: User, db: State, now: Now, stay_id: Text) -> Plan {
  booked = access.stay(db, user.id, user.role, stay_id)
  party = access.party(db, user.id, user.role, stay_id)
  note = access.note(db, user.id, user.role, stay_id)
  nights = booked.nights().map(date => PlannedNight {
    date,
    is_open: riad_time.is_open(date, now),
    dishes: dishes_ordered(db.night(date), stay_id),
    is_waiting: current_line.has(db, stay_id, date),
    is_eating_out: db.is_eating_out(stay_id, date),
  })

  Plan {
    name: party.name,
    party_size: booked.party_size,
    note,
    today: riad_time.today(now),
    nights,
  }
}

// A note can be changed after noon too, since the cook should hear of an allergy at any time.
export mutation set_note(edit db: State, edit tx: Tx, stay_id: Text, change: Edit<Note>) -> Note {
  claim if succeeds {
    db.notes.row(stay_id)?.read(private_rows.read_as(stay_id)) == result
  }

  claim db.notes.differs_only_at(old db.notes, stay_id)

  _ = access.stay(db, tx.user_id, tx.role, stay_id)
  note = change.over(access.note(db, tx.user_id, tx.role, stay_id))
  db.notes.put(stay_id, Private(stay_id, note))
  note
}

fn dishes_ordered(night: Night, stay_id: Str) -> List<Text> {
  var names = List<Text>()
  for _, pot in night.pots {
    if pot.orders.has(stay_id) and not names.has(pot.dish.name) { names.push(pot.dish.name) }
  }

  names
}

// `portions` is what everyone has ordered, and `order` is this party's share of that. `switches`
// are the dishes that they could have instead.
pub data SharedPot {
  dish: Dish,
  menu_now_says: Text?,
  portions: Int,
  order: Order,
  switches: List<MenuDish>,
}

// The first `place` in line is 1. `to_confirm` has each of its dishes that has changed, as it now
// reads.
pub data Waiting { request: OwnRequest, place: Int, to_confirm: List<Choice> }

// `undecided` is how many of the party have no portion yet, whether or not they're waiting.
pub data NightMenu {
  stay_id: Text,
  date: Date,
  is_open: Bool,
  undecided: Int,
  free_pots: Int,
  pots: List<SharedPot>,
  to_start: List<MenuDish>,
  to_wait_for: List<MenuDish>,
  waiting: Waiting?,
  is_eating_out: Bool,
  stake: Stake,
}

export query night_menu(
  user: User,
  db: State,
  now: Now,
  stay_id: Text,
  wanted: Date?,
) -> NightMenu {
  claim succeeds == may_order(db, user.id, user.role, stay_id)
  claim if succeeds {
    saved = db.saved_night(result.date)
    people = db.people_staying(stay_id, result.date)
    result.stay_id == stay_id
      and people > 0
      and result.is_open == riad_time.is_open(result.date, now)
      and result.undecided == max(0, people - saved.portions_for(stay_id))
      and result.free_pots == saved.pot_count - saved.pots.size
      and result.pots.map(pot => pot.order.pot_id) == saved.pots.keys()
      and every pot in result.pots { shows_shared_pot(pot, saved, stay_id) }
  }

  claim if succeeds and wanted is some(asked) and db.people_staying(stay_id, asked) > 0 {
    result.date == asked
  }

  claim if succeeds {
    every shown in result.pots {
      db.saved_night(result.date).pots.get(shown.order.pot_id) is some(pot)
        and is_warning_for(db, pot, result.date == riad_time.today(now), shown.menu_now_says)
    }
  }

  claim if succeeds and not result.to_wait_for.is_empty() {
    result.is_open and result.to_wait_for == offers.to_wait_for(db, db.saved_night(result.date))
  }

  claim if succeeds {
    (result.waiting?.request.portions else 0) == waiting_for(db, result.date, stay_id)
  }

  claim if succeeds {
    result.is_eating_out == db.is_eating_out(stay_id, result.date)
  }

  // It offers just these dishes to start and to switch to. offer_proofs.stet shows that the server
  // accepts each one.
  claim if succeeds {
    every offer: MenuDish {
      result.to_start.has(offer)
        == (result.is_open
          and is_on_offer(db, offer)
          and is_worth_starting(db.saved_night(result.date), offer, result.undecided))
    }
  }

  claim if succeeds {
    every pot in result.pots {
      every offer: MenuDish {
        pot.switches.has(offer)
          == (result.is_open
            and is_on_offer(db, offer)
            and fits_instead(db.saved_night(result.date), pot.order.pot_id, stay_id, offer))
      }
    }
  }

  booked = access.stay(db, user.id, user.role, stay_id)
  date = night_to_show(booked, wanted, now)
  night = db.night(date)
  is_open = riad_time.is_open(date, now)
  undecided = max(0, booked.party_size - night.portions_for(stay_id))
  pots = night.pots.map((pot_id, pot) => SharedPot {
    dish: pot.dish,
    menu_now_says: offers.now_says(db, pot, date == riad_time.today(now)),
    portions: pot.portions(),
    order: Order { pot_id, portions: pot.portions_for(stay_id) },
    switches: if is_open { dishes_to_switch_to(db, night, pot_id, stay_id) } else { [] },
  })

  to_start = if is_open { dishes_to_start(db, night, undecided) } else { [] }
  NightMenu {
    stay_id,
    date,
    is_open,
    undecided,
    free_pots: night.free_pots(),
    pots,
    to_start,
    to_wait_for: if is_open and undecided > 0 { offers.to_wait_for(db, night) } else { [] },
    waiting: waiting_on(db, date, stay_id, is_open),
    is_eating_out: db.is_eating_out(stay_id, date),
    stake: eating_out.stake_of(db, stay_id, date),
  }
}

fn waiting_on(db: State, date: Date, stay_id: Str, is_open: Bool) -> Waiting? {
  claim (result?.request.portions else 0) == waiting_for(db, date, stay_id)

  line = current_line.on(db, date)
  (request, position) = (try line.get(stay_id), try line.position(stay_id))
  to_confirm = if is_open { offers.changed_since_read(db, db.night(date), request) } else { [] }
  Waiting { request: OwnRequest(request), place: position + 1, to_confirm }
}

// Unless they ask for another of their nights, a party sees the one that's nearest to today.
fn night_to_show(booked: Stay, wanted: Date?, now: Moment) -> Date {
  claim booked.includes(result)
  claim if wanted is some(date) and booked.includes(date) { result == date }

  target = wanted else riad_time.today(now)
  booked.nights().min_by(night => time.days_between(night, target).abs())
    else panic("a stay has a night")
}

// A dish that's on is offered again only if its pots can't feed the rest of the party.
fn dishes_to_start(db: State, night: Night, undecided: Size) -> List<MenuDish> {
  claim every offer: MenuDish {
    result.has(offer) == (is_on_offer(db, offer) and is_worth_starting(night, offer, undecided))
  }

  if undecided == 0 or night.free_pots() == 0 { return [] }
  offers.all_offered(db).filter(offer => night.pot_with_room(offer.id, undecided) is none)
}

// A party that's alone in a pot frees it by leaving, and so may have any dish.
fn dishes_to_switch_to(db: State, night: Night, pot_id: Str, stay_id: Str) -> List<MenuDish> {
  claim every offer: MenuDish {
    result.has(offer) == (is_on_offer(db, offer) and fits_instead(night, pot_id, stay_id, offer))
  }

  pot = night.pots.get(pot_id) else return []
  portions = pot.orders.get(stay_id) else return []
  has_free_pot = night.free_pots() > 0 or pot.orders.size == 1
  offers.all_offered(db).filter(offer => {
    can_start = has_free_pot and portions <= offer.dish.portions_per_pot
    offer.id != pot.dish_id and (can_start or night.pot_with_room(offer.id, portions) is not none)
  })
}
