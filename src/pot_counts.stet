// How many pots the cook has. The host can't take away one that guests are in.
import calls { Edit }
import time { Date }
import server/backend { Staff, Tx }
import ./change_specs { keeps_every_order, only_adjusts_open_nights }
import ./night { Night, PotCount }
import ./past_counts
import ./riad_time
import ./state { State }

export query usual(_: Staff, db: State) -> PotCount { db.usual_pot_count }

export mutation set_usual(
  _: Staff,
  edit db: State,
  edit tx: Tx,
  change: Edit<PotCount>,
) -> PotCount {
  claim keeps_every_order(old db, db)

  // Each open night has the new number, unless it has its own.
  claim if succeeds {
    db.usual_pot_count == result and every date: Date {
      was = (old db).saved_night(date)
      if riad_time.is_open(date, tx.now) { is_recounted(was, db.saved_night(date), result) }
    }
  }

  count = change.over(db.usual_pot_count)
  dates = db.nights_from_today(tx.now)
  for done, date in dates {
    invariant every other: Date {
      if (old db).nights.row(other) is some(was) and db.nights.row(other) is some(saved) {
        is_due = riad_time.is_open(other, tx.now) and dates[..done].has(other)
        if is_due { is_recounted(was, saved, count) } else { identical(was, saved) }
      }
    }

    invariant only_adjusts_open_nights(old db, db, tx.now) and keeps_every_order(old db, db)

    night = db.open_night(date, tx.now) else continue
    if not night.has_own_count { db.nights.put(date, with_count(night, date, count)) }
  }

  last_closed = riad_time.last_closed(tx.now).day_number()
  past_counts.retire(edit db.past_counts, db.usual_pot_count, last_closed)
  db.usual_pot_count = count
  count
}

spec fn is_recounted(was: Night, night: Night, usual: PotCount) -> Bool {
  night.has_own_count == was.has_own_count
    and night.pot_count == if was.has_own_count { was.pot_count } else { usual }
}

// A night that's given the usual number goes back to following it.
export mutation set_for_night(
  _: Staff,
  edit db: State,
  edit tx: Tx,
  date: Date,
  change: Edit<PotCount>,
) -> PotCount {
  claim identical(db.saved_night(date).pots, (old db).saved_night(date).pots)
  claim db.nights.differs_only_at(old db.nights, date)
  claim if succeeds {
    saved = db.saved_night(date)
    saved.pot_count == result and saved.has_own_count == (result != db.usual_pot_count)
  }

  riad_time.check_open(date, tx.now)
  count = change.over(db.night(date).pot_count)
  var night = with_count(db.night(date), date, count)
  night.has_own_count = count != db.usual_pot_count
  db.nights.put(date, night)
  count
}

fn with_count(night: Night, date: Date, pot_count: PotCount) -> Night {
  claim succeeds == (night.pots.size <= pot_count)
  claim never panics

  if night.pots.size > pot_count {
    claimed = night.pots.size.with_noun("pot", "pots")
    fail calls.invalid(
      "Guests have claimed {claimed} for {riad_time.in_words(date)}. Change their orders first."
    )
  }

  Night { ..night, pot_count }
}
