// How many pots the cook has. The host can't take away one that guests are in.
import calls { Edit }
import time { Date }
import server/backend { Staff, Tx }
import ./night { Night, PotCount }
import ./night_rules { keeps_every_order, only_adjusts_open_nights }
import ./past_counts
import ./riad_time
import ./state { State }

export query usual(_: Staff, db: State) -> PotCount { db.usual_pot_count }

export mutation set_usual(
  _: Staff,
  edit db: State,
  edit tx: Tx,
  change: Edit<PotCount>,
) -> PotCount {
  claim keeps_every_order(old db, db)

  count = change.over(db.usual_pot_count)
  for date in db.nights_from_today(tx.now) {
    invariant only_adjusts_open_nights(old db, db, tx.now) and keeps_every_order(old db, db)

    night = db.open_night(date, tx.now) else continue
    if not night.has_own_count { db.nights.put(date, with_count(night, date, count)) }
  }

  last_closed = riad_time.last_closed(tx.now).day_number()
  past_counts.retire(edit db.past_counts, db.usual_pot_count, last_closed)
  db.usual_pot_count = count
  count
}

// A night that's given the usual number goes back to following it.
export mutation set_for_night(
  _: Staff,
  edit db: State,
  edit tx: Tx,
  date: Date,
  change: Edit<PotCount>,
) -> PotCount {
  claim identical(db.saved_night(date).pots, (old db).saved_night(date).pots)
  claim db.nights.differs_only_at(old db.nights, date)

  riad_time.check_open(date, tx.now)
  count = change.over(db.night(date).pot_count)
  var night = with_count(db.night(date), date, count)
  night.has_own_count = count != db.usual_pot_count
  db.nights.put(date, night)
  count
}

fn with_count(night: Night, date: Date, pot_count: PotCount) -> Night {
  claim succeeds == (night.pots.size <= pot_count)
  claim never panics

  if night.pots.size > pot_count {
    claimed = night.pots.size.with_noun("pot", "pots")
    fail calls.invalid(
      "Guests have claimed {claimed} for {riad_time.in_words(date)}. Change their orders first."
    )
  }

  Night { ..night, pot_count }
}
