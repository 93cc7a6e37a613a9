// The host's book of who is staying, and when.
import calls { Edit, Seen }
import fields
import time { Date }
import server/backend { After, Now, Staff, Tx }
import server/members
import server/password_reset
import server/private_rows { Private }
import ./access
import ./change_specs { fits_stay, keeps_nights_out, only_adjusts_open_nights, only_releases }
import ./mail_settings
import ./riad_time
import ./state { database, State }
import ./stay { max_nights, Party, PartyName, PartySize, Room, Stay }

pub data Booking {
  name: PartyName,
  email: Text? = none,
  room: Room = "",
  party_size: PartySize = 2,
  arrival: Date,
  departure: Date,
}

pub type Status = staying | expected | left
pub data ListedStay { key id: Text, booking: Booking, status: Status }

pub ListedStay is fields.Fields

export query list(host: Staff, db: State, now: Now, with_past: Bool) -> List<ListedStay> {
  ids = if with_past { db.stays.all().keys() } else { db.stays_leaving_after(riad_time.today(now)) }
  ids.map(id => listed(db, host, id, now))
}

fn listed(db: State, host: Staff, id: Str, now: Moment) -> ListedStay {
  saved = access.stay(db, host.id, host.role, id)
  status = status_on(riad_time.today(now), saved)
  ListedStay { id, booking: booking_of(db, host, id, saved), status }
}

fn status_on(today: Date, saved: Stay) -> Status {
  if saved.includes(today) { :staying } else if today < saved.arrival { :expected } else { :left }
}

fn booking_of(db: State, host: Staff, id: Str, saved: Stay) -> Booking {
  Party { name, room, email, .. } = access.party(db, host.id, host.role, id)
  Stay { party_size, arrival, departure, .. } = saved
  Booking { name, email, room, party_size, arrival, departure }
}

// Returns the new stay's id. A transaction can't read the mail settings, so that's done first.
export mutation add(_: Staff, booking: Booking) -> After<NewStay, Text> {
  After(NewStay { booking, can_mail: mail_settings.can_send() })
}

data NewStay { booking: Booking, can_mail: Bool }

NewStay is backend.Change {
  fn save(self, host: Staff, edit db: State, edit tx: Tx) -> Text {
    if @booking.departure <= riad_time.today(tx.now) {
      fail calls.invalid("That stay is already over.")
    }

    id = tx.new_id()
    if db.parties.has(id) { panic("a new id is in use") }
    guest_id = find_or_invite(host, edit tx, @booking.email, @can_mail)
    save_booking(edit db, id, @booking, guest_id)
    id
  }
}

export mutation update(_: Staff, id: Text, change: Edit<Booking>) -> After<ChangedStay, Booking> {
  After(ChangedStay { id, change, can_mail: mail_settings.can_send() })
}

data ChangedStay { id: Text, change: Edit<Booking>, can_mail: Bool }

ChangedStay is backend.Change {
  fn save(self, host: Staff, edit db: State, edit tx: Tx) -> Booking {
    claim only_releases(old db, db, @id) and db.stays.differs_only_at(old db.stays, @id)
    claim if succeeds {
      every date: Date { fits_stay(db, @id, date, tx.now) }
    }

    claim if succeeds { keeps_nights_out(old db, db, @id) }

    saved = access.stay(db, host.id, host.role, @id)
    was = booking_of(db, host, @id, saved)
    booking = @change.over(was)
    if booking.name != was.name and booking.email != was.email and has_note(db, host, @id) {
      fail calls.invalid(
        "This stay has a note for the cook, so you can't change both its name and its address. If it's another party, cancel the stay and add a new one. Otherwise, correct one at a time."
      )
    }

    guest_id = if booking.email == was.email {
      saved.guest_id
    } else {
      find_or_invite(host, edit tx, booking.email, @can_mail)
    }

    save_booking(edit db, @id, booking, guest_id)
    release_orders(edit db, @id, tx.now)
    release_nights_out(edit db, @id)
    booking
  }
}

fn has_note(db: State, host: Staff, id: Str) -> Bool {
  not access.note(db, host.id, host.role, id).is_blank()
}

export mutation cancel(host: Staff, edit db: State, edit tx: Tx, seen: Seen<ListedStay>) {
  claim only_releases(old db, db, seen.value.id)
  claim db.stays.differs_only_at(old db.stays, seen.value.id)
  claim if succeeds {
    every date: Date { fits_stay(db, seen.value.id, date, tx.now) }
  }

  claim if succeeds { keeps_nights_out(old db, db, seen.value.id) }
  claim db.parties.differs_only_at(old db.parties, seen.value.id)
    and db.notes.differs_only_at(old db.notes, seen.value.id)
  claim if succeeds {
    db.stays.row(seen.value.id) is none
      and (db.has_no_orders(seen.value.id)
        or (identical(db.parties, old db.parties) and identical(db.notes, old db.notes)))
  }

  id = seen.value.id
  seen.check_unchanged(listed(db, host, id, tx.now))
  db.stays.remove(id)
  release_orders(edit db, id, tx.now)
  db.nights_out.remove(id)

  // The cook's sheet for a night that has closed still needs their name and their note.
  if db.nights.all().values().all(night => night.portions_for(id) == 0) {
    db.parties.remove(id)
    db.notes.remove(id)
  }
}

// Takes a party out of the open nights that are no longer theirs. If they're only fewer, the host
// has to say whose portion goes.
fn release_orders(edit db: State, id: Str, now: Moment) {
  claim only_adjusts_open_nights(old db, db, now) and only_releases(old db, db, id)
  claim if succeeds {
    every date: Date { fits_stay(db, id, date, now) }
  }

  dates = db.nights_from_today(now)
  for done, date in dates {
    invariant every i in 0..done { fits_stay(db, id, dates[i], now) }
    invariant only_adjusts_open_nights(old db, db, now) and only_releases(old db, db, id)

    var night = db.open_night(date, now) else continue
    (portions, people) = (night.portions_for(id), db.people_staying(id, date))
    if portions <= people { continue }
    if people > 0 {
      fail calls.invalid(
        "They have ordered {portions} portions for {riad_time.in_words(date)}. Change that order first."
      )
    }

    night.leave_every_pot(id)
    db.nights.put(date, night)
  }
}

fn release_nights_out(edit db: State, id: Str) {
  dates = db.nights_out.get(id) else return
  kept = dates.filter(date => db.people_staying(id, date) > 0)
  db.nights_out.put(id, kept)
}

fn save_booking(edit db: State, id: Str, booking: Booking, guest_id: Text?) {
  Booking { name, email, room, party_size, arrival, departure } = booking
  check_dates(arrival, departure)
  db.stays.put(id, Stay { guest_id, arrival, departure, party_size })
  db.parties.put(id, Private(id, Party { name, room, email }))
}

fn check_dates(arrival: Date, departure: Date) {
  nights = time.days_between(arrival, departure)
  if nights < 1 {
    fail calls.invalid("They have to leave after the day they arrive.")
  }

  if nights > max_nights {
    fail calls.invalid("A stay can be up to {max_nights} nights.")
  }
}

// Returns the account that has this address. A returning guest already has one.
fn find_or_invite(host: Staff, edit tx: Tx, address: Text?, can_mail: Bool) -> Text? {
  email = try address
  if tx.members.by_name(email) is some(known) {
    if known.disabled {
      fail calls.invalid("That address's account is disabled. Enable it in People first.")
    }

    if not known.invited { return known.id }
  }

  if not can_mail {
    fail calls.invalid("This site can't send email yet, so leave the address blank.")
  }

  password_reset.invite(edit tx, email, members.as_staff(host), database).id
}
