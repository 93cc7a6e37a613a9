// The host's book of who is staying, and when.
import calls
import fields
import time { Date }
import server/backend { After, Now, Staff, Tx }
import server/members
import server/password_reset
import server/private_rows { Private }
import ./access
import ./account_mail
import ./riad_time
import ./state { database, State }
import ./stay { max_nights, Party, PartyName, PartySize, Room, Stay }

pub data Booking {
  name: PartyName,
  email: Text? = none,
  room: Room = "",
  party_size: PartySize = 2,
  arrival: Date,
  departure: Date,
}

pub type Status = staying | expected | left
pub data ListedStay { key id: Text, booking: Booking, status: Status }

pub ListedStay is fields.Fields

export query list(host: Staff, db: State, now: Now, with_past: Bool) -> List<ListedStay> {
  var listed = List<ListedStay>()
  for row in db.stays.all() {
    (id, saved) = (row.key(), row.value())
    status = status_on(riad_time.today(now), saved)
    if status is :left and not with_past { continue }
    listed.push(ListedStay { id, booking: booking_of(db, host, id, saved), status })
  }

  listed
}

fn status_on(today: Date, saved: Stay) -> Status {
  if saved.includes(today) { :staying } else if today < saved.arrival { :expected } else { :left }
}

fn booking_of(db: State, host: Staff, id: Str, saved: Stay) -> Booking {
  Party { name, room, email, .. } = access.party(db, host.id, host.role, id)
  Stay { party_size, arrival, departure, .. } = saved
  Booking { name, email, room, party_size, arrival, departure }
}

// Returns the new stay's id. A transaction can't read the mail settings, so that's done first.
export mutation add(_: Staff, booking: Booking) -> After<NewStay, Text> {
  if booking.email is not none { account_mail.check_can_send() }
  After(NewStay { booking })
}

data NewStay { booking: Booking }

NewStay is backend.Change {
  fn save(self, host: Staff, edit db: State, edit tx: Tx) -> Text {
    if @booking.departure <= riad_time.today(tx.now) {
      fail calls.invalid("That stay is already over.")
    }

    id = tx.new_id()
    save_booking(host, edit db, edit tx, id, @booking)
    id
  }
}

fn save_booking(host: Staff, edit db: State, edit tx: Tx, id: Str, booking: Booking) {
  Booking { name, email, room, party_size, arrival, departure } = booking
  check_dates(arrival, departure)
  guest_id = find_or_invite(host, edit db, edit tx, booking)
  db.stays.put(id, Stay { guest_id, arrival, departure, party_size })
  db.parties.put(id, Private(id, Party { name, room, email }))
}

fn check_dates(arrival: Date, departure: Date) {
  nights = time.days_between(arrival, departure)
  if nights < 1 {
    fail calls.invalid("They have to leave after the day they arrive.")
  }

  if nights > max_nights {
    fail calls.invalid("A stay can be up to {max_nights} nights.")
  }
}

// Returns the account that has the booking's address. A returning guest already has one.
fn find_or_invite(host: Staff, edit db: State, edit tx: Tx, booking: Booking) -> Text? {
  email = try booking.email
  if tx.members.by_name(email) is some(known) and not known.invited { return known.id }

  guest = password_reset.invite(edit tx, email, members.as_staff(host), database)
  db.names.put(guest.id, booking.name)
  guest.id
}
