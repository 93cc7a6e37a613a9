// The mail that tells a party that the line has seated it. It's sent after the change is saved.
import server/backend { Tx }
import server/jobs
import ../share/descriptions { quoted }
import ./guest_mail { Outcome }
import ./line { Seat }
import ./mail_settings
import ./riad_time
import ./seat_notices { Dinner }
import ./state { database, State }

pub data SeatLetters {}

pub SeatLetters is jobs.Queue {
  name = "seats"
  Value = Seat
}

// Sends them until the server stops.
pub fn send_letters() {
  // allow(mass-assignment): Only this server writes its jobs.
  SeatLetters {}.run(database, :one_peer, send, hand_over)
}

fn send(job: jobs.Job<Seat>) -> Outcome {
  seat = job.value
  dinner = seat_notices.dinner_for(database.state(), seat) else {
    // A stay that loses a closed night keeps its portions, and has to be told if it gets the night
    // back. The host's list leaves the seat out until then.
    return if is_still_cooked_for(seat) { :left_to_host } else { :no_longer_needed }
  }

  // Any change can seat a party, and a change can't read the mail settings, so that's done here.
  if not mail_settings.can_send() { return :left_to_host }
  subject = "Dinner at the riad: a place has come free for you"
  guest_mail.send(mail_settings.mailer(), job, seat.stay_id, subject, text_of(seat, dinner))
}

fn is_still_cooked_for(seat: Seat) -> Bool {
  database.state().night(seat.date).parties_having(seat.dish.dish_id).has(seat.stay_id)
}

fn hand_over(edit db: State, edit tx: Tx, seat: Seat, outcome: Outcome) {
  if outcome is :left_to_host { db.untold_seats.insert(tx.new_id(), seat) }
}

// Mail can be held up, so it gives the dinner as it is now, and ends with the latest description.
fn text_of(seat: Seat, dinner: Dinner) -> Text {
  portions = dinner.portions.with_noun("portion", "portions")
  since = if dinner.description == seat.dish.description {
    ""
  } else {
    "\n\nIt has since changed to:\n{quoted(dinner.description)}"
  }

  """
    You were on the waiting list for {riad_time.in_words(seat.date)}.
    You now have {portions} of {dinner.dish_name}.

    Its description is:
    {quoted(seat.dish.description)}{since}

    This is an ordinary order, so you can change it until noon that day.

    """
}
