// The mail that tells a party that the line has seated it. It's sent after the change is saved.
import server/backend { Tx }
import server/jobs
import ../share/descriptions { quoted }
import ./account_mail
import ./line { Seat }
import ./mail_settings
import ./notice_mail
import ./riad_time
import ./seat_notices { Dinner }
import ./state { database, State }

pub data SeatLetters {}

pub SeatLetters is jobs.Queue {
  name = "seats"
  Value = Seat
}

// Sends them until the server stops.
pub fn send_letters() {
  // allow(mass-assignment): Only this server writes its jobs.
  SeatLetters {}.run(database, :one_peer, send, hand_over_unless_sent)
}

// Returns false to leave the telling to the host. Any change can seat a party, and a change can't
// read the mail settings, so it's only here that a site which can't send email does that.
fn send(job: jobs.Job<Seat>) -> Bool {
  seat = job.value
  dinner = seat_notices.dinner_for(database.state(), seat) else return is_given_up(seat)
  if not account_mail.can_send() { return false }
  subject = "Dinner at the riad: a place has come free for you"
  notice_mail.send_to(mail_settings.mailer(), job, seat.stay_id, subject, text_of(seat, dinner))
}

// A stay that loses a closed night keeps its portions, and has to be told if it gets the night
// back.
fn is_given_up(seat: Seat) -> Bool {
  not database.state().night(seat.date).parties_having(seat.dish.dish_id).has(seat.stay_id)
}

fn hand_over_unless_sent(edit db: State, edit tx: Tx, seat: Seat, is_sent: Bool) {
  if not is_sent { db.untold_seats.insert(tx.new_id(), seat) }
}

// Mail can be held up, so it gives the dinner as it is now, and ends with the latest description.
fn text_of(seat: Seat, dinner: Dinner) -> Text {
  portions = dinner.portions.with_noun("portion", "portions")
  since = if dinner.description == seat.dish.description {
    ""
  } else {
    "\n\nIt has since changed to:\n{quoted(dinner.description)}"
  }

  """
    You were on the waiting list for {riad_time.in_words(seat.date)}.
    You now have {portions} of {dinner.dish_name}.

    Its description is:
    {quoted(seat.dish.description)}{since}

    This is an ordinary order, so you can change it until noon that day.

    """
}
