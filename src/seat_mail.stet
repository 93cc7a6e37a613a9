// The mail that tells a party that the line has seated it. It's sent after the change is saved.
import server/backend { Tx }
import server/jobs
import ../share/descriptions { quoted }
import ./account_mail
import ./line { Seat }
import ./mail_settings
import ./notice_mail
import ./riad_time
import ./state { database, State }

pub data SeatLetters {}

pub SeatLetters is jobs.Queue {
  name = "seats"
  Value = Seat
}

// Sends them until the server stops.
pub fn send_letters() {
  // allow(mass-assignment): Only this server writes its jobs.
  SeatLetters {}.run(database, :one_peer, send, hand_over_unless_sent)
}

// Any change can seat a party, and a change can't read the mail settings. So it's only here that a
// site which can't send email leaves the telling to the host.
fn send(job: jobs.Job<Seat>) -> Bool {
  if not account_mail.can_send() { return false }
  latest = database.state().notices.get(job.value.dish.dish_id)?.description
  subject = "Dinner at the riad: a place has come free for you"
  notice_mail.send_to(
    mail_settings.mailer(),
    job,
    job.value.stay_id,
    subject,
    text_of(job.value, latest),
  )
}

fn hand_over_unless_sent(edit db: State, edit tx: Tx, seat: Seat, is_sent: Bool) {
  if not is_sent { db.untold_seats.insert(tx.new_id(), seat) }
}

// Mail can be held up, so it ends with the `latest` description.
fn text_of(seat: Seat, latest: Text?) -> Text {
  portions = seat.portions.with_noun("portion", "portions")
  since = match latest {
    some(words) if words != seat.dish.description => "\n\nIt has since changed to:\n{quoted(words)}"
    else => ""
  }

  """
    You were on the waiting list for {riad_time.in_words(seat.date)}.
    You now have {portions} of {seat.dish.name}.

    Its description is:
    {quoted(seat.dish.description)}{since}

    This is an ordinary order, so you can change it until noon that day.

    """
}
