// The mail that tells a party of a dish's new description. It's sent after the edit is saved, so
// trouble with it can't stop the edit.
import json { Json }
import smtp
import time { Date }
import server/backend { Tx }
import server/jobs
import server/mail
import ../share/descriptions { quoted }
import ./mail_settings { Mailer }
import ./notice { Telling }
import ./riad_time
import ./state { database, State }

// `dish_name` is what the party ordered it as.
pub data Letter {
  stay_id: Text,
  dish_id: Text,
  dish_name: Text,
  nights: List<Date>,
  was: Text,
  now: Text,
}

pub Letter is Json { is_saved = true }

pub data Letters {}

pub Letters is jobs.Queue {
  name = "notices"
  Value = Letter
}

// Sends them until the server stops. account_mail.stet logs what's wrong with the settings.
pub fn send_letters() {
  mailer = mail_settings.mailer() catch _ { return }
  Letters {}.run(database, :one_peer, job => send(mailer, job), hand_over_unless_sent)
}

fn send(mailer: Mailer, job: jobs.Job<Letter>) -> Bool {
  subject = "Dinner at the riad: a dish that you've ordered has changed"
  text = text_of(job.value, database.state().notices.get(job.value.dish_id)?.description)
  send_to(mailer, job, job.value.stay_id, subject, text)
}

// Returns false if the mail will never be sent. If this fails, the job is tried again later.
pub fn send_to<T>(mailer: Mailer, job: jobs.Job<T>, stay_id: Str, subject: Str, text: Str) -> Bool {
  address = address_of(stay_id) else return false
  message = smtp.Mail {
    sender: smtp.Mailbox { name: "", address: mailer.sender },
    to: [smtp.Mailbox { name: "", address }],
    subject,
    text,
  }

  verdict = mail.try_send_smtp(mailer.relay, job.idempotency_key, message)
  if verdict is :give_up(_, _) or job.is_last_try { return verdict is :done(_) }
  jobs.require_sent(verdict)
  true
}

// The host was told that this party is being mailed, so a mail that can't go has to come back.
fn hand_over_unless_sent(edit db: State, edit _tx: Tx, letter: Letter, is_sent: Bool) {
  if is_sent { return }
  _ = db.notices.update(letter.dish_id, notice => {
    telling = Telling { nights: letter.nights, is_mailed: false }
    notice.parties.get_or_insert(letter.stay_id, telling).is_mailed = false
  })
}

// This is read at each try, so that the mail follows a correction. A stay's account has its
// address, and asking that keeps this file away from the party's name, room and note.
fn address_of(stay_id: Str) -> smtp.Address? {
  booked = try database.state().stays.get(stay_id)
  account = try database.members().get(try booked.guest_id)
  smtp.Address.parse_international(account.name)
}

// Mail that's held up can arrive in any order, so each ends with the `latest` description.
fn text_of(letter: Letter, latest: Text?) -> Text {
  since = match latest {
    some(words) if words != letter.now => "\n\nIt has changed again since, to:\n{quoted(words)}"
    else => ""
  }

  """
    You've ordered {letter.dish_name} for {listed(letter.nights)}.
    Its description has changed.

    It said:
    {quoted(letter.was)}

    It now says:
    {quoted(letter.now)}{since}

    Your order is as it was. If the dish no longer suits you, please tell your host.

    """
}

fn listed(nights: [Date]) -> Text {
  days = nights.map(night => riad_time.in_words(night))
  if days.size < 2 { return days.join("") }
  "{days[..days.size - 1].join(", ")} and {days[days.size - 1]}"
}
