// The mail that tells a party of a dish's new description. It's sent after the edit is saved, so
// trouble with it can't stop the edit.
import json { Json }
import time { Date }
import server/backend { Tx }
import server/jobs
import ../share/descriptions { quoted }
import ./guest_mail { Outcome }
import ./mail_settings { Mailer }
import ./notice { Telling }
import ./riad_time
import ./state { database, State }

// `dish_name` is what the party ordered it as. `was` and `now` are its old and new descriptions.
pub data Letter {
  stay_id: Text,
  dish_id: Text,
  dish_name: Text,
  nights: List<Date>,
  was: Text,
  now: Text,
}

pub Letter is Json { is_saved = true }

pub data Letters {}

pub Letters is jobs.Queue {
  name = "notices"
  Value = Letter
}

// Sends them until the server stops. account_mail.stet logs what's wrong with the settings.
pub fn send_letters() {
  mailer = mail_settings.mailer() catch _ { return }
  Letters {}.run(database, :one_peer, job => send(mailer, job), hand_over)
}

fn send(mailer: Mailer, job: jobs.Job<Letter>) -> Outcome {
  subject = "Dinner at the riad: a dish that you've ordered has changed"
  text = text_of(job.value, database.state().notices.get(job.value.dish_id)?.description)
  guest_mail.send(mailer, job, job.value.stay_id, subject, text)
}

// The host was told that this party is being mailed, so a mail that can't go has to come back.
fn hand_over(edit db: State, edit _tx: Tx, letter: Letter, outcome: Outcome) {
  if outcome is not :left_to_host { return }
  _ = db.notices.update(letter.dish_id, notice => {
    telling = Telling { nights: letter.nights, is_mailed: false }
    notice.parties.get_or_insert(letter.stay_id, telling).is_mailed = false
  })
}

// Mail that's held up can arrive in any order, so each ends with the `latest` description.
fn text_of(letter: Letter, latest: Text?) -> Text {
  since = match latest {
    some(words) if words != letter.now => "\n\nIt has changed again since, to:\n{quoted(words)}"
    else => ""
  }

  """
    You've ordered {letter.dish_name} for {listed(letter.nights)}.
    Its description has changed.

    It said:
    {quoted(letter.was)}

    It now says:
    {quoted(letter.now)}{since}

    Your order is as it was. If the dish no longer suits you, please tell your host.

    """
}

fn listed(nights: [Date]) -> Text {
  days = nights.map(night => riad_time.in_words(night))
  if days.size < 2 { return days.join("") }
  "{days[..days.size - 1].join(", ")} and {days[days.size - 1]}"
}
