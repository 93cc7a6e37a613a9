// Mailing a stay's guest from a queue. notice_mail.stet and seat_mail.stet say what to send.
import smtp
import server/jobs
import server/mail
import ./mail_settings { Mailer }
import ./state { database }

// How a queued mail ends. If it's left to the host, they're shown the party to tell in person.
pub type Outcome = sent | no_longer_needed | left_to_host

// If this fails, the job is tried again later. A mail that can never go is left to the host.
pub fn send<T>(mailer: Mailer, job: jobs.Job<T>, stay_id: Str, subject: Str, text: Str) -> Outcome {
  address = address_of(stay_id) else return :left_to_host
  message = smtp.Mail {
    sender: smtp.Mailbox { name: "", address: mailer.sender },
    to: [smtp.Mailbox { name: "", address }],
    subject,
    text,
  }

  verdict = mail.try_send_smtp(mailer.relay, job.idempotency_key, message)
  if verdict is :give_up(_, _) or (job.is_last_try and verdict is not :done(_)) {
    return :left_to_host
  }

  jobs.require_sent(verdict)
  :sent
}

// This is read at each try, so that the mail follows a correction. A stay's account has its
// address, and asking that keeps this file away from the party's name, room and note.
fn address_of(stay_id: Str) -> smtp.Address? {
  booked = try database.state().stays.get(stay_id)
  account = try database.members().get(try booked.guest_id)
  smtp.Address.parse_international(account.name)
}
