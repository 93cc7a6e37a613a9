import calls { Seen }
import server/scenarios { checkpoint, wait }
import ./helpers {
  checked_in, describe_lamb, edit_stay, host_with_menu, lamb, listed_for_descriptions, mails_to,
  march, start_pot, walnuts,
}
import ./main { play }
import ./notices
import ./stays { Booking }

with scenarios

expect listed([march(1), march(2), march(3)]) == "March 1, March 2 and March 3"

test "a relay that's down doesn't stop the edit, and the mail outlasts a crash" {
  play(() => {
    host = host_with_menu()
    start_pot(host, checked_in("Ann"), lamb, 2)
    scenarios.set_peer("smtp", :down)
    since = checkpoint()
    describe_lamb(host, walnuts)
    expect mails_to("Ann", since).is_empty() and listed_for_descriptions(host) == [("Ann", true)]
    scenarios.kill()
    scenarios.start([])
    scenarios.set_peer("smtp", :ok)
    wait(15m)
    expect mails_to("Ann", since).size == 1 and listed_for_descriptions(host) == [("Ann", true)]
  })
}

test "a mail that can't be sent comes back to the host, though they were done with it" {
  play(() => {
    (host, ann) = (host_with_menu(), checked_in("Ann"))
    start_pot(host, ann, lamb, 2)
    scenarios.set_peer("smtp", :down)
    describe_lamb(host, walnuts)
    host.send(Server.notices.dismiss(Seen.of(host.send(Server.notices.list())[0])))
    match each("refused", "no address", "given up") {
      "refused" => scenarios.set_peer("smtp", :status(550))
      "no address" => edit_stay(host, ann, it => Booking { ..it, email: none })
      else => wait(73h)
    }

    wait(15m)
    expect listed_for_descriptions(host) == [("Ann", false)]
  })
}

test "mail that's held up goes to the corrected address, and ends with the latest description" {
  play(() => {
    (host, ann, _) = (host_with_menu(), checked_in("Ann"), checked_in("Bo"))
    start_pot(host, ann, lamb, 2)
    scenarios.set_peer("smtp", :down)
    since = checkpoint()
    for description in ["No nuts", walnuts] { describe_lamb(host, description) }
    edit_stay(host, ann, it => Booking { ..it, email: "bo@example.com" })
    scenarios.set_peer("smtp", :ok)
    wait(15m)

    mails = mails_to("Bo", since)
    expect mails.size == 2 and mails_to("Ann", since).is_empty()
    expect mails.all(text => text.contains(":\n{walnuts}\n\nYour order is as it was."))
  })
}
