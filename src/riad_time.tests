fn at(text: Str) -> Moment { time.parse(text) else panic("not a time") }
fn on(text: Str) -> Date { Date.parse(text) else panic("not a date") }

test "orders close at noon in Morocco, whose clocks went back an hour for Ramadan in 2025" {
  expect is_open(on("2025-06-10"), at("2025-06-10T10:59:59Z"))
  expect not is_open(on("2025-06-10"), at("2025-06-10T11:00:00Z"))
  expect is_open(on("2025-03-10"), at("2025-03-10T11:59:59Z"))
  expect not is_open(on("2025-03-10"), at("2025-03-10T12:00:00Z"))
}

test "last night stays closed the next morning, and tomorrow is open all evening" {
  expect not is_open(on("2025-06-09"), at("2025-06-10T07:00:00Z"))
  expect is_open(on("2025-06-11"), at("2025-06-10T21:00:00Z"))
  expect is_open(on("9999-12-31"), at("2025-06-10T21:00:00Z"))
}

test "the day turns at Morocco's midnight" {
  expect today(at("2025-06-10T22:59:59Z")) == on("2025-06-10")
  expect today(at("2025-06-10T23:00:00Z")) == on("2025-06-11")
}
