// The riad's calendar. It goes by the clock in Morocco, wherever the server or a guest may be.
import calls
import time { Date }
import tzdata

const morocco = tzdata.load("Africa/Casablanca") else panic("tzdata has every zone")
const noon = 12

pub fn today(now: Moment) -> Date { morocco.to_local(now).date }

// A night takes orders until noon on its own day.
pub fn is_open(night: Date, now: Moment) -> Bool {
  local = morocco.to_local(now)
  local.date < night or (local.date == night and local.time.hour < noon)
}

// Last night in the morning, and tonight from noon on.
pub fn last_closed(now: Moment) -> Date {
  claim every night: Date { is_open(night, now) == (result < night) }

  date = today(now)
  if not is_open(date, now) { return date }
  date.plus_days(-1) else panic("the clock says that it's the first day of the year 0")
}

pub fn check_open(night: Date, now: Moment) {
  if not is_open(night, now) {
    fail calls.invalid(
      "Orders for {in_words(night)} closed at noon, so that night can't be changed."
    )
  }
}

pub fn in_words(night: Date) -> Text { "{time.month_names[night.month - 1]} {night.day}" }
