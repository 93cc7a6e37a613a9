// The ways to look things up in the saved tables, which the rules and the exports share.
part of state

// The menu

pub spec fn State.offers(self, dish_id: Str, dish: Dish) -> Bool {
  @dishes.row(dish_id) is some(entry) and entry.is_offered and entry.dish == dish
}

// Stays

pub fn State.is_guest_of(self, user_id: Str, stay_id: Str) -> Bool {
  @stays.get(stay_id) is some(booked) and booked.guest_id == user_id
}

pub fn State.newest_stay_of(self, user_id: Str) -> Text? {
  claim if result is some(id) { @stays.row(id)?.guest_id == user_id }

  @stays.all_with_key(it => it.guest, user_id).keys().last()
}

pub fn State.stays_leaving_after(self, date: Date) -> List<Text> {
  claim every id: Text {
    result.has(id) == (@stays.row(id) is some(row) and date < row.departure)
  }

  @stays.all_by(it => it.departure).after(Int(date.day_number())).keys()
}

// How many of a party sleep at the riad that night.
pub fn State.people_staying(self, stay_id: Str, date: Date) -> Int {
  // The rules and the mutations both call this, so only this claim would notice a mistake in it.
  claim match @stays.row(stay_id) {
    some(row) if row.arrival <= date and date < row.departure => result == row.party_size
    else => result == 0
  }

  if @stays.get(stay_id) is some(booked) and booked.includes(date) { booked.party_size } else { 0 }
}

pub spec fn State.has_no_orders(self, stay_id: Str) -> Bool {
  every date: Date {
    if @nights.row(date) is some(night) { night.portions_for(stay_id) == 0 }
  }
}

// Nights

pub fn State.night(self, date: Date) -> Night {
  claim identical(result, @saved_night(date))

  @nights.get(date) else @usual_night(date)
}

// How a claim reads a night.
pub spec fn State.saved_night(self, date: Date) -> Night {
  pot_count = past_counts.count_in_force(@past_counts, @usual_pot_count, date.day_number())
  @nights.row(date) else Night { pot_count }
}

pub fn State.usual_night(self, date: Date) -> Night {
  Night { pot_count: past_counts.count_on(@past_counts, @usual_pot_count, date.day_number()) }
}

// Returns a night's row, if it has one that can still be changed.
pub fn State.open_night(self, date: Date, now: Moment) -> Night? {
  if riad_time.is_open(date, now) { @nights.get(date) } else { none }
}

// The dates that have a row, from today on.
pub fn State.nights_from_today(self, now: Moment) -> List<Date> {
  claim every date: Date {
    result.has(date) == (riad_time.today(now) <= date and @nights.row(date) is not none)
  }

  @nights.all_by(it => it.day).from(Int(riad_time.today(now).day_number())).keys()
}

pub fn State.pots_from_today(self, now: Moment) -> List<Pot> {
  @nights_from_today(now).flat_map(date => @night(date).pots.values())
}

pub fn State.people_without_portion(self, stay_id: Str, date: Date, night: Night) -> Int {
  max(0, @people_staying(stay_id, date) - night.portions_for(stay_id))
}

// Lines

pub fn State.saved_line(self, date: Date) -> Line { @lines.get(date) else Line() }

// The dates that have had a line, from today on.
pub fn State.lines_from_today(self, now: Moment) -> List<Date> {
  claim every date: Date {
    result.has(date) == (riad_time.today(now) <= date and @lines.row(date) is not none)
  }

  @lines.all_by(it => it.day).from(Int(riad_time.today(now).day_number())).keys()
}

// Eating out

pub fn State.is_eating_out(self, stay_id: Str, date: Date) -> Bool {
  claim result == (@nights_out.row(stay_id) is some(dates) and dates.has(date))

  @nights_out.read(stay_id, dates => dates.has(date)) == true
}

pub fn State.set_eating_out(edit self, stay_id: Str, date: Date, is_out: Bool) {
  claim sets_eating_out(old self, self, stay_id, date, is_out)
  claim identical(self, State { ..old self, nights_out: @nights_out })

  if @is_eating_out(stay_id, date) == is_out { return }
  var dates = @nights_out.get(stay_id) else Set<Date>()
  if is_out { dates.add(date) } else { dates.retain(it => it != date) }
  @nights_out.put(stay_id, dates)
}
