// The usual number of pots as it used to be. A night that nobody changed has no row of its own, so
// this is what keeps its number once it has closed.
import server/store
import ./night { PotCount }

// Each number is saved under the last night that had it. Nights go by their day numbers here, since
// a proof can't follow a range of keys that are dates.
pub type PastCounts = store.Table<Int, PotCount>

pub fn count_on(past: PastCounts, usual: PotCount, day: Int) -> PotCount {
  claim result == count_in_force(past, usual, day)

  for row in past.all().from(day) {
    prove next_entry(past, day) == row.key()
    return row.value()
  }

  usual
}

// Call this as `usual` is replaced, so that it goes on applying to the nights that have closed.
pub fn retire(edit past: PastCounts, usual: PotCount, last_closed: Int) {
  claim every new_usual: PotCount {
    every day: Int {
      count_in_force(past, new_usual, day)
        == if day <= last_closed { count_in_force(old past, usual, day) } else { new_usual }
    }
  }

  claim every day: Int { day >= last_closed or past.row(day) == (old past).row(day) }

  count = count_on(past, usual, last_closed)

  // There are later entries only if the clock was ahead when they were saved.
  for day in past.all().after(last_closed).keys() { past.remove(day) }
  past.put(last_closed, count)
  prove every day: Int { day >= last_closed or past.row(day) == (old past).row(day) }
  prove every day: Int { day <= last_closed or past.row(day) is none }
}

pub spec fn count_in_force(past: PastCounts, usual: PotCount, day: Int) -> PotCount {
  opaque

  last = next_entry(past, day) else return usual
  past.row(last) else usual
}

spec fn next_entry(past: PastCounts, day: Int) -> Int? {
  opaque

  claim if result is some(found) { day <= found and past.row(found) is not none }
  claim every other: Int {
    if day <= other and past.row(other) is not none { result is some(found) and found <= other }
  }

  past.entries().first_where(entry => day <= entry.0).map(entry => entry.0)
}
