// What the server saves. Rows are held in memory, and each change is synced to a log on disk before
// the reply is sent. rules.stet has the rules that a change has to keep.
import time { Date }
import unicode
import server/members
import server/private_rows { Private }
import server/saved_state
import server/store
import ./change_specs { sets_eating_out }
import ./dish { Dish }
import ./line { Line, Seat }
import ./night { Night, Pot, PotCount }
import ./notice { Notice }
import ./past_counts { PastCounts }
import ./riad_time
import ./roles { Role }
import ./stay { Note, Party, Stay }

part rules, state_lookups

// A form shows the message that follows each `where`.
pub type UserName = Text
  where not it.is_blank() and it.char_count() <= 100, "Enter a name of up to 100 characters."

// A dish that isn't offered stays on the host's list, as when it's out of season.
pub data MenuEntry { dish: Dish, is_offered: Bool = true }

pub data MenuIndexes { name: store.Index<Text> }

pub MenuIndexes is store.Indexes<Text, MenuEntry> {
  fn add_keys(edit self, _id: Text, entry: MenuEntry) {
    @name.add_unique(unicode.name_key(entry.dish.name))
  }
}

pub type Dishes = store.Table<Text, MenuEntry, store.InMemory, MenuIndexes>

// These two indexes hold day numbers, since a proof can't follow a range of keys that are dates.
pub data StayIndexes { guest: store.Index<Text>, departure: store.Index<Int> }

pub StayIndexes is store.Indexes<Text, Stay> {
  fn add_keys(edit self, _id: Text, booked: Stay) {
    if booked.guest_id is some(id) { @guest.add(id) }
    @departure.add(booked.departure.day_number())
  }
}

pub data NightIndexes { day: store.Index<Int> }

pub NightIndexes is store.Indexes<Date, Night> {
  fn add_keys(edit self, date: Date, _night: Night) { @day.add(date.day_number()) }
}

pub data LineIndexes { day: store.Index<Int> }

pub LineIndexes is store.Indexes<Date, Line> {
  fn add_keys(edit self, date: Date, _line: Line) { @day.add(date.day_number()) }
}

pub type State {
  // By user id, for those who were invited in People. To show a name, call `account.name_of`.
  pub names: store.Table<Text, UserName> = store.Table(),
  pub dishes: Dishes = store.Table(),                                               // by id
  pub stays: store.Table<Text, Stay, store.InMemory, StayIndexes> = store.Table(),  // by id

  // By stay id, which is also each row's owner.
  pub parties: store.Table<Text, Private<Party>> = store.Table(),
  pub notes: store.Table<Text, Private<Note>> = store.Table(),

  // A night has a row from when it's first changed. Until then it has the usual number of pots.
  pub nights: store.Table<Date, Night, store.InMemory, NightIndexes> = store.Table(),
  pub usual_pot_count: PotCount = 2,
  pub past_counts: PastCounts = store.Table(),
  pub notices: store.Table<Text, Notice> = store.Table(),  // by dish id

  // A closed night's row is the line as it was at noon. To show one, call `current_line.on`.
  pub lines: store.Table<Date, Line, store.InMemory, LineIndexes> = store.Table(),
  pub untold_seats: store.Table<Text, Seat> = store.Table(),  // by id, for a host to tell in person

  // By stay id, the nights on which that party is eating out.
  pub nights_out: store.Table<Text, Set<Date>> = store.Table(),
}

pub State is store.Tables

pub const database = saved_state.Database<State>.new()

// Users sign in with an email address that they've shown is theirs. Their session is in a cookie.
pub const store_options: saved_state.Options = saved_state.Options {
  members: members.Options {
    token_transport: :cookie,
    names: :confirmed_emails,
    // So that a host who leaves can be removed by another.
    top_role: Role.host.rank(),
  },
}
