// A party's stay at the riad. A form shows the message that follows each `where`.
import time { Date }

pub const max_nights = 60

pub type PartyName = Text
  where not it.is_blank() and it.char_count() <= 100, "Enter a name of up to 100 characters."

pub type Room = Text where it.char_count() <= 40, "Keep it to 40 characters."
pub type Note = Text where it.char_count() <= 300, "Keep it to 300 characters."
pub type PartySize = Int where 1 <= it <= 40, "Enter from 1 to 40 people."

// What the rules need to know. `guest_id` is the account that orders for the party. If they have
// none, the host orders for them.
pub data Stay { guest_id: Text?, arrival: Date, departure: Date, party_size: PartySize }
  where arrival < departure

// What other guests mustn't see.
pub data Party { name: PartyName, room: Room, email: Text? }

// A party leaves in the morning, so the day of their departure has no dinner.
pub fn Stay.includes(self, night: Date) -> Bool { @arrival <= night < @departure }

pub fn Stay.nights(self) -> List<Date> {
  @arrival.through(@departure).filter(night => @includes(night))
}
