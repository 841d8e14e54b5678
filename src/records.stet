// The rows that the server saves. A form shows the message that follows each `where`.
import time
import ../share/status { Status }
import ./corroboration { Needed }
import ../share/spelling

pub type UserName = Text
  where not it.is_blank() and it.char_count() <= 100, "Enter a name of up to 100 characters."

// ## Streets and households

pub type StreetName = Text
  where not it.is_blank() and it.char_count() <= 80, "Enter a street name of up to 80 characters."

// A street that's closed takes no new tips.
pub data Street { name: StreetName, is_closed: Bool = false }

// What tells a household from the others on its street, such as "12" or "12, flat 3".
pub type House = Text
  where not it.is_blank() and it.char_count() <= 60, "Enter a house number of up to 60 characters."

pub data Address { street: Int, house: House }

// Two addresses are the same if they have the same key.
pub fn Address.key(self) -> (Int, Text) { (@street, spelling.key(@house)) }

// ## Tips

pub type Words = Text
  where not it.is_blank() and it.char_count() <= 2_000,
    "Say what happened, in up to 2,000 characters."

// How a reporter can reach the writer, or "" if they'd rather not be reached.
pub type Contact = Text where it.char_count() <= 200, "Keep that to 200 characters."

// A tip, as it's saved under each of its weeks. `household` is the one that this week was saved
// from, and `stay` is the writer's stay there. Its topic and its writer are in its key.
pub data Tip {
  serial: Int? = none,
  household: Int,
  stay: Int = 0,
  needs: Needed,
  words: Words,
  contact: Contact,
  sent_at: Moment,
}

// This tells a tip from its writer's others on that problem and street. One that was saved before
// tips had several weeks has no serial, and goes by its only week.
pub fn Tip.serial_in(self, week: time.Date) -> Int { @serial else week.day_number() }

pub data OpenTip { tip: Tip, opened_at: Moment }

// ## The newsroom's follow-up

pub type Message = Text where it.char_count() <= 1_000, "Keep the message to 1,000 characters."

// `message` is for the residents whose tips are open. `author` is the journalist who last saved it.
pub data FollowUp { status: Status, message: Message, author: Text, saved_at: Moment }
