// The rows that the server saves. A form shows the message that follows each `where`.

pub type UserName = Text
  where not it.is_blank() and it.char_count() <= 100, "Enter a name of up to 100 characters."

// ## Streets and households

pub type StreetName = Text
  where not it.is_blank() and it.char_count() <= 80, "Enter a street name of up to 80 characters."

// A street that's closed takes no new tips.
pub data Street { name: StreetName, is_closed: Bool = false }
