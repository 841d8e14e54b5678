// The rows that the server saves. A form shows the message that follows each `where`.

pub type UserName = Text
  where not it.is_blank() and it.char_count() <= 100, "Enter a name of up to 100 characters."

// ## Streets and households

pub type StreetName = Text
  where not it.is_blank() and it.char_count() <= 80, "Enter a street name of up to 80 characters."

// A street that's closed takes no new tips.
pub data Street { name: StreetName, is_closed: Bool = false }

// What tells a household from the others on its street, such as "12" or "12, flat 3".
pub type House = Text
  where not it.is_blank() and it.char_count() <= 60, "Enter a house number of up to 60 characters."

pub data Address { street: Int, house: House }
