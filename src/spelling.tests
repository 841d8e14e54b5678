// An address is its numbers and its words, whoever types it.
import calls { Edit }
import unicode
import server/scenarios
import ../share/spelling
import ./households
import ./main { play }
import ./people { invited }
import ./records { Address, House, StreetName }
import ./town { mill_lane, oak_street, recording, renaming, set_up_town }
import ./streets

table Part   | text: Str | is_number: Bool {
  one        | "1"       | true
  two        | "2"       | true
  twelve     | "12"      | true
  twenty_one | "21"      | true
  b          | "b"       | false
  flat       | "flat"    | false
  floor      | "étage"   | false
}

// What someone may type or paste after a part.
table Gap    | text: Str  | can_be_seen: Bool {
  empty      | ""         | false
  zero_width | "\u{200b}" | false
  direction  | "\u{200e}" | false
  space      | " "        | true
  two_spaces | "  "       | true
  no_break   | "\u{a0}"   | true
  comma      | ", "       | true
  period     | "."        | true
  hyphen     | "-"        | true
  dash       | "–"        | true
  slash      | "/"        | true
  hash       | " #"       | true
  apostrophe | "’"        | true
}

type Parts = List<Part> where 1 <= it.size <= 3
data Style { gaps: [Gap; 3], is_upper: Bool }

fn spelled(parts: Parts, style: Style) -> Text {
  var text = ""
  for i, part in parts {
    // Two numbers with nothing to see between them would be read as one.
    must_be_seen = part.is_number and parts.get(i + 1)?.is_number == true
    gap: Gap = if must_be_seen and not style.gaps[i].can_be_seen { :space } else { style.gaps[i] }
    text.add("{part.text}{gap.text}")
  }

  if style.is_upper { unicode.upper(text) } else { text }
}

fn house(parts: Parts, style: Style) -> House {
  House.of(spelled(parts, style)) else panic("that's a house")
}

test "two addresses are the same just if they have the same numbers and words" (
  styles: [Style; 2],
) {
  var addresses = List<Parts>()
  for first in Part.all {
    addresses.push([first])
    for second in Part.all { addresses.extend([[first, second], [first, second, :one]]) }
  }

  keys = styles.map(style => addresses.map(parts => {
    Address { street: mill_lane, house: house(parts, style) }.key()
  }))

  expect keys[0] == keys[1]
  expect Set.of(keys[0]).size == addresses.size
}

test "an address has the same numbers, however it's spelled" (parts: Parts, style: Style) {
  expect spelling.numbers(spelled(parts, style))
    == parts.filter(part => part.is_number).map(part => Text(part.text))
}

expect spelling.numbers("020 Apt 00, 100b") == ["20", "0", "100"]
expect spelling.numbers("１２½ / ٠٣ / 1\u{200b}4") == ["12", "3", "14"]
expect spelling.numbers("9".repeat(60)) == ["9".repeat(60)]

test "no spelling gives an address a second household, or lists a street twice" (
  parts: Parts,
  styles: [Style; 2],
) with scenarios {
  set_time_limit(2m)
  play(() => {
    (editor, (_, ann)) = (set_up_town(), invited("ann"))
    editor.send(recording(ann, mill_lane, house(parts, styles[0])))
    editor.send(recording(ann, mill_lane, house(parts, styles[1]), seen: 1))
    expect editor.send(Server.households.list()).size == 1

    barn = households.AddressFields { street: mill_lane, house: "Barn" }
    editor.send(recording(ann, mill_lane, barn.house, seen: 1))
    corrected = Edit.of(barn, households.AddressFields { ..barn, house: house(parts, styles[1]) })
    expect editor.send(Server.households.correct(2, corrected)) fails e and e.kind is :invalid

    names = styles.map(style => StreetName.of(spelled(parts, style)) else panic("that's a name"))
    _ = editor.send(Server.streets.add(names[0]))
    expect editor.send(Server.streets.add(names[1])) fails e and e.kind is :invalid

    expect editor.send(renaming(oak_street, "Oak Street", names[1])) fails e and e.kind is :invalid
  })
}
