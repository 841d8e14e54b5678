// The editor's record of who lives where.
import calls { Edit, Seen }
import unicode
import server/backend { Staff, Tx }
import server/members
import server/store
import ./account
import ./records { Address, House }
import ./roles
import ../share/spelling
import ./state { State }

// An address as the page shows and sends it. `tidied` checks one and makes the `Address` that's
// saved. They're kept apart so that a caller can't read or set a field that the saved one gains.
pub data AddressFields { street: Int, house: House }

pub fn AddressFields.new(saved: Address) -> AddressFields {
  AddressFields { street: saved.street, house: saved.house }
}

pub data Household { key id: Int, address: AddressFields, residents: List<Text> }

fn address_text(db: State, address: Address) -> Text {
  "{address.house} {db.street_name(address.street)}"
}

pub fn home_of(db: State, resident_id: Str) -> Address? {
  db.households.get(try db.homes.get(resident_id))
}

pub fn home_text(db: State, resident_id: Str) -> Text? {
  address_text(db, try home_of(db, resident_id))
}

pub fn stated_text(db: State, resident_id: Str) -> Text? {
  address_text(db, try db.stated_addresses.get(resident_id))
}

pub fn stated_address(db: State, resident_id: Str) -> AddressFields? {
  db.stated_addresses.get(resident_id).map(saved => AddressFields(saved))
}

// Where the editor saw a resident recorded, when they chose to change that. The change also clears
// any address that the resident has given, so the editor has to have seen that too.
pub data Placement { resident_id: Text, household: Int?, stated_address: AddressFields? = none }

// Someone who lives with that resident, as the editor saw them. A list of these is in order of id.
pub data Housemate { resident_id: Text, stated_address: AddressFields? = none }

// Whether the editor says that a housemate moves too.
pub data Answer { resident_id: Text, moves: Bool }

export query list(_: Staff, db: State) -> List<Household> {
  var names = Map<Int, List<Text>>()
  for row in db.homes.all() {
    names.get_or_insert(row.value(), []).push(account.name_of(db, row.key()))
  }

  households = db.households.all().to_list().map(((id, address)) => {
    Household { id, address: AddressFields(address), residents: (names.get(id) else []).sorted() }
  })

  households.sorted_by(
    household => (house_number(household.address.house), spelling.key(household.address.house))
  )
}

// How many residents have given an address that the editor hasn't dealt with.
export query waiting_count(_: Staff, db: State) -> Int { db.stated_addresses.size() }

// Records a resident in the household at this address, which is added if it's new. If that takes
// them out of another, the editor has to say of each housemate whether they move too. A family that
// moved one at a time would be two households meanwhile, and could open its own tips.
export mutation record(
  _: Staff,
  edit db: State,
  edit tx: Tx,
  seen: Seen<Placement>,
  address: AddressFields,
  seen_housemates: Seen<List<Housemate>>,
  answers: List<Answer>,
) {
  claim if succeeds {
    db.homes.row(seen.value.resident_id) is some(id)
      and db.households.row(id) is some(home)
      and home.key() == tidied(old db, address).key()
  }

  claim if succeeds { moves_just(old db, db, seen.value.resident_id, answers) }

  // Nobody is parted from them unless the editor said so.
  claim every person: Text {
    if succeeds
        and are_housemates((old db).homes, seen.value.resident_id, person)
        and not are_housemates(db.homes, seen.value.resident_id, person) {
      answers.has(Answer { resident_id: person, moves: false })
    }
  }

  move = plan_move(db, tx.members, seen, address, seen_housemates, answers)
  if move.new_address is some(saved) { db.households.insert(move.household, saved) }
  db.move_in(move.resident_ids, move.household)
}

// A record that has been accepted. It has an address if its household is a new one.
pub data Move { resident_ids: List<Text>, household: Int, new_address: Address? }

// This only reads, so that secrecy.stet can compare its answers in two worlds.
pub fn plan_move(
  db: State,
  accounts: members.Members,
  seen: Seen<Placement>,
  address: AddressFields,
  seen_housemates: Seen<List<Housemate>>,
  answers: [Answer],
) -> Move {
  resident_id = unchanged_resident(db, seen)
  check_may_be_recorded(accounts, [resident_id])
  saved = tidied(db, address)
  known = household_at(db, saved)
  household = known else db.last_household_id() + 1
  companions: List<Text> = if db.homes.get(resident_id) == household {
    []
  } else {
    moving_too(db, resident_id, seen_housemates, answers)
  }

  check_may_be_recorded(accounts, companions)
  Move {
    resident_ids: companions + [resident_id],
    household,
    new_address: if known is none { saved } else { none },
  }
}

fn check_may_be_recorded(accounts: members.Members, ids: [Text]) {
  for id in ids {
    member = accounts.get(id) else fail calls.not_found("That account has been removed.")
    if roles.with_rank(member.role) is not :resident {
      fail calls.forbidden("Someone who works in the newsroom can't be recorded in a household.")
    }

    if member.disabled {
      fail calls.forbidden("That account is disabled. Enable it first.")
    }
  }
}

// Returns the housemates who move with a resident, once the editor has answered for all of them.
fn moving_too(
  db: State,
  resident_id: Text,
  seen: Seen<List<Housemate>>,
  answers: [Answer],
) -> List<Text> {
  claim every id: Text {
    if succeeds {
      is_housemate = are_housemates(db.homes, resident_id, id)
      result.has(id) == (is_housemate and answers.has(Answer { resident_id: id, moves: true }))
        and if is_housemate and not result.has(id) {
          answers.has(Answer { resident_id: id, moves: false })
        }
    }
  }

  ids = housemates_of(db.homes, resident_id)
  seen.check_unchanged(
    ids.map(id => Housemate { resident_id: id, stated_address: stated_address(db, id) }),
    message: "Their housemates, or the addresses that those gave, have changed. Check them and try again.",
  )

  if ids.first_where(id => not answers.any(answer => answer.resident_id == id)) is some(id) {
    fail calls.invalid("Say whether {account.name_of(db, id)} moves too.", field: "answers")
  }

  ids.filter(id => answers.has(Answer { resident_id: id, moves: true }))
}

fn housemates_of(homes: store.Table<Text, Int>, resident_id: Text) -> List<Text> {
  claim every id: Text { result.has(id) == are_housemates(homes, resident_id, id) }

  home = homes.get(resident_id) else return []
  homes.all().keys().filter(id => id != resident_id and homes.get(id) == home)
}

export mutation take_out(_: Staff, edit db: State, seen: Seen<Placement>) {
  db.move_out(unchanged_resident(db, seen))
}

// Turns down the address that a resident gave, and leaves them in any household that they have.
export mutation decline(_: Staff, edit db: State, resident_id: Text, seen: Seen<AddressFields?>) {
  seen.check_unchanged(stated_address(db, resident_id))
  db.stated_addresses.remove(resident_id)
}

// Changes how a household's address is written. It's still the same household.
export mutation correct(
  _: Staff,
  edit db: State,
  id: Int,
  change: Edit<AddressFields>,
) -> AddressFields {
  saved = db.households.get(id)
    else fail calls.not_found("That household has already been removed, along with its street.")
  address = tidied(db, change.over(AddressFields(saved)))
  if household_at(db, address) is some(other) and other != id {
    fail calls.invalid("Another household has that address.", field: "house")
  }

  db.households.put(id, address)
  AddressFields(address)
}

fn unchanged_resident(db: State, seen: Seen<Placement>) -> Text {
  resident_id = seen.value.resident_id
  seen.check_unchanged(Placement {
    resident_id,
    household: db.homes.get(resident_id),
    stated_address: stated_address(db, resident_id),
  })

  resident_id
}

fn household_at(db: State, address: Address) -> Int? {
  claim if result is some(id) {
    db.households.row(id) is some(home) and home.key() == address.key()
  }

  db.households.find(it => it.address, address.key())?.0
}

// Returns the address as it's to be saved, unless its street isn't listed.
pub fn tidied(db: State, address: AddressFields) -> Address {
  claim if succeeds {
    result.street == address.street and result.house == unicode.trim(address.house)
  }

  if not db.streets.has(address.street) {
    fail calls.invalid("Choose one of the listed streets.", field: "street")
  }

  house = House.of(Text(unicode.trim(address.house)))
    else fail calls.invalid("Enter a house number.", field: "house")
  Address { street: address.street, house }
}

const digits = ascii_set("0123456789")

// The number that a house begins with, so that 9 is listed before 10. Named houses go last.
fn house_number(house: Str) -> Int {
  house[..house.bytes.skip(0, digits)].to_int() else Int.max_value()
}

// ## For proofs

spec fn are_housemates(homes: store.Table<Text, Int>, one: Text, other: Text) -> Bool {
  one != other and homes.row(one) is not none and homes.row(one) == homes.row(other)
}

// The housemates who were said to move too are with the resident, with no address waiting. Nothing
// has changed for anyone else.
spec fn moves_just(before: State, after: State, resident_id: Text, answers: [Answer]) -> Bool {
  every person: Text {
    comes_along = after.homes.row(resident_id) != before.homes.row(resident_id)
      and are_housemates(before.homes, resident_id, person)
      and answers.has(Answer { resident_id: person, moves: true })
    if person == resident_id or comes_along {
      after.homes.row(person) == after.homes.row(resident_id)
        and after.stated_addresses.row(person) is none
    } else {
      after.homes.row(person) == before.homes.row(person)
        and after.stated_addresses.row(person) == before.stated_addresses.row(person)
    }
  }
}
