// The streets that the paper covers. Everyone who is signed in sees them, and the editor lists
// and removes them.
import calls { Edit, Seen }
import unicode
import server/backend { Staff, User }
import server/store
import ./records
import ../share/spelling
import ./state { HouseholdIndexes, State, TipKey }

pub type StreetName = records.StreetName

pub data Street { key id: Int, name: StreetName, is_closed: Bool }

export query list(_: User, db: State) -> List<Street> {
  streets = db.streets.all()
    .to_list()
    .map(((id, saved)) => { Street { id, name: saved.name, is_closed: saved.is_closed } })

  streets.sorted_by(street => unicode.name_key(street.name))
}

export mutation add(_: Staff, edit db: State, name: StreetName) -> Int {
  id = db.last_street_id() + 1
  db.streets.insert(id, records.Street { name: free_name(db, id, name) })
  id
}

pub data Details { name: StreetName, is_closed: Bool }

export mutation update(_: Staff, edit db: State, id: Int, change: Edit<Details>) -> Details {
  saved = listed(db, id)
  wanted = change.over(Details { name: saved.name, is_closed: saved.is_closed })
  (name, is_closed) = (free_name(db, id, wanted.name), wanted.is_closed)
  db.streets.put(id, records.Street { name, is_closed })
  Details { name, is_closed }
}

// A street as the editor's confirmation named it.
pub data Named { id: Int, name: StreetName }

// Its households go with it. Any sealed tips stay, as they do on a closed street.
export mutation remove(_: Staff, edit db: State, seen: Seen<Named>) {
  claim if succeeds {
    is_unused(old db, seen.value.id) and only_removes_street(old db, db, seen.value.id)
  }

  // From a screen that's up to date, nothing else stops it.
  claim every shown: Named {
    if identical(seen, Seen.of(shown))
        and (old db).streets.row(shown.id)?.name == shown.name
        and is_unused(old db, shown.id) {
      succeeds
    }
  }

  id = seen.value.id
  name = listed(db, id).name
  check_unused(db, id, name)
  seen.check_unchanged(
    Named { id, name },
    message: "That street is now called {name}, so it wasn't removed.",
  )

  count_before = db.households.size()
  remove_households_on(edit db.households, id)
  db.removed_household_count += count_before - db.households.size()
  db.streets.remove(id)
  db.removed_streets.insert(id, name)
}

fn remove_households_on(
  edit households: store.Table<Int, records.Address, store.InMemory, HouseholdIndexes>,
  street: Int,
) {
  claim every id: Int {
    was = (old households).row(id)
    households.row(id) == if was?.street == street { none } else { was }
  }

  for (id, address) in households.all().to_list() {
    if address.street == street { households.remove(id) }
  }
}

fn check_unused(db: State, id: Int, name: Str) {
  claim succeeds == is_unused(db, id)

  if db.homes.all().values().any(home => db.households.get(home)?.street == id) {
    fail calls.forbidden("{name} can't be removed, because someone is recorded on it.")
  }

  if db.stated_addresses.all().values().any(address => address.street == id) {
    fail calls.forbidden(
      "{name} can't be removed, because an address on it is waiting to be confirmed."
    )
  }

  if db.street_has_open_tips(id) {
    fail calls.forbidden("{name} can't be removed, because it has tips.")
  }
}

fn listed(db: State, id: Int) -> records.Street {
  db.streets.get(id) else fail calls.not_found("That street has already been removed.")
}

// Returns the name as it's to be saved, unless another street has it. Neighbors who chose different
// copies of one street would never match.
fn free_name(db: State, id: Int, typed: Str) -> StreetName {
  name = StreetName.of(Text(unicode.trim(typed)))
    else fail calls.invalid("Enter a street name.", field: "name")
  if db.streets.find(it => it.name, spelling.key(name)) is some((other, _)) and other != id {
    fail calls.invalid("That street is already listed.", field: "name")
  }

  name
}

// ## For proofs

spec fn is_unused(db: State, id: Int) -> Bool {
  (every person: Text {
    db.stated_addresses.row(person)?.street != id
      and not (db.homes.row(person) is some(home) and db.households.row(home)?.street == id)
  }) and every key: TipKey { key.0.street != id or not db.is_open(key) }
}

// That street and its households are gone, and nothing else has changed.
spec fn only_removes_street(before: State, after: State, id: Int) -> Bool {
  after.differs_only_by_addresses(before)
    and after.streets.row(id) is none
    and after.streets.differs_only_at(before.streets, id)
    and after.removed_streets.differs_only_at(before.removed_streets, id)
    and every household: Int {
      was = before.households.row(household)
      after.households.row(household) == if was?.street == id { none } else { was }
    }
}
