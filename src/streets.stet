// The streets that the paper covers. Everyone who is signed in sees them, and the editor lists
// and removes them.
import calls { Edit, Seen }
import unicode
import server/backend { Staff, User }
import ./records
import ../share/spelling
import ./state { State }

pub type StreetName = records.StreetName

pub data Street { key id: Int, name: StreetName, is_closed: Bool }

export query list(_: User, db: State) -> List<Street> {
  streets = db.streets.all()
    .to_list()
    .map(((id, saved)) => { Street { id, name: saved.name, is_closed: saved.is_closed } })

  streets.sorted_by(street => unicode.name_key(street.name))
}

export mutation add(_: Staff, edit db: State, name: StreetName) -> Int {
  id = db.last_street_id() + 1
  db.streets.insert(id, records.Street { name: free_name(db, id, name) })
  id
}

pub data Details { name: StreetName, is_closed: Bool }

export mutation update(_: Staff, edit db: State, id: Int, change: Edit<Details>) -> Details {
  saved = listed(db, id)
  wanted = change.over(Details { name: saved.name, is_closed: saved.is_closed })
  (name, is_closed) = (free_name(db, id, wanted.name), wanted.is_closed)
  db.streets.put(id, records.Street { name, is_closed })
  Details { name, is_closed }
}

// A street as the editor's confirmation named it.
pub data Named { id: Int, name: StreetName }

// Its households go with it. Any sealed tips stay, as they do on a closed street.
export mutation remove(_: Staff, edit db: State, seen: Seen<Named>) {
  id = seen.value.id
  name = listed(db, id).name
  check_unused(db, id, name)
  seen.check_unchanged(Named { id, name }, message: "That street is now called {name}, so it wasn't removed.")

  for (household, address) in db.households.all().to_list() {
    if address.street != id { continue }
    db.households.remove(household)
    db.removed_household_count += 1
  }

  db.streets.remove(id)
  db.removed_streets.insert(id, name)
}

fn check_unused(db: State, id: Int, name: Str) {
  if db.homes.all().values().any(home => db.households.get(home)?.street == id) {
    fail calls.forbidden("{name} can't be removed, because someone is recorded on it.")
  }

  if db.stated_addresses.all().values().any(address => address.street == id) {
    fail calls.forbidden(
      "{name} can't be removed, because an address on it is waiting to be confirmed."
    )
  }

  if db.has_incident_on(id) {
    fail calls.forbidden("{name} can't be removed, because it has tips.")
  }
}

fn listed(db: State, id: Int) -> records.Street {
  db.streets.get(id) else fail calls.not_found("That street has already been removed.")
}

// Returns the name as it's to be saved, unless another street has it. Neighbors who chose different
// copies of one street would never match.
fn free_name(db: State, id: Int, typed: Str) -> StreetName {
  name = StreetName.of(Text(unicode.trim(typed)))
    else fail calls.invalid("Enter a street name.", field: "name")
  if db.streets.find(it => it.name, spelling.key(name)) is some((other, _)) and other != id {
    fail calls.invalid("That street is already listed.", field: "name")
  }

  name
}
