// The streets that the paper covers. Everyone who is signed in sees them, and the editor lists
// them.
import calls { Edit }
import unicode
import server/backend { Staff, User }
import ./records
import ../share/spelling
import ./state { State }

pub type StreetName = records.StreetName

pub data Street { key id: Int, name: StreetName, is_closed: Bool }

export query list(_: User, db: State) -> List<Street> {
  streets = db.streets.all()
    .to_list()
    .map(((id, saved)) => { Street { id, name: saved.name, is_closed: saved.is_closed } })

  streets.sorted_by(street => unicode.name_key(street.name))
}

export mutation add(_: Staff, edit db: State, name: StreetName) -> Int {
  id = db.streets.size() + 1
  db.streets.insert(id, records.Street { name: free_name(db, id, name) })
  id
}

pub data Details { name: StreetName, is_closed: Bool }

export mutation update(_: Staff, edit db: State, id: Int, change: Edit<Details>) -> Details {
  saved = db.streets.get(id) else fail calls.not_found()
  wanted = change.over(Details { name: saved.name, is_closed: saved.is_closed })
  (name, is_closed) = (free_name(db, id, wanted.name), wanted.is_closed)
  db.streets.put(id, records.Street { name, is_closed })
  Details { name, is_closed }
}

// Returns the name as it's to be saved, unless another street has it. Neighbors who chose different
// copies of one street would never match.
fn free_name(db: State, id: Int, typed: Str) -> StreetName {
  name = StreetName.of(Text(unicode.trim(typed)))
    else fail calls.invalid("Enter a street name.", field: "name")
  if db.streets.find(it => it.name, spelling.key(name)) is some((other, _)) and other != id {
    fail calls.invalid("That street is already listed.", field: "name")
  }

  name
}
