// A resident's own household, and the address that they've given the editor.
import server/backend { User }
import ./households
import ./households { AddressFields }
import ./state { as_resident, State }

// `stated` is an address that the editor hasn't dealt with yet.
pub data Home { recorded: Text?, street: Int?, stated: Text? }

export query mine(user: User, db: State) -> Home {
  resident = as_resident(user)
  Home {
    recorded: households.home_text(db, resident.id),
    street: households.home_of(db, resident.id)?.street,
    stated: households.stated_text(db, resident.id),
  }
}

// This is only a message to the editor, who decides which household someone belongs to.
export mutation state_address(user: User, edit db: State, address: AddressFields) {
  db.stated_addresses.put(as_resident(user).id, households.tidied(db, address))
}
