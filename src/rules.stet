// The rules that every change has to follow, whichever mutation or sign-up made it. If one is
// broken, nothing is saved. `stet prove` shows that no mutation breaks those that are `kept`.
part of state

pub State is saved_state.Stored {
  keeps_members = true
  keeps_jobs = true
  staff_role = Role.editor.rank()

  fn rules(before: State, after: State, edit tx: saved_state.Tx) {
    State { names, streets, households, homes, stated_addresses, sealed, opened } = after
    is_editor = tx.role >= Role.editor.rank()

    only_own_name = names.all_changes(before.names, (id, _, _) => id == tx.user_id)
    tx.guard_rule("only an editor sets someone else's name", only_own_name or is_editor)

    streets_by_editor =
      streets.all_changes(before.streets, (_, _, street) => { is_editor and street is not none })

    kept_streets = tx.keeps_rule("only an editor lists streets, and they stay", streets_by_editor)
    proved require kept_streets

    households_by_editor = households.all_changes(before.households, (_, _, address) => {
      is_editor and address is some(new) and streets.has(new.street)
    })
      and homes.all_changes(before.homes, (_, _, home) => {
        is_editor and (home is none or (home is some(id) and households.has(id)))
      })

    kept_households = tx.keeps_rule("only an editor records households", households_by_editor)
    proved require kept_households

    only_own_address = stated_addresses.all_changes(before.stated_addresses, (id, _, address) => {
      id == tx.user_id or (is_editor and address is none)
    })

    kept_addresses = tx.keeps_rule("only I can say where I live", only_own_address)
    proved require kept_addresses

    is_resident = tx.role < Role.reporter.rank()
    only_own_tips = sealed.all_changes(before.sealed, (key, _, stored) => {
      is_mine = key.1 == tx.user_id and is_resident
      saved = stored else return is_mine or opened.has(key)
      is_mine
        and saved.read(private_rows.read_as(tx.user_id)) is some(tip)
        and homes.get(tx.user_id) == tip.household
    })

    kept_own_tips = tx.keeps_rule("only I send, change or withdraw my tip", only_own_tips)
    proved require kept_own_tips

    stays_open = opened.all_old_rows(before.opened, _ => false)
    kept_open = tx.keeps_rule("an open tip is never changed or removed", stays_open)
    proved require kept_open

    // A withdrawn tip has no sealed row to come from.
    opens_as_saved = opened.all_changes(before.opened, (key, _, row) => {
      open = row else return true
      is_mine = key.1 == tx.user_id and is_resident
      homes.get(key.1) == open.tip.household
        and (is_mine
          or (before.sealed.get(key) is some(stored)
            and stored.read(private_rows.read_as(stored.owner)) == open.tip))
    })

    kept_as_saved = tx.keeps_rule("a tip opens just as its writer last saved it", opens_as_saved)
    proved require kept_as_saved

    opens_with_backing = opened.all_changes(before.opened, (key, _, row) => {
      open = row else return true
      after.is_backed(key.0, open.tip)
    })

    kept_backing =
      tx.keeps_rule("a tip opens only with enough other households", opens_with_backing)
    proved require kept_backing
  }
}
