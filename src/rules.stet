// The rules that every change has to follow, whichever mutation or sign-up made it. If one is
// broken, nothing is saved. `stet prove` shows that no mutation breaks those that are `kept`.
part of state

pub State is saved_state.Stored {
  keeps_members = true
  keeps_jobs = true
  staff_role = Role.editor.rank()

  fn rules(before: State, after: State, edit tx: saved_state.Tx) {
    State { names, streets, households, homes, stated_addresses, sealed } = after
    is_editor = tx.role >= Role.editor.rank()

    only_own_name = names.all_changes(before.names, (id, _, _) => id == tx.user_id)
    tx.guard_rule("only an editor sets someone else's name", only_own_name or is_editor)

    streets_by_editor =
      streets.all_changes(before.streets, (_, _, street) => { is_editor and street is not none })

    kept_streets = tx.keeps_rule("only an editor lists streets, and they stay", streets_by_editor)
    proved require kept_streets

    households_by_editor = households.all_changes(before.households, (_, _, address) => {
      is_editor and address is some(new) and streets.has(new.street)
    })
      and homes.all_changes(before.homes, (_, _, home) => {
        is_editor and (home is none or (home is some(id) and households.has(id)))
      })

    kept_households = tx.keeps_rule("only an editor records households", households_by_editor)
    proved require kept_households

    only_own_address = stated_addresses.all_changes(before.stated_addresses, (id, _, address) => {
      id == tx.user_id or (is_editor and address is none)
    })

    kept_addresses = tx.keeps_rule("only I can say where I live", only_own_address)
    proved require kept_addresses

    only_own_tips = sealed.all_changes(before.sealed, (key, _, stored) => {
      is_mine = key.3 == tx.user_id and tx.role < Role.reporter.rank()
      saved = stored else return is_mine
      is_mine
        and saved.read(private_rows.read_as(tx.user_id)) is some(tip)
        and homes.get(tx.user_id) == tip.household
    })

    kept_own_tips =
      tx.keeps_rule("only I send, change or withdraw my tip, from my own household", only_own_tips)
    proved require kept_own_tips
  }
}
