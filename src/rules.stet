// The rules that every change has to follow, whichever mutation or sign-up made it. If one is
// broken, nothing is saved. `stet prove` shows that no mutation breaks those that are `kept`.
part of state

pub State is saved_state.Stored {
  keeps_members = true
  keeps_jobs = true
  staff_role = Role.editor.rank()

  fn rules(before: State, after: State, edit tx: saved_state.Tx) {
    // A new table won't compile until it's listed here, which is a reminder to give it a rule.
    State {
      names: _,
      streets: _,
      households: _,
      homes: _,
      stays: _,
      stated_addresses: _,
      follow_ups: _,
      removed_streets: _,
      removed_household_count: _,
      sealed: _,
      opened: _,
    } = after

    by = Actor { id: tx.user_id, rank: tx.role }

    kept_names =
      tx.keeps_rule("only an editor sets someone else's name", names_are_own(before, after, by))
    proved require kept_names

    kept_streets = tx.keeps_rule(
      "only an editor lists or removes streets",
      editor_keeps_streets(before, after, by),
    )
    proved require kept_streets

    kept_households =
      tx.keeps_rule("only an editor records households", editor_keeps_households(before, after, by))
    proved require kept_households

    kept_numbers = tx.keeps_rule(
      "no street or household gets a number that another has had",
      numbers_are_new(before, after),
    )
    proved require kept_numbers

    kept_stays =
      tx.keeps_rule("a stay begins just when someone moves in", stays_follow_homes(before, after))
    proved require kept_stays

    kept_residents = tx.keeps_rule(
      "nobody who is hired or disabled is recorded in a household",
      only_residents_move_in(before, after, tx.members),
    )
    proved require kept_residents

    // A proof can't see what a change does to accounts, so people.stet has claims for this instead.
    tx.guard_rule(
      "whoever is hired or disabled leaves their household",
      only_residents_stay(after, tx.members, by),
    )

    kept_addresses =
      tx.keeps_rule("only I can say where I live", addresses_are_own(before, after, by))
    proved require kept_addresses

    kept_own_tips =
      tx.keeps_rule("only I send, change or withdraw my tip", tips_are_own(before, after, by))
    proved require kept_own_tips

    kept_quiet =
      tx.keeps_rule("withdrawing a week opens no tip in it", withdrawing_opens_none(before, after))
    proved require kept_quiet

    kept_as_saved = tx.keeps_rule(
      "a tip opens just as its writer last saved it",
      tips_open_as_saved(before, after, by),
    )
    proved require kept_as_saved

    kept_backing = tx.keeps_rule(
      "a tip opens only with enough other households",
      tips_open_with_backing(before, after),
    )
    proved require kept_backing

    kept_prompted = tx.keeps_rule(
      "a tip opens only when a resident saves one on its topic",
      writers_open_tips(before, after, by),
    )
    proved require kept_prompted

    stays_open = after.opened.all_old_rows(before.opened, _ => false)
    kept_open = tx.keeps_rule("an open tip is never changed or removed", stays_open)
    proved require kept_open

    kept_follow_ups = tx.keeps_rule(
      "only the newsroom follows up, under its own names",
      newsroom_follows_up(before, after, by),
    )
    proved require kept_follow_ups

    // These aren't also checked at run time, which would go through every tip.
    if not tx.skips_proof {
      proved require if before.is_valid() { leaving_is_final(before, after) }
      proved require if before.is_valid() and before.keeps_none_waiting() {
        after.keeps_none_waiting()
      }

      // Open rows never change, so nor do the words of a tip that has one.
      proved require if before.is_valid() and before.weeks_agree() { after.weeks_agree() }
    }
  }

  // These are true of the rows themselves, so a new release also tests the rows that it starts on.
  fn invariants(before: State, after: State, edit checks: saved_state.Checks) {
    are_filed = tips_are_filed(before, after)
    kept_filed = checks.keeps_rule("a tip is kept once, under its writer", are_filed)
    proved require kept_filed

    have_begun = stays_have_begun(before, after)
    kept_begun = checks.keeps_rule("no tip is from a stay that's yet to begin", have_begun)
    proved require kept_begun

    are_unique = addresses_are_unique(before, after)
    kept_unique = checks.keeps_rule("one address is one household", are_unique)
    proved require kept_unique

    are_listed = addresses_are_listed(before, after)
    kept_listed =
      checks.keeps_rule("nobody is recorded or waiting on a street that isn't listed", are_listed)
    proved require kept_listed

    // The proof isn't told that a rule which passed was true, so this names those that it needs.
    proved require if before.is_valid() and are_filed and have_begun and checks.have_passed() {
      after.is_valid()
    }

    proved require if before.has_everyone_on_listed_streets()
        and are_listed
        and checks.have_passed() {
      after.has_everyone_on_listed_streets()
    }
  }
}

// Who is making a change.
data Actor { id: Text, rank: Int }

fn Actor.is_editor(self) -> Bool { @rank >= Role.editor.rank() }
fn Actor.is_in_newsroom(self) -> Bool { @rank >= Role.reporter.rank() }
fn Actor.may_write(self, key: TipKey) -> Bool { key.1 == @id and not @is_in_newsroom() }

fn names_are_own(before: State, after: State, by: Actor) -> Bool {
  by.is_editor() or after.names.all_changes(before.names, (id, _, _) => id == by.id)
}

fn editor_keeps_streets(before: State, after: State, by: Actor) -> Bool {
  keeps_listed = after.streets.all_changes(before.streets, (id, was, street) => {
    by.is_editor() and (street is not none or after.removed_streets.get(id) == was?.name)
  })

  keeps_removed = after.removed_streets.all_changes(before.removed_streets, (id, was, _) => {
    was is none and before.streets.has(id) and not after.streets.has(id)
  })

  keeps_listed and keeps_removed
}

fn editor_keeps_households(before: State, after: State, by: Actor) -> Bool {
  keeps_addresses = after.households.all_changes(before.households, (_, was, address) => {
    // A household only goes along with its street.
    new = address
      else return by.is_editor() and was is some(gone) and not after.streets.has(gone.street)
    by.is_editor() and after.streets.has(new.street)
  })

  keeps_homes = after.homes.all_changes(before.homes, (_, _, home) => {
    by.is_editor() and (home is none or (home is some(id) and after.households.has(id)))
  })

  keeps_addresses and keeps_homes
}

// Otherwise the tips that have a removed one's number would pass to the new one.
fn numbers_are_new(before: State, after: State) -> Bool {
  streets_are = after.streets.all_changes(before.streets, (id, was, _) => {
    was is not none or before.last_street_id() < id <= after.last_street_id()
  })

  households_are = after.households.all_changes(before.households, (id, was, _) => {
    was is not none or before.last_household_id() < id <= after.last_household_id()
  })

  none_go_back = after.last_street_id() >= before.last_street_id()
    and after.last_household_id() >= before.last_household_id()
  streets_are and households_are and none_go_back
}

fn stays_follow_homes(before: State, after: State) -> Bool {
  after.homes.all_changes(before.homes, (id, _, _) => stay_follows_home(before, after, id))
    and after.stays.all_changes(before.stays, (id, _, _) => stay_follows_home(before, after, id))
}

fn stay_follows_home(before: State, after: State, id: Str) -> Bool {
  (was, is_now) = (before.stay_of(id), after.stay_of(id))
  moves_in = after.homes.has(id) and after.homes.get(id) != before.homes.get(id)
  if moves_in { is_now > was } else { is_now == was }
}

fn only_residents_move_in(before: State, after: State, accounts: members.Members) -> Bool {
  after.homes.all_changes(
    before.homes,
    (id, _, home) => home is none or may_have_home(accounts, id),
  )
}

// Nothing lists the accounts that a change has disabled, so this looks at all that it could have.
// For an editor that's everyone's, and for anyone else just their own.
fn only_residents_stay(after: State, accounts: members.Members, by: Actor) -> Bool {
  housed = if by.is_editor() {
    after.homes.all().keys()
  } else {
    [by.id].filter(id => after.homes.has(id))
  }

  housed.all(id => may_have_home(accounts, id))
}

fn may_have_home(accounts: members.Members, id: Str) -> Bool {
  member = accounts.get(id) else return true
  member.role < Role.reporter.rank() and not member.disabled
}

fn addresses_are_own(before: State, after: State, by: Actor) -> Bool {
  after.stated_addresses.all_changes(before.stated_addresses, (id, _, address) => {
    id == by.id or (by.is_editor() and address is none)
  })
}

// All that someone else's change can do to a sealed tip is open it.
fn tips_are_own(before: State, after: State, by: Actor) -> Bool {
  after.sealed.all_changes(before.sealed, (key, _, row) => {
    stored = row else return by.may_write(key) or after.opened.has(key)
    by.may_write(key) and stored.owner == by.id and after.is_counted(by.id, unsealed(stored))
  })
}

// Otherwise one change could count a week, and then withdraw it.
fn withdrawing_opens_none(before: State, after: State) -> Bool {
  after.sealed.all_changes(before.sealed, (key, _, row) => {
    is_kept = row is not none or after.opened.has(key)
    is_kept or after.opened.all_changes(before.opened, (other, _, _) => other.0 != key.0)
  })
}

// A withdrawn tip has no sealed row to come from, so this also keeps it from opening.
fn tips_open_as_saved(before: State, after: State, by: Actor) -> Bool {
  after.opened.all_changes(before.opened, (key, _, row) => {
    open = row else return true
    was_saved = before.sealed.get(key) is some(stored) and unsealed(stored) == open.tip
    (was_saved or by.may_write(key)) and after.is_counted(key.1, open.tip)
  })
}

fn tips_open_with_backing(before: State, after: State) -> Bool {
  after.opened.all_changes(before.opened, (key, _, row) => {
    open = row else return true
    after.is_backed(key.0, open.tip)
  })
}

// If the editor's change to someone's record could open a tip, that would show who wrote it.
fn writers_open_tips(before: State, after: State, by: Actor) -> Bool {
  after.opened.all_changes(before.opened, (key, _, row) => {
    own = (key.0, by.id)
    row is none or (by.may_write(own) and (after.opened.has(own) or after.sealed.has(own)))
  })
}

fn newsroom_follows_up(before: State, after: State, by: Actor) -> Bool {
  after.follow_ups.all_changes(
    before.follow_ups,
    (_, _, row) => by.is_in_newsroom() and row?.author == by.id,
  )
}

// A tip that was both open and sealed could be changed or withdrawn, and one that had another owner
// would be theirs to read.
fn tips_are_filed(before: State, after: State) -> Bool {
  sealed_are_filed = after.sealed.all_changes(before.sealed, (key, _, row) => {
    stored = row else return true
    stored.owner == key.1 and not after.opened.has(key)
  })

  sealed_are_filed
    and after.opened.all_changes(
      before.opened,
      (key, _, row) => row is none or not after.sealed.has(key),
    )
}

// Such a tip could start to count when the editor recorded its writer.
fn stays_have_begun(before: State, after: State) -> Bool {
  sealed_have = after.sealed.all_changes(before.sealed, (key, _, row) => {
    stored = row else return true

    // The proof of a start can't see through `unsealed`.
    tip = stored.read(private_rows.read_as(stored.owner)) else return false
    tip.stay <= after.stay_of(key.1)
  })

  opened_have = after.opened.all_changes(before.opened, (key, _, row) => {
    open = row else return true
    open.tip.stay <= after.stay_of(key.1)
  })

  none_go_back =
    after.stays.all_changes(before.stays, (id, _, _) => after.stay_of(id) >= before.stay_of(id))
  sealed_have and opened_have and none_go_back
}

// Tips are counted by their households' numbers. An address would have two of those if it were
// recorded twice, or if its street were listed twice.
fn addresses_are_unique(before: State, after: State) -> Bool {
  streets_differ = after.streets.all_changes(before.streets, (_, _, row) => {
    street = row else return true
    after.streets.count_by(it => it.name, spelling.key(street.name)) <= 1
  })

  streets_differ and after.households.all_changes(before.households, (_, _, row) => {
    address = row else return true
    after.households.count_by(it => it.address, address.key()) <= 1
  })
}

// Saving an address could break this, and so could removing what one refers to.
fn addresses_are_listed(before: State, after: State) -> Bool {
  State { streets, households, homes, stated_addresses, .. } = after
  saved_are = homes.all_new_values(before.homes, id => id, id => households.has(id))
    and households.all_new_values(before.households, it => it.street, id => streets.has(id))
    and stated_addresses.all_new_values(
      before.stated_addresses,
      it => it.street,
      id => streets.has(id),
    )

  // Only a removal has to look at everyone.
  removes_none = streets.all_changes(before.streets, (_, _, row) => row is not none)
    and households.all_changes(before.households, (_, _, row) => row is not none)
  saved_are and (removes_none or leaves_no_address_behind(before, after))
}

fn leaves_no_address_behind(before: State, after: State) -> Bool {
  addresses = after.households.all().values() + after.stated_addresses.all().values()
  addresses.all(it => after.streets.has(it.street) or not before.streets.has(it.street))
    and after.homes.all()
      .values()
      .all(id => after.households.has(id) or not before.households.has(id))
}

// ## For proofs

// Unless it's saved again, a tip counts after a change just if it did before, and its writer has
// stayed where they were.
spec fn leaving_is_final(before: State, after: State) -> Bool {
  every key: TipKey {
    if before.saved_tip(key) is some(tip) and after.saved_tip(key) == tip {
      after.counts(key.1, tip)
        == (before.counts(key.1, tip) and after.homes.row(key.1) == before.homes.row(key.1))
    }
  }
}

// Everyone lives where they did, and no tip or follow-up has changed.
pub spec fn State.differs_only_by_addresses(self, before: State) -> Bool {
  identical(self, State {
    ..before,
    streets: @streets,
    removed_streets: @removed_streets,
    households: @households,
    removed_household_count: @removed_household_count,
  })
}

// Whoever is recorded, or waiting to be, is on a listed street.
spec fn State.has_everyone_on_listed_streets(self) -> Bool {
  (every id: Int {
    if @households.row(id) is some(address) { @streets.row(address.street) is not none }
  })
    and every person: Text {
      (if @homes.row(person) is some(id) { @households.row(id) is not none })
        and (if @stated_addresses.row(person) is some(address) {
          @streets.row(address.street) is not none
        })
    }
}

// What's true of the stored rows after every change.
pub spec fn State.is_valid(self) -> Bool {
  @has_no_early_tips() and every key: TipKey {
    if @sealed.row(key) is some(stored) { stored.owner == key.1 and @opened.row(key) is none }
  }
}

spec fn State.has_no_early_tips(self) -> Bool {
  every key: TipKey {
    (if @sealed.row(key) is some(stored) { unsealed(stored).stay <= @latest_stay(key.1) })
      and (if @opened.row(key) is some(open) { open.tip.stay <= @latest_stay(key.1) })
  }
}

// A tip has the same words, number and contact in each of its weeks.
pub spec fn State.weeks_agree(self) -> Bool {
  every key: TipKey {
    every week: time.Date {
      if @saved_tip(key) is some(one)
          and @saved_tip((TopicKey { ..key.0, week }, key.1)) is some(other)
          and one.serial_in(key.0.week) == other.serial_in(week) {
        (one.words, one.needs, one.contact) == (other.words, other.needs, other.contact)
      }
    }
  }
}

pub proof fn new_state_is_valid() {
  claim State {}.is_valid() and State {}.keeps_none_waiting()
  claim State {}.has_everyone_on_listed_streets()
}

// That covers a new server, and the rows of any release before tips had several weeks.
pub proof fn tips_without_serials_agree(db: State) {
  require every key: TipKey { db.saved_tip(key)?.serial is none }
  claim db.weeks_agree()
}
