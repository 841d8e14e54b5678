// These tests break each rule in rules.stet on purpose. The mutations never do, so nothing else
// would notice if a rule were weakened or removed.

import ./corroboration { Needed }
import ./records { House }

// Ann, Bo and Cy are in households 1, 2 and 3, and Al lives with Ann. Ann has a sealed tip that
// needs one other.
fn sample_state() -> State {
  var sample = State {}
  sample.streets.insert(1, Street { name: "Mill Lane" })
  residents: [(Str, House)] = [("ann", "1a"), ("bo", "2"), ("cy", "3")]
  for index, (resident, house) in residents {
    sample.households.insert(index + 1, Address { street: 1, house })
    sample.homes.insert(resident, index + 1)
  }

  sample.homes.insert("al", 1)
  put_sealed(edit sample, "ann", tip_from(1, needs: 1))
  sample
}

fn key_of(author: Str) -> TipKey {
  (TopicKey { street: 1, week: time.date(Moment.epoch()), problem: "no_water" }, author)
}

fn tip_from(household: Int, needs: Needed = 2) -> Tip {
  Tip { household, needs, words: "No water", contact: "", sent_at: Moment.epoch() }
}

fn put_sealed(edit db: State, author: Str, take tip: Tip) {
  db.sealed.put(key_of(author), Private(author, tip))
}

// Returns the name of the first rule that stops `user_id` from making this edit to the sample, or
// "". The tests name it, so that one rule can't cover for another that has been weakened.
fn broken(user_id: Str, role: Role = :resident, make_edit: fn(edit State)) -> Text {
  broken_from(sample_state(), user_id, role, make_edit)
}

fn broken_from(before: State, user_id: Str, role: Role, make_edit: fn(edit State)) -> Text {
  var after = copy before, tx = saved_state.fake_tx(user_id, Moment.epoch(), role.rank())
  make_edit(edit after)
  saved_state.run_rules(before, after, edit tx)
  if tx.broken_rule is some(rule) { "{rule}" } else { "" }
}

test "only an editor sets someone else's name" {
  rule = "only an editor sets someone else's name"
  expect broken("ann", db => db.names.put("ann", "Ann")) == ""
  expect broken("bo", each(Role.resident, Role.reporter), db => db.names.put("ann", "Ann")) == rule
  expect broken("ed", :editor, db => db.names.put("ann", "Ann")) == ""
}

test "only an editor lists streets" {
  rule = "only an editor lists or removes streets"
  (id, street) = (each(1, 2), Street { name: "Oak Street" })
  expect broken("ed", :editor, db => db.streets.put(id, street)) == ""
  expect broken("bo", each(Role.resident, Role.reporter), db => db.streets.put(id, street)) == rule
}

// The sample also has Mill Ln, whose only household is empty.
fn with_unused_street() -> State {
  var sample = sample_state()
  sample.streets.insert(2, Street { name: "Mill Ln" })
  sample.households.insert(4, Address { street: 2, house: "12" })
  sample
}

fn remove_unused_street(edit db: State) {
  db.streets.remove(2)
  db.removed_streets.put(2, "Mill Ln")
  db.households.remove(4)
  db.removed_household_count += 1
}

test "only an editor removes a street, and its name is kept" {
  rule = "only an editor lists or removes streets"
  var before = with_unused_street()
  other_role = each(Role.resident, Role.reporter)
  expect broken_from(before, "ed", :editor, db => remove_unused_street(edit db)) == ""
  expect broken_from(before, "bo", other_role, db => remove_unused_street(edit db)) == rule
  expect broken("ed", :editor, db => db.streets.remove(1)) == rule
  expect broken("ed", :editor, db => db.removed_streets.put(each(1, 2), "Mill Lane")) == rule

  remove_unused_street(edit before)
  expect broken_from(before, "ed", :editor, db => db.removed_streets.remove(2)) == rule
}

test "no street or household gets a number that another has had" {
  rule = "no street or household gets a number that another has had"
  var before = with_unused_street()
  remove_unused_street(edit before)
  (street, address) = (Street { name: "Ash Row" }, Address { street: 1, house: "9" })
  expect broken_from(before, "ed", :editor, db => db.streets.put(3, street)) == ""
  expect broken_from(before, "ed", :editor, db => db.households.put(5, address)) == ""
  expect broken_from(before, "ed", :editor, db => db.streets.put(each(2, 4), street)) == rule
  expect broken_from(before, "ed", :editor, db => db.households.put(each(4, 6), address)) == rule
  expect broken_from(before, "ed", :editor, db => { db.removed_household_count = 0 }) == rule
}

test "nobody is recorded or waiting on a street that isn't listed" {
  rule = "nobody is recorded or waiting on a street that isn't listed"
  address = Address { street: 2, house: "15" }
  expect broken("di", db => db.stated_addresses.put("di", address)) == rule
  expect broken_from(with_unused_street(), "ed", :editor, db => {
    db.streets.remove(2)
    db.removed_streets.put(2, "Mill Ln")
  }) == rule

  var before = with_unused_street()
  if each(true, false) {
    before.move_in(["di"], 4)
  } else {
    before.stated_addresses.put("di", address)
  }

  expect broken_from(before, "ed", :editor, db => remove_unused_street(edit db)) == rule
}

test "only an editor records households" {
  rule = "only an editor records households"
  (address, other_role) = (Address { street: 1, house: "9" }, each(Role.resident, Role.reporter))
  expect broken("ed", :editor, db => db.households.put(4, address)) == ""
  expect broken("ed", :editor, db => db.move_in(["bo"], 1)) == ""
  expect broken("bo", other_role, db => db.households.put(4, address)) == rule
  expect broken("bo", other_role, db => db.homes.put("bo", 1)) == rule
  expect broken("bo", other_role, db => db.homes.remove("ann")) == rule
  expect broken("ed", :editor, db => db.homes.put("bo", 4)) == rule
  expect broken("ed", :editor, db => db.households.remove(3)) == rule
  expect broken("ed", :editor, db => db.households.put(4, Address { ..address, street: 2 })) == rule
}

test "one address is one household" {
  rule = "one address is one household"
  (anns, added_or_edited) = (Address { street: 1, house: "1 A" }, each(4, 2))
  expect broken("ed", :editor, db => db.households.put(added_or_edited, anns)) == rule
  expect broken("ed", :editor, db => db.households.put(1, anns)) == ""
  expect broken("ed", :editor, db => db.streets.put(2, Street { name: "MILL LANE" })) == rule
  expect broken("ed", :editor, db => {
    db.streets.put(2, Street { name: "Oak Street" })
    db.households.put(4, Address { ..anns, street: 2 })
  }) == ""
}

test "a stay begins just when someone moves in" {
  rule = "a stay begins just when someone moves in"
  expect broken("ed", :editor, db => db.homes.put(each("ann", "di"), 2)) == rule
  expect broken("ed", :editor, db => db.stays.put("ann", each(-1, 1))) == rule
}

test "no tip is from a stay that's yet to begin" {
  // A change would break another rule first, so these are rows that a release starts on.
  var rows = sample_state()
  expect stays_have_begun(State {}, rows)
  early = Tip { ..tip_from(2), stay: 1 }
  if each(true, false) {
    put_sealed(edit rows, "bo", early)
  } else {
    rows.opened.put(key_of("bo"), OpenTip { tip: early, opened_at: Moment.epoch() })
  }

  expect not stays_have_begun(State {}, rows)
}

type Departure = stays | is_hired | is_disabled

// Returns the rule that's broken if an editor's change does that to Di's account, and leaves her in
// a household.
fn broken_by(departure: Departure, was_recorded: Bool) -> Text {
  var before = sample_state(), tx = saved_state.fake_tx("ed", Moment.epoch(), Role.editor.rank())
  di = members.add_account(edit tx, "di@example.com", members.no_password(), database).id
  match departure {
    :stays => {}
    :is_hired =>
      members.set_role(edit tx, di, Role.reporter.rank(), members.allowed_by_app(), database)
    :is_disabled => members.disable(edit tx, di, members.allowed_by_app(), database)
  }

  if was_recorded { before.homes.put(di, 1) }
  var after = copy before
  after.move_in([di], 1)
  saved_state.run_rules(before, after, edit tx)
  if tx.broken_rule is some(rule) { "{rule}" } else { "" }
}

test "nobody who is hired or disabled has a household" {
  departure: Departure = each(:is_hired, :is_disabled)
  expect broken_by(:stays, was_recorded: each(false, true)) == ""
  expect broken_by(departure, was_recorded: false)
    == "nobody who is hired or disabled is recorded in a household"
  expect broken_by(departure, was_recorded: true)
    == "whoever is hired or disabled leaves their household"
}

test "only I can say where I live" {
  rule = "only I can say where I live"
  address = Address { street: 1, house: "9" }
  expect broken("ann", db => db.stated_addresses.put("ann", address)) == ""
  expect broken(
    "bo",
    each(Role.resident, Role.editor),
    db => db.stated_addresses.put("ann", address),
  ) == rule
}

test "only I send, change or withdraw my tip, from my own household" {
  rule = "only I send, change or withdraw my tip"
  expect broken("bo", db => put_sealed(edit db, "bo", tip_from(2))) == ""
  expect broken("ann", db => put_sealed(edit db, "ann", tip_from(1))) == ""
  expect broken("ann", db => db.sealed.remove(key_of("ann"))) == ""
  expect broken("bo", db => put_sealed(edit db, "bo", tip_from(3))) == rule
  expect broken("di", db => put_sealed(edit db, "di", tip_from(1))) == rule
  expect broken("bo", db => db.sealed.put(key_of("bo"), Private("cy", tip_from(2)))) == rule

  role = each(Role.resident, Role.editor)
  expect broken("bo", role, db => put_sealed(edit db, "ann", tip_from(1))) == rule
  expect broken("bo", role, db => db.sealed.remove(key_of("ann"))) == rule
}

test "nobody in the newsroom sends a tip" {
  rule = "only I send, change or withdraw my tip"
  expect broken(
    "bo",
    each(Role.reporter, Role.editor),
    db => put_sealed(edit db, "bo", tip_from(2)),
  ) == rule
}

// Opens Ann's tip as `anns`, along with a new one from Bo.
fn open_with_bo(edit db: State, take anns: Tip, take bos: Tip) {
  db.sealed.remove(key_of("ann"))
  db.opened.put(key_of("ann"), OpenTip { tip: anns, opened_at: Moment.epoch() })
  db.opened.put(key_of("bo"), OpenTip { tip: bos, opened_at: Moment.epoch() })
}

test "a tip opens only with enough other households" {
  rule = "a tip opens only with enough other households"
  anns = tip_from(1, needs: 1)
  expect broken("bo", db => open_with_bo(edit db, anns, tip_from(2, needs: 1))) == ""
  expect broken("bo", db => open_with_bo(edit db, anns, tip_from(2, needs: 2))) == rule
  expect broken("al", db => {
    db.opened.put(key_of(each("al", "ann")), OpenTip { tip: anns, opened_at: Moment.epoch() })
  }) == rule

  expect broken("al", db => {
    for housemate in ["al", "ann"] {
      db.opened.put(key_of(housemate), OpenTip { tip: anns, opened_at: Moment.epoch() })
    }
  }) == rule
}

test "withdrawing a week opens no tip in it" {
  var before = sample_state()
  for (author, household) in [("bo", 2), ("cy", 3)] {
    put_sealed(edit before, author, tip_from(household, needs: 1))
  }

  rule = broken_from(before, "ann", :resident, db => {
    db.sealed.remove(key_of("ann"))
    for (author, household) in [("bo", 2), ("cy", 3)] {
      db.sealed.remove(key_of(author))
      db.opened.put(key_of(author), OpenTip {
        tip: tip_from(household, needs: 1),
        opened_at: Moment.epoch(),
      })
    }
  })

  expect rule == "withdrawing a week opens no tip in it"
}

test "a tip opens only when a resident saves one on its topic" {
  var before = sample_state()
  put_sealed(edit before, "bo", tip_from(2, needs: 1))
  (user_id, role): (Str, Role) = each(("ed", :editor), ("ann", :reporter), ("cy", :resident))
  rule = broken_from(before, user_id, role, db => {
    db.sealed.remove(key_of("bo"))
    open_with_bo(edit db, tip_from(1, needs: 1), tip_from(2, needs: 1))
  })

  expect rule == "a tip opens only when a resident saves one on its topic"
}

test "a tip from an earlier stay neither opens nor backs another" {
  var before = sample_state()
  (anns, bos) = (tip_from(1, needs: 1), tip_from(2, needs: 1))
  before.move_out("ann")
  before.move_in(["ann"], 1)
  expect broken_from(before, "bo", :resident, db => open_with_bo(edit db, anns, bos))
    == "a tip opens just as its writer last saved it"

  before.sealed.remove(key_of("ann"))
  before.opened.put(key_of("ann"), OpenTip { tip: anns, opened_at: Moment.epoch() })
  expect broken_from(before, "bo", :resident, db => {
    db.opened.put(key_of("bo"), OpenTip { tip: bos, opened_at: Moment.epoch() })
  }) == "a tip opens only with enough other households"
}

test "a withdrawn tip doesn't open" {
  var before = sample_state()
  before.sealed.remove(key_of("ann"))
  (anns, bos) = (tip_from(1, needs: 1), tip_from(2, needs: 1))
  expect broken_from(before, "bo", :resident, db => open_with_bo(edit db, anns, bos))
    == "a tip opens just as its writer last saved it"
}

test "a tip opens just as its writer last saved it" {
  rule = "a tip opens just as its writer last saved it"
  (anns, bos) = (tip_from(1, needs: 1), tip_from(2, needs: 1))
  expect broken("bo", db => open_with_bo(edit db, Tip { ..anns, words: "All fine" }, bos)) == rule
  expect broken("bo", db => open_with_bo(edit db, anns, tip_from(3, needs: 1))) == rule
  expect broken(each("ann", "cy"), db => open_with_bo(edit db, anns, bos)) == rule
  expect broken("bo", :reporter, db => open_with_bo(edit db, anns, bos)) == rule
}

test "an open tip is never changed or removed" {
  rule = "an open tip is never changed or removed"
  var before = sample_state()
  open_with_bo(edit before, tip_from(1, needs: 1), tip_from(2, needs: 1))
  expect broken_from(before, "bo", :resident, db => db.opened.remove(key_of("bo"))) == rule
  expect broken_from(before, "bo", :resident, db => {
    _ = db.opened.update(key_of("bo"), open => { open.tip.words = "All fine" })
  }) == rule
}

test "only the newsroom follows up, under its own names" {
  rule = "only the newsroom follows up, under its own names"
  follow_up = FollowUp { status: :looking, message: "", author: "rae", saved_at: Moment.epoch() }
  topic = key_of("ann").0
  expect broken("rae", :reporter, db => db.follow_ups.put(topic, follow_up)) == ""
  expect broken("rae", :resident, db => db.follow_ups.put(topic, follow_up)) == rule
  expect broken("ed", :editor, db => db.follow_ups.put(topic, follow_up)) == rule
}

test "a tip is kept once, under its writer" {
  rule = "a tip is kept once, under its writer"
  var before = sample_state()
  open_with_bo(edit before, tip_from(1, needs: 1), tip_from(2, needs: 1))
  expect broken_from(before, "bo", :resident, db => put_sealed(edit db, "bo", tip_from(2))) == rule
  expect broken("bo", db => {
    open_with_bo(edit db, tip_from(1, needs: 1), tip_from(2, needs: 1))
    put_sealed(edit db, "ann", tip_from(1, needs: 1))
  }) == rule
}
