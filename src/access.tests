import server/access_test { Customer }
import server/scenarios { anonymous, TestClient }
import server/two_worlds
import ./account { joined, signed_in }
import ./households { Answer }
import ./main { play }
import ./people { id_of, invited }
import ./town {
  changing, day, dry_taps, following_up, recording, removing, renaming, resident, sending,
  set_up_town, stating, try_edits, withdrawing,
}

// This fails if a user can see or change what's another's, or use what's only for staff. It finds
// each export by itself. What the app is meant to share is listed here.
test "each route keeps users apart" with scenarios {
  set_time_limit(5m)
  access_test.run(play, set_up_users, [
    :shared("/_calls/account/join"),
    :shared("/_calls/reset/*"),
    :shared("/_calls/streets/list"),
    :shared_input("/_calls/home/state_address", "street"),
    :shared_input("/_calls/tips/send", "street"),
  ])
}

// The test above lets a `:shared` route send anything. This one plays a scene twice, changing only
// a secret, and fails if any route then sends an outsider something different.
test "only an editor can tell what a member's email address is" with scenarios {
  set_time_limit(5m)
  two_worlds.run(play, worlds => {
    editor = set_up_town()
    bo = resident(editor, "bo", "2")
    _ = worlds.secretly_either(
      owner: editor,
      outsiders: [bo, anonymous()],
      () => editor.post_call(Server.people.invite("Ann", "ann@example.com", :resident)),
      () => editor.post_call(Server.people.invite("Ann", "amy@example.com", :resident)),
    )
    try_edits(editor, bo, [bo, anonymous()])
  })
}

const only_for_editors =
  "/_calls/people/* /_calls/households/* /_calls/streets/* except /_calls/streets/list"

// This is called for each of two users, on one server.
fn set_up_users(name: Str) -> Customer {
  (user, signed_out, editor) = (joined(name), joined("old-{name}"), signed_in("editor"))
  expect signed_out.post("/_calls/sign_out", "").status() == 204
  ((reporter, _), (leaver, leaver_id)) =
    (invited("reporter-{name}", :reporter), invited("left-{name}", :editor))
  use_each_feature(editor, user, name)
  Customer {
    people: [user],
    staff: [copy editor, copy reporter],
    staff_only: [
      "/_calls/people/*", "/_calls/households/*", "/_calls/incidents/*", "/_calls/follow_ups/*",
      "/_calls/streets/add", "/_calls/streets/update", "/_calls/streets/remove",
    ],
    refused: [(signed_out, "/_calls/account/me"), (reporter, only_for_editors)],
    leavers: [(leaver, editor.new_call(Server.people.set_disabled(leaver_id, true)))],
  }
}

// Leaves the user with a street and a household of their own, and with a sealed tip and an open one
// about each problem.
fn use_each_feature(editor: TestClient, user: TestClient, name: Str) {
  street = editor.send(Server.streets.add("Street {name[0]}"))

  // The test copies a route's first call. This one is undone, so that it would work again.
  spare_id = invited("spare-{name}").1
  editor.send(recording(spare_id, street, "{name} barn"))
  for is_disabled in [true, false] {
    editor.send(Server.people.set_disabled(spare_id, is_disabled))
  }

  editor.send(recording(id_of(editor, name), street, "{name} cottage"))

  neighbor = resident(editor, "near-{name}", "{name} mill")
  for problem in Problem.all {
    incident = Topic { street, week: day("2027-02-22"), problem }
    for writer in [copy user, copy neighbor] { writer.send(sending(incident, needs: 1)) }
    _ = editor.send(Server.incidents.one(incident))

    user.send(sending(Topic { ..dry_taps(), street, problem }, needs: 1, words: "{name}'s trouble"))
    _ = user.send(changing(user, needs: 2))
  }

  user.send(sending(Topic { ..dry_taps(), street, week: day("2027-02-15") }, needs: 1))
  user.send(withdrawing(user))

  user.send(stating(street, "{name} lodge"))

  family = List.filled_by(3, i => invited("kin-{i}-{name}").1)
  for id in family { editor.send(recording(id, street, "{name} farm")) }
  farm = editor.send(Server.people.list()).first_where(it => it.id == family[0])?.household
  answers = [1, 2].map(i => Answer { resident_id: family[i], moves: i == 1 })
  moving_family = recording(family[0], street, "{name} hall", seen: farm, answers: answers)

  // These only work once. They come last, so that the test can have the others try them first.
  _ = editor.send(
    following_up(Topic { street, week: day("2027-02-22"), problem: :power_cut }, "On it")
  )
  _ = editor.send(renaming(street, "Street {name[0]}", "Road {name[0]}"))
  editor.send(moving_family)
  _ = editor.send(Server.streets.add("Mistake"))
  editor.send(removing(editor, "Mistake"))
}
