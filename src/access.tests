import calls { Edit }
import server/access_test { Customer }
import server/scenarios { anonymous, TestClient }
import server/two_worlds
import ./account { joined, signed_in }
import ./follow_ups { following_up }
import ./home
import ./households { recording }
import ./main { play }
import ./people { id_of, invited }
import ./town { changing, dry_taps, resident, sending, withdrawing }

// This fails if a user can see or change what's another's, or use what's only for staff. It finds
// each export by itself. What the app is meant to share is listed here.
test "each route keeps users apart" with scenarios {
  set_time_limit(5m)
  access_test.run(play, set_up_users, [
    :shared("/_calls/account/join"),
    :shared("/_calls/reset/*"),
    :shared("/_calls/streets/list"),
    :shared_input("/_calls/home/state_address", "street"),
    :shared_input("/_calls/tips/send", "street"),
  ])
}

// The test above lets a `:shared` route send anything. This one plays a scene twice, changing only
// a secret, and fails if any route then sends an outsider something different.
test "only an editor can tell what a member's email address is" with scenarios {
  set_time_limit(5m)
  two_worlds.run(play, worlds => {
    (editor, (bo, _)) = (signed_in("editor"), invited("bo"))
    _ = worlds.secretly_either(
      owner: editor,
      outsiders: [bo, anonymous()],
      () => editor.post_call(Server.people.invite("Ann", "ann@example.com", :resident)),
      () => editor.post_call(Server.people.invite("Ann", "amy@example.com", :resident)),
    )
  })
}

const only_for_editors =
  "/_calls/people/* /_calls/households/* /_calls/streets/* except /_calls/streets/list"

// This is called for each of two users, on one server.
fn set_up_users(name: Str) -> Customer {
  (user, signed_out, editor) = (joined(name), joined("old-{name}"), signed_in("editor"))
  expect signed_out.post("/_calls/sign_out", "").status() == 204
  ((reporter, _), (leaver, leaver_id)) =
    (invited("reporter-{name}", :reporter), invited("left-{name}", :editor))
  use_each_feature(editor, user, name)
  Customer {
    people: [user],
    staff: [copy editor, copy reporter],
    staff_only: [
      "/_calls/people/*", "/_calls/households/*", "/_calls/incidents/*", "/_calls/follow_ups/*",
      "/_calls/streets/add", "/_calls/streets/update",
    ],
    refused: [(signed_out, "/_calls/account/me"), (reporter, only_for_editors)],
    leavers: [(leaver, editor.new_call(Server.people.set_disabled(leaver_id, true)))],
  }
}

// Leaves the user with a street and a household of their own, a sealed tip and an open one.
fn use_each_feature(editor: TestClient, user: TestClient, name: Str) {
  listed = streets.Details { name: "Street {name[0]}", is_closed: false }
  street = editor.send(Server.streets.add(listed.name))
  _ = editor.send(Server.streets.update(street, Edit.of(listed, streets.Details {
    ..listed,
    name: "Road {name[0]}",
  })))

  editor.send(recording(id_of(editor, name), street, "{name} cottage"))
  user.send(Server.home.state_address(households.Address { street, house: "{name} lodge" }))

  power_cut = Topic { ..dry_taps(), street, problem: :power_cut }
  neighbor = resident(editor, "near-{name}", "{name} mill")
  for writer in [copy user, neighbor] { writer.send(sending(power_cut, needs: 1)) }
  _ = editor.send(Server.incidents.one(power_cut))
  _ = editor.send(following_up(power_cut, "On it"))

  sealed_tip = sending(Topic { ..dry_taps(), street }, needs: 1, words: "{name}'s taps are dry")
  user.send(sealed_tip)
  user.send(withdrawing(user))
  user.send(sealed_tip)
  _ = user.send(changing(user, needs: 2))
}
