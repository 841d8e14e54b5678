// Scenes in which tips open, or mustn't. moving.tests has those in which a writer moves.
import sim
import tasks
import server/scenarios
import ./main { play }
import ./town {
  changing, dry_taps, dry_taps_in, dry_taps_on, newest_tip, oak_street, resident, sending,
  set_up_town, stages, withdrawing,
}
import ./following

with scenarios

test "each tip opens when it has the number that its own writer asked for" {
  play(() => {
    editor = set_up_town()
    town = ["ann", "bo", "cy", "di"].map(name => resident(editor, name, name))
    town[0].send(sending(needs: 1))
    town[1].send(sending(needs: 3))
    expect stages(town[..2]) == [:sealed, :sealed]
    town[2].send(sending(needs: 1))
    expect stages(town[..3]) == [:open, :sealed, :open]
    expect newest_tip(town[1]).weeks[0].has_incident
    town[3].send(sending(needs: 3))
    expect stages(town) == [:open, :open, :open, :open]
  })
}

test "tips match only on the same problem, street and week" {
  play(() => {
    editor = set_up_town()
    (ann, bo) = (resident(editor, "ann", "1"), resident(editor, "bo", "2"))
    ann.send(sending(needs: 1))
    bo.send(sending(Topic { ..dry_taps(), problem: :dirty_water }, needs: 1))
    bo.send(sending(dry_taps_on(oak_street), needs: 1))
    bo.send(sending(dry_taps_in("2027-02-22"), needs: 1))
    expect stages([ann]) == [:sealed]
    expect bo.send(Server.following.mine()).all(tip => tip.weeks[0].stage is :sealed)
  })
}

test "housemates don't back each other, and count once for a neighbor" {
  play(() => {
    editor = set_up_town()
    (ann, al, bo) =
      (resident(editor, "ann", "1"), resident(editor, "al", "1"), resident(editor, "bo", "2"))
    ann.send(sending(needs: 1))
    al.send(sending(needs: 1))
    bo.send(sending(needs: 2))
    expect stages([ann, al, bo]) == [:sealed, :sealed, :sealed]
    _ = bo.send(changing(bo, needs: 1))
    expect stages([ann, al, bo]) == [:open, :open, :open]
      and newest_tip(bo).weeks[0].opening?.support == 1
  })
}

test "a withdrawn tip doesn't count, and an open one can't be withdrawn, changed or sent again" {
  play(() => {
    editor = set_up_town()
    (ann, bo) = (resident(editor, "ann", "1"), resident(editor, "bo", "2"))
    ann.send(sending(needs: 1))
    ann.send(withdrawing(ann))
    bo.send(sending(needs: 1))
    expect stages([bo]) == [:sealed]

    ann.send(sending(needs: 1))
    expect bo.send(withdrawing(bo)) fails e and e.message.contains("has opened")
    expect bo.send(changing(bo, needs: 9)) fails e and e.message.contains("has opened")
    expect bo.send(sending(needs: 9)) fails e and e.message.contains("already sent")
  })
}

// ## At the same time

// A scene is too long for `simulate` to try many orders of it, so each of these also has a seed.
test "four neighbors who all need three others send at once, and all four open" (_seed: sim.Seed) {
  set_time_limit(5m)
  play(() => {
    editor = set_up_town()
    town = ["ann", "bo", "cy", "di"].map(name => resident(editor, name, name))
    simulate(only: [], () => {
      _ = tasks.map_index(town.size, i => town[i].send(sending(needs: 3)))
    })

    expect stages(town) == [:open, :open, :open, :open]
  })
}

test "a withdrawal that races the tip that would open it either wins outright, or is refused" (
  _seed: sim.Seed,
) {
  set_time_limit(5m)
  play(() => {
    editor = set_up_town()
    (ann, bo) = (resident(editor, "ann", "1"), resident(editor, "bo", "2"))
    ann.send(sending(needs: 1))
    withdrawal = withdrawing(ann)
    replies = simulate(only: [], () => {
      tasks.map_index(2, i => if i == 0 {
        ann.post_call(withdrawal)
      } else {
        bo.post_call(sending(needs: 1))
      })
    })

    if replies[0].status() == 200 {
      expect ann.send(Server.following.mine()).is_empty() and stages([bo]) == [:sealed]
    } else {
      expect replies[0].contains("has opened") and stages([ann, bo]) == [:open, :open]
    }
  })
}

test "tips open together or not at all, even if the server crashes or its disk fails" {
  play(() => {
    editor = set_up_town()
    (ann, bo) = (resident(editor, "ann", "1"), resident(editor, "bo", "2"))
    ann.send(sending(needs: 1))
    same_call = bo.with_header("idempotency-key", "bos-tip")
    _ = simulate(() => same_call.post_call(sending(needs: 1)))
    is_saved = not bo.send(Server.following.mine()).is_empty()
    expect (newest_tip(ann).weeks[0].stage is :open) == is_saved
    same_call.send(sending(needs: 1))
    expect stages([ann, bo]) == [:open, :open]
  })
}
