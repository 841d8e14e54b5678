import server/scenarios { anonymous, kill, start, wait }
import ./account { joined }
import ./main { play }
import ./people { invited }
import ./town {
  changing, closing, dry_taps_in, dry_taps_on, mill_lane, newest_tip, resident, sending,
  set_up_town, withdrawing,
}
import ./following

with scenarios

test "a resident sends one tip on a topic, changes it, withdraws it, and can then send another" {
  play(() => {
    ann = resident(set_up_town(), "ann", "1")
    ann.send(sending(needs: 3))
    expect ann.send(sending(needs: 2)) fails e and e.message.contains("already sent")
    _ = ann.send(changing(ann, needs: 2))
    expect newest_tip(ann).sent.details.needs == 2

    withdrawal = withdrawing(ann)
    ann.send(withdrawal)
    expect ann.send(Server.following.mine()).is_empty()
    expect ann.send(withdrawal) fails e and e.message == "That tip has been withdrawn."

    // A withdrawal that arrives late doesn't take the new tip, even one with the same words.
    wait(1m)
    ann.send(sending(needs: 2))
    expect ann.send(withdrawal) fails e and e.code == "changed_elsewhere"
  })
}

test "a housemate can't see, change or withdraw a tip" {
  play(() => {
    editor = set_up_town()
    (ann, bo) = (resident(editor, "ann", "1"), resident(editor, "bo", "1"))
    ann.send(sending(needs: 1))
    expect bo.send(Server.following.mine()).is_empty()
    expect bo.send(changing(ann, needs: 2)) fails e and e.kind is :not_found
    expect bo.send(withdrawing(ann)) fails e and e.kind is :not_found
  })
}

test "only a resident with a household sends a tip" {
  play(() => {
    editor = set_up_town()
    expect anonymous().send(sending(needs: 1)) fails e and e.kind is :signed_out
    expect joined("mal").send(sending(needs: 1)) fails e
      and e.message.contains("record your household")
    for person in [copy editor, invited("rae", :reporter).0] {
      expect person.send(sending(needs: 1)) fails e
        and e.message.contains("you work in the newsroom")
      expect person.send(Server.following.mine()) fails e and e.kind is :forbidden
    }
  })
}

test "a tip is about a street that's listed and not closed, and a recent week" {
  play(() => {
    editor = set_up_town()
    ann = resident(editor, "ann", "1")
    for week in ["2027-03-08", "2027-02-23", "2026-08-24", "9999-12-27", "0001-01-01"] {
      expect ann.send(sending(dry_taps_in(week), needs: 1)) fails e
        and e.message == "Choose this week, or one of the 25 before it."
    }

    expect ann.send(sending(dry_taps_on(3), needs: 1)) fails e
      and e.message.contains("listed streets")
    _ = editor.send(closing(mill_lane, "Mill Lane"))
    expect ann.send(sending(needs: 1)) fails e and e.message.contains("no longer takes tips")
  })
}

test "a tip that's sent again after a restart is saved once, and isn't refused" {
  play(() => {
    ann = resident(set_up_town(), "ann", "1")
    same_call = ann.with_header("idempotency-key", "first-tip")
    same_call.send(sending(needs: 1))
    kill()
    start([])
    same_call.send(sending(needs: 1))
    expect ann.send(Server.following.mine()).size == 1
  })
}
