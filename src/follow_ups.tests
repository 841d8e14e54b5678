import calls { ExportCall }
import test_tabs { css }
import server/scenarios { becomes_true }
import ./account { signed_in }
import ./main { play }
import ./people { invited }
import ./town { busy_town, dry_taps, resident, sending, set_up_town }
import ./incidents

with scenarios

pub fn following_up(topic: Topic, message: Message = "") -> ExportCall<Details> {
  Server.follow_ups.save(topic, Edit.of(Details {}, Details { status: :looking, message }))
}

test "a reporter's message reaches those whose tips are open, and not one whose tip is sealed"
    with test_tabs {
  play(() => {
    _ = busy_town()
    (ann, di) = (signed_in("ann").open_tab("/tips"), signed_in("di").open_tab("/tips"))
    rae = invited("Rae", :reporter).0.open_tab("/incidents/1/2027-03-01/no_water")
    rae.type("The story", "Looking into it")
    rae.type("Message to the residents", "I've called the water company.")
    rae.click("Save")
    expect rae.is_visible("Last saved by Rae, Mar 1, 2027")

    expect becomes_true(5s, () => ann.texts(css(".message")) == ["I've called the water company."])
    expect ann.texts(css(".story")) == ["Looking into it"] and ann.is_visible("Rae, Mar 1, 2027")
    di.reload()
    expect di.count(css(".note")) == 0

    rae.click("All incidents")
    expect rae.texts(css("td .story"))[..2] == ["Looking into it", "Not picked up yet"]
    expect rae.texts(css(".stats dd"))[3] == "3"
  })
}

test "one reporter doesn't overwrite another unawares, or take over their message" {
  play(() => {
    (editor, (rae, _)) = (busy_town(), invited("Rae", :reporter))
    saved = rae.send(following_up(dry_taps(), "Mine"))
    expect editor.send(following_up(dry_taps(), "No, mine")) fails e
      and e.code == "changed_elsewhere"
    _ = editor.send(Server.follow_ups.save(dry_taps(), Edit.of(saved, saved)))
    expect rae.send(Server.incidents.one(dry_taps())).summary.update?.author_name == "Rae"
  })
}

test "a resident can't follow up, and nobody can on tips that are sealed" {
  play(() => {
    editor = set_up_town()
    ann = resident(editor, "ann", "1")
    ann.send(sending(needs: 1))
    expect editor.send(following_up(dry_taps())) fails e and e.kind is :not_found
    resident(editor, "bo", "2").send(sending(needs: 1))
    expect ann.send(following_up(dry_taps())) fails e and e.kind is :forbidden
  })
}
