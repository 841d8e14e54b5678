import test_tabs { css }
import server/scenarios { TestClient, anonymous, checkpoint, wait }
import ./account { mailed_code, signed_in }
import ./main { play }
import ./people
import ./reset
import ./roles { Role }

// Returns someone whom the editor has invited, and their account's id.
pub fn invited(name: Str, role: Role = :resident) -> (TestClient, Text) {
  (editor, since) = (signed_in("editor"), checkpoint())
  editor.send(Server.people.invite(name, "{name.lower_ascii()}@example.com", role))
  anonymous().send(Server.reset.set_password(mailed_code(name, since), "a-password"))
  (signed_in(name), id_of(editor, name))
}

pub fn id_of(editor: TestClient, name: Str) -> Text {
  everyone = editor.send(Server.people.list())
  copy (everyone.first_where(it => it.name == name) else panic("not listed")).id
}

test "the editor invites a reporter, makes them a resident, and disables them"
    with scenarios, test_tabs {
  play(() => {
    (office, since) = (signed_in("editor").open_tab("/people"), checkpoint())
    office.click("Invite someone")
    office.type("Their name", "ann")
    office.type("Their email", "ann@example.com")
    office.type("Their role", "reporter")
    office.click("Send the invitation")
    anonymous().send(Server.reset.set_password(mailed_code("ann", since), "a-password"))

    ann = signed_in("ann")
    expect ann.send(Server.account.me()).role is :reporter
    office.click("More for ann@example.com")
    office.click("Make a resident")
    office.click("Change role")
    expect ann.send(Server.account.me()).role is :resident
    wait(1s)
    office.click("More for ann@example.com")
    office.click("Disable account")
    office.click("Disable")
    expect ann.send(Server.account.me()) fails e and e.kind is :signed_out
  })
}

test "a reporter can't see accounts, give a role, or disable anyone" with scenarios {
  play(() => {
    ((rae, rae_id), (_, bo_id)) = (invited("rae", :reporter), invited("bo"))
    inviting = Server.people.invite("cy", "cy@example.com", :resident)
    expect rae.send(inviting) fails e and e.kind is :forbidden
    expect rae.send(Server.people.list()) fails e and e.kind is :forbidden
    expect rae.send(Server.people.set_role(rae_id, :editor)) fails e and e.kind is :forbidden
    expect rae.send(Server.people.set_disabled(bo_id, true)) fails e and e.kind is :forbidden
  })
}

test "an editor can disable another, even the first, but not themselves" with scenarios {
  play(() => {
    ((ann, ann_id), first) = (invited("ann", :editor), signed_in("editor"))
    ann.send(Server.people.set_disabled(id_of(ann, "The editor"), true))
    expect first.send(Server.people.list()) fails e and e.kind is :signed_out
    expect ann.send(Server.people.set_disabled(ann_id, true)) fails e and e.kind is :forbidden
  })
}

test "the editor sees each account's role and standing, and can take back an invitation"
    with scenarios, test_tabs {
  play(() => {
    (editor, (_, bo), _) = (signed_in("editor"), invited("bo"), invited("rae", :reporter))
    editor.send(Server.people.set_disabled(bo, true))
    editor.send(Server.people.invite("ann", "ann@example.com", :resident))
    tab = editor.open_tab("/people")
    expect tab.texts(css(".person strong")) == ["ann", "bo", "rae", "The editor"]
    expect tab.texts(css(".role")) == ["Resident", "Resident", "Reporter", "Editor"]
    expect tab.texts(css(".standing")) == ["Invited", "Disabled", "Active", "Active"]
    expect not tab.is_visible("More for editor@example.com")

    tab.click("More for ann@example.com")
    tab.click("Take back invitation")
    expect tab.texts(css(".person strong")) == ["bo", "rae", "The editor"]
  })
}
