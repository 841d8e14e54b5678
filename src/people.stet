// What editors do to other people's accounts. They can demote or disable each other, but nobody can
// change their own, so an editor is always left.
//
// Nothing here sets a password or an address, since whoever can do that can sign in as anyone, and
// read what's private to them. People choose their own passwords, by a link that's mailed to them.
import server/backend { After, Staff, Tx }
import server/members
import server/password_reset
import ./account
import ./account { UserName }
import ./account_mail
import ./households
import ./roles
import ./roles { Role }
import ./state { database, State }

// If the role went to whoever joined first, a stranger could take over a new server. If no editor
// can sign in, a new ADMIN_EMAIL adds another, who can then disable the old ones.
pub fn add_first_editor() {
  members.add_admin_from_env_with(
    "ADMIN_EMAIL",
    "ADMIN_PASSWORD",
    database,
    Role.editor.rank(),
    (draft, editor) => { draft.state.names.insert(editor.id, "The editor") },
  )
}

pub data Person {
  key id: Text,
  name: Text,
  email: Text,
  role: Role,
  household: Int?,
  home: Text?,
  stated_address: households.AddressFields?,
  stated_text: Text?,
  is_invited: Bool,
  is_disabled: Bool,
  may_change: Bool,
}

// secrecy.stet's proof is about `described`, so put any new logic there.
export query list(staff: Staff) -> List<Person> {
  described(staff, database.state(), database.members().list().items)
}

pub fn described(staff: Staff, db: State, accounts: [members.Member]) -> List<Person> {
  accounts.map(member => Person {
    id: member.id,
    name: account.name_of(db, member.id),
    email: member.name,
    role: roles.with_rank(member.role),
    household: db.homes.get(member.id),
    home: households.home_text(db, member.id),
    stated_address: households.stated_address(db, member.id),
    stated_text: households.stated_text(db, member.id),
    is_invited: member.invited,
    is_disabled: member.disabled,
    may_change: member.id != staff.id,
  })
}

// Adds a member, and mails them a link. Until they've used it, inviting them again sends a new one.
// Checking the mail settings needs a port, which a transaction can't use. So this returns `After`,
// and Invitation's `save` is the transaction.
export mutation invite(_: Staff, name: UserName, email: Text, role: Role) -> After<Invitation, ()> {
  account_mail.check_can_send()
  After(Invitation { name, email, role })
}

data Invitation { name: UserName, email: Text, role: Role }

Invitation is backend.Change {
  fn save(self, staff: Staff, edit db: State, edit tx: Tx) {
    claim if succeeds and @role is not :resident {
      every members.set_role(_, id, _, _, _) returned _ { db.homes.row(id) is none }
    }

    member = password_reset.invite(edit tx, @email, members.as_staff(staff), database)
    members.set_role(edit tx, member.id, @role.rank(), members.as_staff(staff), database)
    db.names.put(member.id, @name)
    if @role is not :resident { db.move_out(member.id) }
  }
}

// Removes someone who hasn't accepted, which ends their link and frees their address.
export mutation withdraw(staff: Staff, edit db: State, edit tx: Tx, id: Text) {
  claim if succeeds { db.homes.row(id) is none }

  members.withdraw_invitation(edit tx, id, members.as_staff(staff), database)
  db.names.remove(id)
  db.move_out(id)
}

export mutation set_role(staff: Staff, edit db: State, edit tx: Tx, id: Text, role: Role) {
  claim if succeeds and role is not :resident { db.homes.row(id) is none }

  members.set_role(edit tx, id, role.rank(), members.as_staff(staff), database)
  if role is not :resident { db.move_out(id) }
}

// For someone who has left. They're signed out, can't sign in, and no longer belong to a household.
export mutation set_disabled(
  staff: Staff,
  edit db: State,
  edit tx: Tx,
  id: Text,
  is_disabled: Bool,
) {
  claim if succeeds and is_disabled { db.homes.row(id) is none }

  if is_disabled {
    members.disable(edit tx, id, members.as_staff(staff), database)
    db.move_out(id)
  } else {
    members.enable(edit tx, id, members.as_staff(staff), database)
  }
}
