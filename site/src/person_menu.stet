// What the editor can do to an account.
import icons { Icon }
import widgets/dialog
import widgets/menus { Menu, MenuItem }
import widgets/toasts
import ../../src/people { Person }
import ../../src/roles { Role }
import ./layout { DialogButtons, Field }

pub table role_label(role: Role) -> Str {
  :resident => "Resident"
  :reporter => "Reporter"
  :editor   => "Editor"
}

table with_article(role: Role) -> Str {
  :resident => "a resident"
  :reporter => "a reporter"
  :editor   => "an editor"
}

table powers(role: Role) -> Str {
  :resident => "They won't see incidents, and can send tips once you record their household."
  :reporter => "They'll read every open tip, and can't send tips or belong to a household."
  :editor   => "They'll read every open tip, and can change households, roles and your own account."
}

pub view PersonMenu(person: Person) {
  action give_role(role: Role) {
    skip if running

    question = "Make {person.name} {with_article(role)}?"
    if await dialog.confirm(question, detail: powers(role), accept: "Change role") {
      await Server.people.set_role(person.id, role)
    }
  }

  action disable() {
    skip if running

    detail = "They'll be signed out, and taken out of their household if they have one."
    question = "Disable {person.name}'s account?"
    if await dialog.confirm(question, detail: detail, accept: "Disable", is_destructive: true) {
      await Server.people.set_disabled(person.id, true)
    }
  }

  <Menu class="ghost icon small" aria-label="More for {person.email}">
    view label() { <Icon name={icons.ellipsis}/> }
    for role in Role.all if role != person.role key role {
      <MenuItem on.click={give_role(role)}>"Make {with_article(role)}"</MenuItem>
    }
    if person.is_disabled {
      <MenuItem on.click={Server.people.set_disabled(person.id, false)}>"Enable account"</MenuItem>
    } else {
      <MenuItem on.click={disable()}>"Disable account"</MenuItem>
    }
    if person.is_invited {
      <MenuItem on.click={Server.people.withdraw(person.id)}>"Take back invitation"</MenuItem>
    }
  </Menu>
}

pub view InviteDialog(on.close) {
  var role = Role.resident

  <dialog.Dialog aria-label="Invite someone" on.close={on.close()}>
    <form
      on.submit={
        await Server.people.invite(form)
        toasts.show("The invitation is on its way.", kind: :success)
        on.close()
      }
    >
      <h2>"Invite someone"</h2>
      <Field label="Their name" name="name" required autocomplete="off"/>
      <Field label="Their email" name="email" type="email" required autocomplete="off"/>
      <label>
        "Their role"
        <select name="role" value={edit @role}>
          for choice in Role.all key choice { <option value={choice}>{role_label(choice)}</option> }
        </select>
      </label>
      <p class="muted">{powers(@role)}</p>
      <DialogButtons accept="Send the invitation" on.cancel={on.close()}/>
    </form>
  </dialog.Dialog>
}
