// What the server saves. Rows are held in memory, and each change is synced to a log on disk before
// the reply is sent. access.stet says who may see and do what, and rules.stet has the rules that
// every change follows.
part access
part rules

import calls
import server/backend { User }
import server/members
import server/saved_state
import server/store
import ./records { Address, Street, UserName }
import ./roles
import ./roles { Role }

// Streets and households are numbered from 1, and never removed. An id from `tx.new_id()` would
// tell the editor how many changes there had been in between, and so how many tips had been sent.
pub type State {
  pub names: store.Table<Text, UserName> = store.Table(),  // by account id
  pub streets: store.Table<Int, Street> = store.Table(),
  pub households: store.Table<Int, Address> = store.Table(),
  pub readonly homes: store.Table<Text, Int> = store.Table(),  // each resident's household
  // what residents have told the editor
  pub stated_addresses: store.Table<Text, Address> = store.Table(),
}

pub State is store.Tables

pub const database = saved_state.Database<State>.new()

// Users sign in with an email address that they've shown is theirs. Their session is in a cookie.
pub const store_options: saved_state.Options = saved_state.Options {
  members: members.Options {
    token_transport: :cookie,
    names: :confirmed_emails,
    top_role: Role.editor.rank(),  // so that an editor who leaves can be removed by another
  },
}

pub fn State.move_in(edit self, resident_id: Str, household: Int) {
  @homes.put(resident_id, household)
  @stated_addresses.remove(resident_id)
}

pub fn State.move_out(edit self, resident_id: Str) {
  @homes.remove(resident_id)
  @stated_addresses.remove(resident_id)
}
