// What the server saves. Rows are held in memory, and each change is synced to a log on disk before
// the reply is sent. access.stet says who may see and do what, and rules.stet has the rules that
// every change follows. sealing.stet and counting.stet open tips, runs.stet finds the incidents
// that they make, and testimony.stet builds what reporters read. secrecy.stet and anonymity.stet
// prove what others can't learn.
part access
part anonymity
part counting
part rules
part runs
part sealing
part secrecy
part testimony

import calls { Edit, Seen }
import system
import time
import server/backend { Staff, Tx, User }
import server/members
import server/private_rows { Private }
import server/saved_state
import server/store
import ../share/topics { Problem, Subject, Topic }
import ./corroboration
import ./corroboration { Voice }
import ./account
import ./follow_ups
import ./following
import ./home
import ./households
import ./people
import ./tips
import ./incidents
import ./records { Address, FollowUp, OpenTip, Street, StreetName, Tip, UserName }
import ./roles
import ./roles { Role }
import ../share/spelling
import ./streets

// A topic, in the form that a table can be ordered by.
pub data TopicKey { street: Int, week: time.Date, problem: Text }
pub TopicKey is Ordered

pub fn TopicKey.new(topic: Topic) -> TopicKey {
  TopicKey { street: topic.street, week: topic.week, problem: topic.problem.name }
}

pub fn TopicKey.topic(self) -> Topic {
  claim (result.street, result.week, result.problem.name) == (@street, @week, @problem)

  problem = Problem.from_name(@problem) else panic("a key is made from a problem's name")
  Topic { street: @street, week: @week, problem }
}

// A tip has a row for each of its weeks. The text is the writer's id, so nobody has two tips on one
// topic.
pub type TipKey = (TopicKey, Text)

type SealedTips = store.Table<TipKey, Private<Tip>, store.InMemory, SealedIndexes>
type OpenTips = store.Table<TipKey, OpenTip, store.InMemory, OpenIndexes>

data SealedIndexes { topic: store.Index<TopicKey>, author: store.Index<Text> }

SealedIndexes is store.Indexes<TipKey, Private<Tip>> {
  fn add_keys(edit self, key: TipKey, _tip: Private<Tip>) {
    @topic.add(key.0)
    @author.add(key.1)
  }
}

data OpenIndexes { topic: store.Index<TopicKey>, author: store.Index<Text> }

OpenIndexes is store.Indexes<TipKey, OpenTip> {
  fn add_keys(edit self, key: TipKey, _tip: OpenTip) {
    @topic.add(key.0)
    @author.add(key.1)
  }
}

pub data StreetIndexes { name: store.Index<Text> }

StreetIndexes is store.Indexes<Int, Street> {
  fn add_keys(edit self, _id: Int, street: Street) { @name.add_unique(spelling.key(street.name)) }
}

pub data HouseholdIndexes { address: store.Index<(Int, Text)> }

pub HouseholdIndexes is store.Indexes<Int, Address> {
  fn add_keys(edit self, _id: Int, address: Address) { @address.add_unique(address.key()) }
}

// Streets and households are numbered from 1. No number is used twice, since a tip may still have
// that of one that was removed. An id from `tx.new_id()` would tell the editor how many changes
// there had been in between, and so how many tips had been sent.
pub type State {
  pub names: store.Table<Text, UserName> = store.Table(),  // by account id
  pub streets: store.Table<Int, Street, store.InMemory, StreetIndexes> = store.Table(),
  pub households: store.Table<Int, Address, store.InMemory, HouseholdIndexes> = store.Table(),
  pub follow_ups: store.Table<TopicKey, FollowUp> = store.Table(),

  // A removed street may have sealed tips, whose cards need its name. Every one's is kept, since
  // keeping just those would show which they were.
  pub removed_streets: store.Table<Int, StreetName> = store.Table(),
  pub removed_household_count: Int = 0,

  // By account id, the household that the editor has recorded, and any address that the resident
  // has given since.
  pub readonly homes: store.Table<Text, Int> = store.Table(),
  pub stated_addresses: store.Table<Text, Address> = store.Table(),

  // By account id, the number of their latest stay. It goes up whenever they're recorded in a
  // household that they aren't in. Someone who was recorded before stays were numbered has no row.
  stays: store.Table<Text, Int> = store.Table(),

  // Even a count of these is a secret, so the table is private as well as its rows.
  sealed: SealedTips = store.Table(),

  // A week moves here when it opens. This table is private because its keys say who wrote.
  opened: OpenTips = store.Table(),
}

pub State is store.Tables

pub const database = saved_state.Database<State>.new()

// Users sign in with an email address that they've shown is theirs. Their session is in a cookie.
pub const store_options: saved_state.Options = saved_state.Options {
  members: members.Options {
    token_transport: :cookie,
    names: :confirmed_emails,
    top_role: Role.editor.rank(),  // so that an editor who leaves can be removed by another
  },

  // One tip can open any number of others, which all have to open in the same change.
  max_change_bytes: system.no_limit,
}

pub fn State.last_street_id(self) -> Int { @streets.size() + @removed_streets.size() }
pub fn State.last_household_id(self) -> Int { @households.size() + @removed_household_count }

// A removed street is marked, since a listed one may have taken its name.
pub fn State.street_name(self, id: Int) -> Text {
  if @streets.get(id) is some(street) { return street.name }
  name = @removed_streets.get(id) else panic("a street is either listed or removed")
  "{name} (no longer listed)"
}
