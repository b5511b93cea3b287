// What the server saves. Rows are held in memory, and each change is synced to a log on disk before
// the reply is sent.
part removed_sign_ins
part rules, rules/people, rules/sign_ins, rules/visits, rules/contests, rules/arrivals, rules/order

import server/members
import server/private_rows
import server/private_rows { Private }
import server/saved_state
import server/store
import ./policy
import ./policy { Policy }
import ./roles
import ./roles { Role }
import ./rows {
  Arrival, ArrivalIndexes, Cancellation, CancellationIndexes, Closing, ClosingIndexes, ClosingKey,
  Contest, ContestIndexes, Driver, DriverIndexes, FormerSignInIndexes, Name, SignInIndexes, Visit,
  VisitIndexes, VisitKey,
}
import ./saved_record

pub type State {
  pub names: store.Table<Text, Name> = store.Table(),  // by account id
  pub drivers: store.Table<Text, Driver, store.InMemory, DriverIndexes> = store.Table(),  // by id
  // The id of the driver whose record an account opens, by account id.
  pub sign_ins: store.Table<Text, Text, store.InMemory, SignInIndexes> = store.Table(),
  // removed_sign_ins.stet says what these three hold, and why.
  pub former_sign_ins: store.Table<(Text, Text), Moment, store.InMemory, FormerSignInIndexes> =
    store.Table(),
  pub was_in_use: store.Table<(Text, Text), Bool> = store.Table(),
  pub removals: store.Table<Text, Int> = store.Table(),
  pub policy: Policy = policy.usual(),

  // Each of these rows is owned by its driver's id, and is read through reading.stet.
  pub visits: store.Table<VisitKey, Private<Visit>, store.InMemory, VisitIndexes> = store.Table(),
  pub contests: store.Table<VisitKey, Private<Contest>, store.InMemory, ContestIndexes> =
    store.Table(),
  // The contests that have been taken out of `contests` as someone else's, oldest first.
  pub set_aside: store.Table<VisitKey, Private<List<Contest>>> = store.Table(),
  pub cancellations: store.Table<VisitKey, Private<Cancellation>, store.InMemory, CancellationIndexes> =
    store.Table(),
  pub arrivals: store.Table<VisitKey, Private<Arrival>, store.InMemory, ArrivalIndexes> =
    store.Table(),
  // The arrivals that have been taken out of `arrivals` unrated.
  pub closings: store.Table<ClosingKey, Private<Closing>, store.InMemory, ClosingIndexes> =
    store.Table(),
}

pub State is store.Tables

pub fn State.account_of(self, driver_id: Str) -> Text? {
  (account_id, _) = try @sign_ins.find(it => it.driver, driver_id)
  account_id
}

// Whether the driver has been booked in since this visit was rated.
pub fn State.has_arrival_after(self, key: VisitKey) -> Bool {
  next = (copy key.0, key.1 + 1)
  @arrivals.has(next) or @closings.count_under(next) > 0
}

// Where the arrival that has this key goes if it's closed.
pub fn State.closing_key(self, key: VisitKey) -> ClosingKey {
  (copy key.0, key.1, @closings.count_under(key) + 1)
}

pub const database = saved_state.Database<State>.new()

// People sign in with an email address that they've shown is theirs. Their session is in a cookie.
pub const store_options: saved_state.Options = saved_state.Options {
  members: members.Options {
    token_transport: :cookie,
    names: :confirmed_emails,
    top_role: Role.manager.rank(),  // so that a manager who leaves can be removed by another
  },
}
