// What the server saves. Rows are held in memory, and each change is synced to a log on disk before
// the reply is sent.
part rules, rules/people, rules/sign_ins, rules/visits, rules/contests, rules/arrivals, rules/order

import server/members
import server/private_rows
import server/private_rows { Private }
import server/saved_state
import server/store
import ./policy
import ./policy { Policy }
import ./roles
import ./roles { Role }
import ./rows {
  Arrival, ArrivalIndexes, Cancellation, CancellationIndexes, Closing, ClosingIndexes, ClosingKey,
  Contest, ContestIndexes, Driver, DriverIndexes, FormerSignInIndexes, Name, SignInIndexes, Visit,
  VisitIndexes, VisitKey,
}
import ./saved_record

pub type State {
  pub names: store.Table<Text, Name> = store.Table(),  // by account id
  pub drivers: store.Table<Text, Driver, store.InMemory, DriverIndexes> = store.Table(),  // by id
  // The id of the driver whose record an account opens, by account id.
  pub sign_ins: store.Table<Text, Text, store.InMemory, SignInIndexes> = store.Table(),
  // When each sign-in was removed, by account id and driver id. That person is still the driver,
  // so they go on being kept from judging the record.
  pub former_sign_ins: store.Table<(Text, Text), Moment, store.InMemory, FormerSignInIndexes> =
    store.Table(),
  // Whether each of those was in use by then, under the same key. Earlier releases didn't say.
  pub was_in_use: store.Table<(Text, Text), Bool> = store.Table(),
  // How many sign-ins each record has had removed since they were first numbered, by driver id.
  pub removals: store.Table<Text, Int> = store.Table(),
  pub policy: Policy = policy.usual(),

  // Each of these rows is owned by its driver's id, and is read through access.stet.
  pub visits: store.Table<VisitKey, Private<Visit>, store.InMemory, VisitIndexes> = store.Table(),
  pub contests: store.Table<VisitKey, Private<Contest>, store.InMemory, ContestIndexes> =
    store.Table(),
  // The contests that have been taken out of `contests` as someone else's, oldest first.
  pub set_aside: store.Table<VisitKey, Private<List<Contest>>> = store.Table(),
  pub cancellations: store.Table<VisitKey, Private<Cancellation>, store.InMemory, CancellationIndexes> =
    store.Table(),
  pub arrivals: store.Table<VisitKey, Private<Arrival>, store.InMemory, ArrivalIndexes> =
    store.Table(),
  // The arrivals that have been taken out of `arrivals` unrated.
  pub closings: store.Table<ClosingKey, Private<Closing>, store.InMemory, ClosingIndexes> =
    store.Table(),
}

pub State is store.Tables

pub fn State.account_of(self, driver_id: Str) -> Text? {
  (account_id, _) = try @sign_ins.find(it => it.driver, driver_id)
  account_id
}

// Does nothing if the account has no record.
pub fn State.remove_sign_in(edit self, account_id: Str, now: Moment, is_in_use: Bool) {
  driver_id = @sign_ins.get(account_id) else return
  @former_sign_ins.put((account_id, driver_id), now)
  @was_in_use.put((account_id, driver_id), is_in_use)
  @removals.put(driver_id, @sign_in_number(driver_id) + 1)
  @sign_ins.remove(account_id)
}

// Whether a record that has no sign-in ever had one that was in use. Only such a one can raise a
// contest, which tells even of a removal that wasn't remembered. If a removal doesn't say, its
// account does, since one that's in use is never deleted.
pub fn State.has_had_sign_in_in_use(self, accounts: members.Members, driver_id: Str) -> Bool {
  // The rule and the mutation both call this, so no proof of that rule would notice a slip here.
  claim every key: (Text, Text) {
    if key.1 == driver_id
        and @former_sign_ins.row(key) is not none
        and @was_in_use.row(key) == true {
      result
    }
  }

  former = @former_sign_ins.all_with_key(it => it.driver, driver_id).keys()
  @contests.count_under(driver_id) > 0
    or @set_aside.count_under(driver_id) > 0
    or former.any(key => @was_in_use.get(key) else (accounts.get(key.0)?.invited == false))
}

// Tells a record's sign-in from its earlier ones, even if the same account is linked again, or the
// clock has been set back.
pub fn State.sign_in_number(self, driver_id: Str) -> Int { @removals.get(driver_id) else 0 }

// Whether the record's sign-in raised this contest, since it was last linked.
pub fn State.came_through_sign_in(self, driver_id: Str, contest: Contest) -> Bool {
  claim result == saved_record.is_since_last_removal(self, driver_id, contest)

  if contest.sign_in is some(number) { return number == @sign_in_number(driver_id) }

  // A record has one sign-in at a time, so one with no number did if none has been removed since.
  removed_at = @former_sign_ins.all_with_key(it => it.driver, driver_id).values()
  @sign_in_number(driver_id) == 0 and removed_at.all(at => at < contest.at)
}

// Whether the driver has been booked in since this visit was rated.
pub fn State.has_arrival_after(self, key: VisitKey) -> Bool {
  next = (copy key.0, key.1 + 1)
  @arrivals.has(next) or @closings.count_under(next) > 0
}

// Where the arrival that has this key goes if it's closed.
pub fn State.closing_key(self, key: VisitKey) -> ClosingKey {
  (copy key.0, key.1, @closings.count_under(key) + 1)
}

pub const database = saved_state.Database<State>.new()

// People sign in with an email address that they've shown is theirs. Their session is in a cookie.
pub const store_options: saved_state.Options = saved_state.Options {
  members: members.Options {
    token_transport: :cookie,
    names: :confirmed_emails,
    top_role: Role.manager.rank(),  // so that a manager who leaves can be removed by another
  },
}
