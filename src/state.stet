// What the server saves, and the rules that every change has to follow. Rows are held in memory,
// and each change is synced to a log on disk before the reply is sent.
import server/members
import server/private_rows
import server/private_rows { Private }
import server/saved_state
import server/store
import ./policy
import ./policy { Policy }
import ./roles
import ./roles { Role }
import ./rows { Driver, DriverIndexes, Name, SignInIndexes, Visit, VisitIndexes, VisitKey }

pub type State {
  pub names: store.Table<Text, Name> = store.Table(),  // by account id
  pub drivers: store.Table<Text, Driver, store.InMemory, DriverIndexes> = store.Table(),  // by id
  // The id of the driver whose record an account opens, by account id.
  pub sign_ins: store.Table<Text, Text, store.InMemory, SignInIndexes> = store.Table(),
  pub policy: Policy = policy.usual(),

  // Each of these rows is owned by its driver's id, and is read through access.stet.
  pub visits: store.Table<VisitKey, Private<Visit>, store.InMemory, VisitIndexes> = store.Table(),
}

pub State is store.Tables

pub fn State.account_of(self, driver_id: Str) -> Text? {
  (account_id, _) = try @sign_ins.find(it => it.driver, driver_id)
  account_id
}

pub const database = saved_state.Database<State>.new()

// People sign in with an email address that they've shown is theirs. Their session is in a cookie.
pub const store_options: saved_state.Options = saved_state.Options {
  members: members.Options {
    token_transport: :cookie,
    names: :confirmed_emails,
    top_role: Role.manager.rank(),  // so that a manager who leaves can be removed by another
  },
}

pub State is saved_state.Stored {
  keeps_members = true
  keeps_jobs = true
  staff_role = Role.clerk.rank()

  // This runs after every change, and nothing is saved if a rule is broken. Each `proved require`
  // has `stet prove` show that no mutation can break that rule.
  fn rules(before: State, after: State, edit tx: saved_state.Tx) {
    State { names, drivers, sign_ins, policy: new_policy, visits } = after
    is_staff = roles.is_staff(tx.role)

    only_own_name = names.all_changes(before.names, (id, _, _) => is_staff or id == tx.user_id)
    tx.guard_rule("only staff set someone else's name", only_own_name)

    staff_list_drivers =
      drivers.all_changes(before.drivers, (_, _, driver) => is_staff and driver is not none)
    kept_drivers =
      tx.keeps_rule("only staff add or edit a driver, and none is removed", staff_list_drivers)
    proved require kept_drivers

    staff_link = sign_ins.all_changes(before.sign_ins, (id, _, _) => is_staff and id != tx.user_id)
    tx.guard_rule("only staff give or remove a sign-in, and never their own", staff_link)

    manager_sets_policy = new_policy == before.policy or roles.is_manager(tx.role)
    kept_policy = tx.keeps_rule("only a manager changes the policy", manager_sets_policy)
    proved require kept_policy

    fairly_rated = visits.all_changes(before.visits, (key, was, now) => {
      was is not none
        or (opened(key, now) is some(visit) and is_fair_rating(before, tx, key, visit))
    })

    kept_ratings =
      tx.keeps_rule("staff rate a visit in their own name, as it happens", fairly_rated)
    proved require kept_ratings

    never_rewritten = visits.all_old_rows(before.visits, _ => false)
    kept_visits = tx.keeps_rule("a visit is never rewritten", never_rewritten)
    proved require kept_visits
  }
}

// Returns what's in a row, unless it's missing or is filed under someone other than its owner.
fn opened<T: Copy + Owned>(key: VisitKey, stored: Private<T>?) -> T? {
  (try stored).read(private_rows.read_as(key.0))
}

fn is_fair_rating(before: State, tx: saved_state.Tx, key: VisitKey, visit: Visit) -> Bool {
  is_next = before.drivers.has(key.0) and key.1 == before.visits.count_under(key.0) + 1
  has_listed_fault = if visit.mark is some(mark) {
    before.policy.faults.has(mark.fault)
  } else {
    true
  }

  roles.is_staff(tx.role)
    and visit.clerk_id == tx.user_id
    and visit.at == tx.now
    and has_listed_fault
    and is_next
    and before.sign_ins.get(tx.user_id) != key.0
}
