// What's remembered of a sign-in once it's removed from a record, and why. Each table came with a
// different release, so older removals are missing from some of them, or from all three.
//
// - `former_sign_ins` has when each was removed, by account id and driver id. That person may still
//   be the driver, so they go on being kept from serving or judging the record.
// - `was_in_use` has whether its password had been chosen by then, under the same key. If so, the
//   driver may have written things that a clerk mustn't read, so the next sign-in takes a manager.
// - `removals` has how many each record has lost, by driver id. That count numbers its sign-ins, so
//   that only a stranger's own contests are set aside when theirs is removed.
//
// `remembering_rules`, in rules/sign_ins.stet, keeps all three true.
part of state

// Does nothing if the account has no record.
pub fn State.remove_sign_in(edit self, account_id: Str, now: Moment, is_in_use: Bool) {
  driver_id = @sign_ins.get(account_id) else return
  @former_sign_ins.put((account_id, driver_id), now)
  @was_in_use.put((account_id, driver_id), is_in_use)
  @removals.put(driver_id, @sign_in_number(driver_id) + 1)
  @sign_ins.remove(account_id)
}

// Whether a record that has no sign-in ever had one that was in use.
pub fn State.has_had_sign_in_in_use(self, accounts: members.Members, driver_id: Str) -> Bool {
  // The rule and the mutation both call this, so no proof of that rule would notice a slip here.
  claim every key: (Text, Text) {
    if key.1 == driver_id
        and @former_sign_ins.row(key) is not none
        and @was_in_use.row(key) == true {
      result
    }
  }

  former = @former_sign_ins.all_with_key(it => it.driver, driver_id).keys()
  @has_had_contest(driver_id)
    or former.any(key => @was_in_use.get(key) else is_account_in_use(accounts, key.0))
}

// Tells a record's sign-in from its earlier ones, even if the same account is linked again, or the
// clock has been set back.
pub fn State.sign_in_number(self, driver_id: Str) -> Int { @removals.get(driver_id) else 0 }

// Whether the record's sign-in raised this contest, since it was last linked.
pub fn State.came_through_sign_in(self, driver_id: Str, contest: Contest) -> Bool {
  claim result == saved_record.is_since_last_removal(self, driver_id, contest)

  number = contest.sign_in else return @has_kept_sign_in_since(driver_id, contest.at)
  number == @sign_in_number(driver_id)
}

// ## What stands in for the facts that earlier releases didn't save

// For a removal that's in none of the tables. Only a sign-in that's in use can raise a contest.
fn State.has_had_contest(self, driver_id: Str) -> Bool {
  @contests.count_under(driver_id) > 0 or @set_aside.count_under(driver_id) > 0
}

// For a removal that isn't in `was_in_use`. An account that's in use is never deleted, so this
// misses none, though it also counts one whose password was only chosen afterward.
fn is_account_in_use(accounts: members.Members, account_id: Str) -> Bool {
  accounts.get(account_id)?.invited == false
}

// For a contest that has no sign-in's number. A record has one sign-in at a time, so the present
// one raised it if none has been removed since.
fn State.has_kept_sign_in_since(self, driver_id: Str, since: Moment) -> Bool {
  removed_at = @former_sign_ins.all_with_key(it => it.driver, driver_id).values()
  @sign_in_number(driver_id) == 0 and removed_at.all(at => at < since)
}
