// The rules that every change has to follow. Nothing is saved if one is broken, and each
// `proved require` has `stet prove` show that no mutation can break that rule.
part of state

pub State is saved_state.Stored {
  keeps_members = true
  keeps_jobs = true
  staff_role = Role.clerk.rank()

  fn rules(before: State, after: State, edit tx: saved_state.Tx) {
    State {
      names,
      drivers,
      sign_ins,
      former_sign_ins,
      was_in_use,
      removals,
      policy: new_policy,
      visits,
      contests,
      set_aside,
      cancellations,
      arrivals,
      closings,
    } = after

    is_staff = roles.is_staff(tx.role)

    // ## People and policy

    only_own_name = names.all_changes(before.names, (id, _, _) => is_staff or id == tx.user_id)
    tx.guard_rule("only staff set someone else's name", only_own_name)

    // Past ratings and decisions are shown under these names.
    fairly_renamed = names.all_changes(before.names, (id, was, now) => {
      was is none or now is none or (roles.is_manager(tx.role) and id != tx.user_id)
    })

    kept_renaming =
      tx.keeps_rule("only a manager renames an account, and never their own", fairly_renamed)
    proved require kept_renaming

    name_stays = names.all_changes(before.names, (id, _, name) => {
      name is not none or tx.members.get(id) is none
    })

    kept_names = tx.keeps_rule("a name only goes when its account does", name_stays)
    proved require kept_names

    staff_list_drivers =
      drivers.all_changes(before.drivers, (_, _, driver) => is_staff and driver is not none)
    kept_drivers =
      tx.keeps_rule("only staff add or edit a driver, and none is removed", staff_list_drivers)
    proved require kept_drivers

    listed_once = drivers.all_changes(before.drivers, (_, _, now) => {
      driver = now else return true
      drivers.count_by(it => it.identity, driver.identity()) == 1
    })

    tx.guard_rule("no two drivers share a name and a haulier", listed_once)

    // The scale finds a record by these details, so new ones would leave its marks behind.
    others_edit = drivers.all_changes(before.drivers, (id, was, _) => {
      was is none or not was_ever_the_driver(before, tx, id)
    })

    kept_details = tx.keeps_rule("nobody edits their own record", others_edit)
    proved require kept_details

    staff_link = sign_ins.all_changes(before.sign_ins, (id, _, _) => is_staff and id != tx.user_id)
    kept_links =
      tx.keeps_rule("only staff give or remove a sign-in, and never their own", staff_link)
    proved require kept_links

    fairly_linked = sign_ins.all_changes(before.sign_ins, (id, was, now) => {
      now is none or roles.is_manager(tx.role) or (was is none and is_just_invited(before, tx, id))
    })

    kept_linking = tx.keeps_rule("only a manager links an account that exists", fairly_linked)
    proved require kept_linking

    fairly_replaced = sign_ins.all_changes(before.sign_ins, (_, _, now) => {
      driver_id = now else return true
      roles.is_manager(tx.role) or not before.has_had_sign_in_in_use(tx.members, driver_id)
    })

    kept_replacing = tx.keeps_rule(
      "only a manager gives a sign-in to a record that has had one in use",
      fairly_replaced,
    )
    proved require kept_replacing

    // Whoever is given the sign-in reads these, so a clerk could give it to themselves.
    keeps_words_from_clerks = sign_ins.all_changes(before.sign_ins, (_, _, now) => {
      driver_id = now else return true
      roles.is_manager(tx.role)
        or (contests.count_under(driver_id) == 0 and set_aside.count_under(driver_id) == 0)
    })

    kept_words = tx.keeps_rule(
      "only a manager gives a sign-in to a record that has contests",
      keeps_words_from_clerks,
    )
    proved require kept_words

    fairly_unlinked = sign_ins.all_changes(before.sign_ins, (id, was, _) => {
      was is none or roles.is_manager(tx.role) or not is_in_use(tx, id)
    })

    kept_unlinking =
      tx.keeps_rule("only a manager removes a sign-in that's in use", fairly_unlinked)
    proved require kept_unlinking

    is_remembered = sign_ins.all_changes(before.sign_ins, (id, was, _) => {
      driver_id = was else return true
      former_sign_ins.has((id, driver_id))
        and removals.get(driver_id) == before.sign_in_number(driver_id) + 1
    })

    kept_remembered = tx.keeps_rule("a sign-in that's removed is remembered", is_remembered)
    proved require kept_remembered

    is_true_to_life = former_sign_ins.all_changes(before.former_sign_ins, (key, _, now) => {
      now is not none and before.sign_ins.get(key.0) == key.1
    })

    kept_former = tx.keeps_rule("a former sign-in is never made up or forgotten", is_true_to_life)
    proved require kept_former

    use_is_remembered = sign_ins.all_changes(before.sign_ins, (id, was, _) => {
      driver_id = was else return true
      not is_in_use(tx, id) or was_in_use.get((id, driver_id)) == true
    })
      and was_in_use.all_changes(before.was_in_use, (key, _, now) => {
        now == true
          or (now == false and not is_in_use(tx, key.0) and before.sign_ins.get(key.0) == key.1)
      })

    kept_use = tx.keeps_rule("a sign-in that was in use is remembered as that", use_is_remembered)
    proved require kept_use

    counts_removals = removals.all_changes(before.removals, (id, _, now) => {
      now == before.sign_in_number(id) + 1 and loses_sign_in(before, after, id)
    })

    tx.guard_rule("a sign-in keeps its number until it's removed", counts_removals)

    manager_sets_policy = new_policy == before.policy or roles.is_manager(tx.role)
    kept_policy = tx.keeps_rule("only a manager changes the policy", manager_sets_policy)
    proved require kept_policy

    // ## Visits

    fairly_rated = visits.all_changes(before.visits, (key, was, now) => {
      was is not none or is_fair_rating(before, tx, key, opened(key, now))
    })

    kept_ratings =
      tx.keeps_rule("staff rate a visit in their own name, as it happens", fairly_rated)
    proved require kept_ratings

    says_what_was_due = visits.all_changes(before.visits, (key, _, now) => {
      now is none or (opened(key, now)?.due is none) == arrivals.has(key)
    })

    kept_due = tx.keeps_rule("a rating has an arrival, or says what was due", says_what_was_due)
    proved require kept_due

    never_rewritten = visits.all_changes(before.visits, (key, was, now) => {
      was is none
        or (now is none
          and not contests.has(key)
          and not set_aside.has(key)
          and not cancellations.has(key)
          and is_fair_take_back(before, tx, key, opened(key, was))
          and not after.has_arrival_after(key))
    })

    kept_visits =
      tx.keeps_rule("a visit is never rewritten, and only a slip is taken back", never_rewritten)
    proved require kept_visits

    // ## Contests

    fairly_raised = contests.all_changes(before.contests, (key, was, now) => {
      was is not none
        or (not cancellations.has(key) and is_fair_contest(before, tx, key, opened(key, now)))
    })

    kept_raising = tx.keeps_rule("only its driver contests a mark", fairly_raised)
    proved require kept_raising

    only_once = contests.all_changes(before.contests, (key, was, now) => {
      was is none
        or is_fair_decision(before, tx, key, opened(key, was), opened(key, now))
        or is_found_a_strangers(before, after, tx, key)
    })

    kept_once = tx.keeps_rule(
      "a contest only changes when a manager decides it, or finds it a stranger's",
      only_once,
    )
    proved require kept_once

    only_added_to = set_aside.all_changes(before.set_aside, (key, _, _) => {
      not contests.has(key) and is_found_a_strangers(before, after, tx, key)
    })

    kept_set_aside =
      tx.keeps_rule("what's set aside was a contest, and stays as it was", only_added_to)
    proved require kept_set_aside

    // ## Cancellations

    fairly_canceled = cancellations.all_changes(before.cancellations, (key, was, now) => {
      was is none
        and not contests.has(key)
        and is_fair_cancellation(before, tx, key, opened(key, now))
    })

    kept_canceling = tx.keeps_rule(
      "only a manager cancels a mark that has no contest, and that's final",
      fairly_canceled,
    )
    proved require kept_canceling

    // ## Arrivals

    fairly_booked = arrivals.all_changes(before.arrivals, (key, was, now) => {
      was is not none or is_fair_booking(before, tx, key, opened(key, now))
    })

    kept_booking = tx.keeps_rule(
      "staff book a driver in for their next visit, and do as its points call for",
      fairly_booked,
    )
    proved require kept_booking

    stays_as_booked = arrivals.all_changes(before.arrivals, (key, was, _) => {
      was is none or is_fair_closing(before, after, tx, key)
    })

    kept_arrivals = tx.keeps_rule(
      "an arrival is never rewritten, and only goes when staff close it unrated",
      stays_as_booked,
    )
    proved require kept_arrivals

    only_closed_once = closings.all_changes(before.closings, (key, was, _) => {
      arrival_key = (copy key.0, key.1)
      was is none
        and key == before.closing_key(arrival_key)
        and is_fair_closing(before, after, tx, arrival_key)
    })

    kept_closings =
      tx.keeps_rule("what's closed was an arrival, and stays as it was", only_closed_once)
    proved require kept_closings
  }

  // A new release tests this on the rows that it starts with, too.
  fn invariants(before: State, after: State, edit checks: saved_state.Checks) {
    no_gaps = after.visits.all_changes(before.visits, (key, _, _) => leaves_no_gap(after, key))
    no_strays = after.contests.all_changes(
      before.contests,
      (key, _, _) => leaves_no_stray(after, key),
    )
      and after.cancellations.all_changes(
        before.cancellations,
        (key, _, _) => leaves_no_stray(after, key),
      )
      and after.visits.all_changes(before.visits, (key, _, _) => leaves_no_stray(after, key))
    guard_order(edit checks, no_gaps, no_strays)

    // The claims about a record rest on this. The prover needs it in two halves, of which
    // `guard_order` claims the first.
    proved require if saved_record.is_in_order(before)
        and no_gaps
        and no_strays
        and checks.have_passed() {
      saved_record.is_in_order(after)
    }

    none_early = after.arrivals.all_changes(
      before.arrivals,
      (key, _, _) => is_not_early(after, key),
    )
      and after.visits.all_changes(before.visits, (key, _, _) => {
        key.1 == Int.max_value() or is_not_early(after, (copy key.0, key.1 + 1))
      })

    checks.guard_rule("no arrival is further on than its driver's next visit", none_early)

    // That a driver is on site at most once rests on this, which is in two halves too.
    proved require if checks.have_passed() { none_early }
    proved require if saved_record.has_no_early_arrivals(before)
        and none_early
        and checks.have_passed() {
      saved_record.has_no_early_arrivals(after)
    }
  }
}

// As a function's own claim, this is proved once, and not again for each mutation.
fn guard_order(edit checks: saved_state.Checks, no_gaps: Bool, no_strays: Bool) {
  claim if checks.have_passed() { no_gaps and no_strays }

  checks.guard_rule("a driver's visits are numbered with no gaps", no_gaps)
  checks.guard_rule("every contest and cancellation has its visit", no_strays)
}

// Returns what's in a row, unless it's missing or is filed under someone other than its owner.
fn opened<T: Copy + Owned>(key: VisitKey, stored: Private<T>?) -> T? {
  (try stored).read(private_rows.read_as(key.0))
}

// A rule only sees the accounts as the change leaves them. But each is given a name as it's added,
// so one that had none is new.
fn is_just_invited(before: State, tx: saved_state.Tx, account_id: Str) -> Bool {
  tx.members.get(account_id)?.invited == true and not before.names.has(account_id)
}

fn is_in_use(tx: saved_state.Tx, account_id: Str) -> Bool {
  tx.members.get(account_id)?.invited == false
}

fn is_the_driver(before: State, tx: saved_state.Tx, driver_id: Str) -> Bool {
  before.sign_ins.get(tx.user_id) == driver_id
}

fn was_ever_the_driver(before: State, tx: saved_state.Tx, driver_id: Str) -> Bool {
  is_the_driver(before, tx, driver_id) or before.former_sign_ins.has((tx.user_id, driver_id))
}

fn may_serve(before: State, tx: saved_state.Tx, driver_id: Str) -> Bool {
  roles.is_staff(tx.role) and not was_ever_the_driver(before, tx, driver_id)
}

fn may_judge(before: State, tx: saved_state.Tx, driver_id: Str) -> Bool {
  roles.is_manager(tx.role) and not was_ever_the_driver(before, tx, driver_id)
}

fn loses_sign_in(before: State, after: State, driver_id: Str) -> Bool {
  before.account_of(driver_id) is some(account_id) and after.sign_ins.get(account_id) != driver_id
}

fn is_fair_rating(before: State, tx: saved_state.Tx, key: VisitKey, added: Visit?) -> Bool {
  visit = added else return false
  if visit.mark is some(mark) and not before.policy.faults.has(mark.fault) { return false }

  // A new mark can't pass for one from before there were repeats.
  if visit.mark?.may_be_repeat == false { return false }

  is_next_visit(before, key)
    and may_serve(before, tx, key.0)
    and visit.clerk_id == tx.user_id
    and visit.at == tx.now
}

fn is_next_visit(db: State, key: VisitKey) -> Bool {
  db.drivers.has(key.0) and key.1 == db.visits.count_under(key.0) + 1
}

fn is_fair_take_back(before: State, tx: saved_state.Tx, key: VisitKey, removed: Visit?) -> Bool {
  visit = removed else return false
  is_latest = key.1 == before.visits.count_under(key.0)
  is_latest
    and roles.is_staff(tx.role)
    and visit.clerk_id == tx.user_id
    and tx.now <= visit.at + 10m
}

fn is_fair_contest(before: State, tx: saved_state.Tx, key: VisitKey, added: Contest?) -> Bool {
  contest = added else return false
  is_marked = opened(key, before.visits.get(key))?.mark is not none
  is_marked
    and is_the_driver(before, tx, key.0)
    and contest.at == tx.now
    and contest.decision is none
    and contest.sign_in == before.sign_in_number(key.0)
    and contest.stranger is none
}

fn is_fair_decision(
  before: State,
  tx: saved_state.Tx,
  key: VisitKey,
  was: Contest?,
  now: Contest?,
) -> Bool {
  (some(waiting), some(decided)) = (was, now) else return false
  decision = decided.decision else return false
  only_decides = waiting == Contest { ..decided, decision: none }
  only_decides
    and may_judge(before, tx, key.0)
    and decision.manager_id == tx.user_id
    and decision.at == tx.now
}

// Whether a manager is removing the sign-in that raised this contest, and the contest is kept
// whole. A canceled one stays where it is, and any other goes after those that were already set
// aside.
fn is_found_a_strangers(before: State, after: State, tx: saved_state.Tx, key: VisitKey) -> Bool {
  contest = opened(key, before.contests.get(key)) else return false
  found = if contest.decision?.verdict is some(:canceled) {
    opened(key, after.contests.get(key))
  } else {
    (earlier, all) = (set_aside_in(before, key), set_aside_in(after, key))
    is_moved = not after.contests.has(key)
      and all.size == earlier.size + 1
      and all[..earlier.size] == earlier
    if is_moved { some(all[earlier.size]) } else { none }
  }

  kept = found else return false
  stranger = kept.stranger else return false
  kept == Contest { ..contest, stranger }
    and before.came_through_sign_in(key.0, contest)
    and after.sign_in_number(key.0) != before.sign_in_number(key.0)
    and may_judge(before, tx, key.0)
    and stranger.manager_id == tx.user_id
    and stranger.at == tx.now
}

fn set_aside_in(db: State, key: VisitKey) -> List<Contest> {
  opened(key, db.set_aside.get(key)) else []
}

fn is_fair_cancellation(
  before: State,
  tx: saved_state.Tx,
  key: VisitKey,
  added: Cancellation?,
) -> Bool {
  cancellation = added else return false
  is_marked = opened(key, before.visits.get(key))?.mark is not none
  is_marked
    and may_judge(before, tx, key.0)
    and cancellation.manager_id == tx.user_id
    and cancellation.at == tx.now
}

// That the points are the driver's own is claimed of `arrivals.book_in`.
fn is_fair_booking(before: State, tx: saved_state.Tx, key: VisitKey, added: Arrival?) -> Bool {
  arrival = added else return false
  is_next_visit(before, key)
    and may_serve(before, tx, key.0)
    and arrival.clerk_id == tx.user_id
    and arrival.at == tx.now
    and arrival.precaution.handling() == before.policy.handling(arrival.points)
}

// Whether this arrival hasn't been rated, and is being moved whole to `closings`.
fn is_fair_closing(before: State, after: State, tx: saved_state.Tx, key: VisitKey) -> Bool {
  closing = opened(key, after.closings.get(before.closing_key(key))) else return false
  opened(key, before.arrivals.get(key)) == closing.arrival
    and not before.closings.has(before.closing_key(key))
    and not after.arrivals.has(key)
    and is_next_visit(before, key)
    and is_next_visit(after, key)
    and may_serve(before, tx, key.0)
    and closing.clerk_id == tx.user_id
    and closing.at == tx.now
}

// A visit follows another unless it's the first, and none follows one that was removed.
fn leaves_no_gap(after: State, key: VisitKey) -> Bool {
  if after.visits.has(key) {
    key.1 == 1 or (key.1 > 1 and after.visits.has((key.0, key.1 - 1)))
  } else {
    key.1 == Int.max_value() or not after.visits.has((key.0, key.1 + 1))
  }
}

fn leaves_no_stray(after: State, key: VisitKey) -> Bool {
  after.visits.has(key) or not (after.contests.has(key) or after.cancellations.has(key))
}

fn is_not_early(after: State, key: VisitKey) -> Bool {
  not after.arrivals.has(key) or key.1 == 1 or (key.1 > 1 and after.visits.has((key.0, key.1 - 1)))
}
