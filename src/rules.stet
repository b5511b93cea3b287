// The rules that every change has to follow, with a file in rules/ for each subject. Nothing is
// saved if one is broken, and each `proved require` has `stet prove` show that no mutation can
// break that rule. They don't use access.stet, so a slip there isn't repeated here.
part of state

pub State is saved_state.Stored {
  keeps_members = true
  keeps_jobs = true
  staff_role = Role.clerk.rank()

  fn rules(before: State, after: State, edit tx: saved_state.Tx) {
    // A new table doesn't compile until it's listed here. Give it rules, too.
    State {
      names: _,
      drivers: _,
      sign_ins: _,
      former_sign_ins: _,
      was_in_use: _,
      removals: _,
      policy: _,
      visits: _,
      contests: _,
      set_aside: _,
      cancellations: _,
      arrivals: _,
      closings: _,
    } = after

    name_rules(before, after, edit tx)
    driver_rules(before, after, edit tx)
    linking_rules(before, after, edit tx)
    remembering_rules(before, after, edit tx)
    visit_rules(before, after, edit tx)
    contest_rules(before, after, edit tx)
    cancellation_rules(before, after, edit tx)
    arrival_rules(before, after, edit tx)

    // This rule has to stay here. The `proved require` lines in those functions are only passed on
    // to the mutations by a caller that has one of its own.
    manager_sets_policy = after.policy == before.policy or roles.is_manager(tx.role)
    kept_policy = tx.keeps_rule("only a manager changes the policy", manager_sets_policy)
    proved require kept_policy
  }

  // A new release tests these on the rows that it starts with, too.
  fn invariants(before: State, after: State, edit checks: saved_state.Checks) {
    no_gaps = adds_no_gap(before, after)
    no_strays = adds_no_stray(before, after)
    none_early = adds_no_early_arrival(before, after)
    guard_order(edit checks, no_gaps, no_strays, none_early)

    // The claims about a record rest on this.
    proved require if saved_record.is_in_order(before)
        and no_gaps
        and no_strays
        and checks.have_passed() {
      saved_record.is_in_order(after)
    }

    // That a driver is on site at most once rests on this.
    proved require if saved_record.has_no_early_arrivals(before)
        and none_early
        and checks.have_passed() {
      saved_record.has_no_early_arrivals(after)
    }
  }
}

// The prover needs "if the checks pass, the rows are in order" in two halves. That the guards hold
// if they pass is claimed here, so it's proved once and not for every mutation. That they're enough
// is what `invariants` requires.
fn guard_order(edit checks: saved_state.Checks, no_gaps: Bool, no_strays: Bool, none_early: Bool) {
  claim if checks.have_passed() { no_gaps and no_strays and none_early }

  checks.guard_rule("a driver's visits are numbered with no gaps", no_gaps)
  checks.guard_rule("every contest and cancellation has its visit", no_strays)
  checks.guard_rule("no arrival is further on than its driver's next visit", none_early)
}

// ## What several subjects' rules share

// Returns what's in a row, unless it's missing or is filed under someone other than its owner.
fn opened<T: Copy + Owned>(key: VisitKey, stored: Private<T>?) -> T? {
  (try stored).read(private_rows.read_as(key.0))
}

fn is_the_driver(before: State, tx: saved_state.Tx, driver_id: Str) -> Bool {
  before.sign_ins.get(tx.user_id) == driver_id
}

fn was_ever_the_driver(before: State, tx: saved_state.Tx, driver_id: Str) -> Bool {
  is_the_driver(before, tx, driver_id) or before.former_sign_ins.has((tx.user_id, driver_id))
}

fn may_serve(before: State, tx: saved_state.Tx, driver_id: Str) -> Bool {
  roles.is_staff(tx.role) and not was_ever_the_driver(before, tx, driver_id)
}

fn may_judge(before: State, tx: saved_state.Tx, driver_id: Str) -> Bool {
  roles.is_manager(tx.role) and not was_ever_the_driver(before, tx, driver_id)
}

fn is_next_visit(db: State, key: VisitKey) -> Bool {
  db.drivers.has(key.0) and key.1 == db.visits.count_under(key.0) + 1
}
