// How `invariants` tests that the rows stay in order, looking only around those that have changed.
part of state

fn adds_no_gap(before: State, after: State) -> Bool {
  after.visits.all_changes(before.visits, (key, _, _) => leaves_no_gap(after, key))
}

// A visit follows another unless it's the first, and none follows one that was removed.
fn leaves_no_gap(after: State, key: VisitKey) -> Bool {
  if after.visits.has(key) {
    key.1 == 1 or (key.1 > 1 and after.visits.has((key.0, key.1 - 1)))
  } else {
    key.1 == Int.max_value() or not after.visits.has((key.0, key.1 + 1))
  }
}

fn adds_no_stray(before: State, after: State) -> Bool {
  State { visits, contests, cancellations, .. } = after
  contests.all_changes(before.contests, (key, _, _) => leaves_no_stray(after, key))
    and cancellations.all_changes(before.cancellations, (key, _, _) => leaves_no_stray(after, key))
    and visits.all_changes(before.visits, (key, _, _) => leaves_no_stray(after, key))
}

fn leaves_no_stray(after: State, key: VisitKey) -> Bool {
  after.visits.has(key) or not (after.contests.has(key) or after.cancellations.has(key))
}

fn adds_no_early_arrival(before: State, after: State) -> Bool {
  after.arrivals.all_changes(before.arrivals, (key, _, _) => is_not_early(after, key))
    and after.visits.all_changes(before.visits, (key, _, _) => {
      key.1 == Int.max_value() or is_not_early(after, (copy key.0, key.1 + 1))
    })
}

fn is_not_early(after: State, key: VisitKey) -> Bool {
  not after.arrivals.has(key) or key.1 == 1 or (key.1 > 1 and after.visits.has((key.0, key.1 - 1)))
}
