// The rules on rating a visit, and taking one back.
part of state

fn visit_rules(before: State, after: State, edit tx: saved_state.Tx) {
  State { visits, contests, set_aside, cancellations, arrivals, .. } = after

  fairly_rated = visits.all_changes(before.visits, (key, was, now) => {
    was is not none or is_fair_rating(before, tx, key, opened(key, now))
  })

  kept_ratings = tx.keeps_rule("staff rate a visit in their own name, as it happens", fairly_rated)
  proved require kept_ratings

  says_what_was_due = visits.all_changes(before.visits, (key, _, now) => {
    now is none or (opened(key, now)?.due is none) == arrivals.has(key)
  })

  kept_due = tx.keeps_rule("a rating has an arrival, or says what was due", says_what_was_due)
  proved require kept_due

  never_rewritten = visits.all_changes(before.visits, (key, was, now) => {
    was is none
      or (now is none
        and not contests.has(key)
        and not set_aside.has(key)
        and not cancellations.has(key)
        and is_fair_take_back(before, tx, key, opened(key, was))
        and not after.has_arrival_after(key))
  })

  kept_visits =
    tx.keeps_rule("a visit is never rewritten, and only a slip is taken back", never_rewritten)
  proved require kept_visits
}

fn is_fair_rating(before: State, tx: saved_state.Tx, key: VisitKey, added: Visit?) -> Bool {
  visit = added else return false
  if visit.mark is some(mark) and not before.policy.faults.has(mark.fault) { return false }

  // A new mark can't pass for one from before there were repeats.
  if visit.mark?.may_be_repeat == false { return false }

  is_next_visit(before, key)
    and may_serve(before, tx, key.0)
    and visit.clerk_id == tx.user_id
    and visit.at == tx.now
}

fn is_fair_take_back(before: State, tx: saved_state.Tx, key: VisitKey, removed: Visit?) -> Bool {
  visit = removed else return false
  is_latest = key.1 == before.visits.count_under(key.0)
  is_latest
    and roles.is_staff(tx.role)
    and visit.clerk_id == tx.user_id
    and tx.now <= visit.at + 10m
}
