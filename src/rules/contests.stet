// The rules on contesting a mark, and on canceling one without a contest.
part of state

fn contest_rules(before: State, after: State, edit tx: saved_state.Tx) {
  State { contests, set_aside, cancellations, .. } = after

  fairly_raised = contests.all_changes(before.contests, (key, was, now) => {
    was is not none
      or (not cancellations.has(key) and is_fair_contest(before, tx, key, opened(key, now)))
  })

  kept_raising = tx.keeps_rule("only its driver contests a mark", fairly_raised)
  proved require kept_raising

  only_once = contests.all_changes(before.contests, (key, was, now) => {
    was is none
      or is_fair_decision(before, tx, key, opened(key, was), opened(key, now))
      or is_found_a_strangers(before, after, tx, key)
  })

  kept_once = tx.keeps_rule(
    "a contest only changes when a manager decides it, or finds it a stranger's",
    only_once,
  )
  proved require kept_once

  only_added_to = set_aside.all_changes(before.set_aside, (key, _, _) => {
    not contests.has(key) and is_found_a_strangers(before, after, tx, key)
  })

  kept_set_aside =
    tx.keeps_rule("what's set aside was a contest, and stays as it was", only_added_to)
  proved require kept_set_aside
}

fn is_fair_contest(before: State, tx: saved_state.Tx, key: VisitKey, added: Contest?) -> Bool {
  contest = added else return false
  is_marked = opened(key, before.visits.get(key))?.mark is not none
  is_marked
    and is_the_driver(before, tx, key.0)
    and contest.at == tx.now
    and contest.decision is none
    and contest.sign_in == before.sign_in_number(key.0)
    and contest.stranger is none
}

fn is_fair_decision(
  before: State,
  tx: saved_state.Tx,
  key: VisitKey,
  was: Contest?,
  now: Contest?,
) -> Bool {
  (some(waiting), some(decided)) = (was, now) else return false
  decision = decided.decision else return false
  only_decides = waiting == Contest { ..decided, decision: none }
  only_decides
    and may_judge(before, tx, key.0)
    and decision.manager_id == tx.user_id
    and decision.at == tx.now
}

// Whether a manager is removing the sign-in that raised this contest, and the contest is kept
// whole. A canceled one stays where it is, and any other goes after those that were already set
// aside.
fn is_found_a_strangers(before: State, after: State, tx: saved_state.Tx, key: VisitKey) -> Bool {
  contest = opened(key, before.contests.get(key)) else return false
  found = if contest.decision?.verdict is some(:canceled) {
    opened(key, after.contests.get(key))
  } else {
    (earlier, all) = (set_aside_in(before, key), set_aside_in(after, key))
    is_moved = not after.contests.has(key)
      and all.size == earlier.size + 1
      and all[..earlier.size] == earlier
    if is_moved { some(all[earlier.size]) } else { none }
  }

  kept = found else return false
  stranger = kept.stranger else return false
  kept == Contest { ..contest, stranger }
    and before.came_through_sign_in(key.0, contest)
    and after.sign_in_number(key.0) != before.sign_in_number(key.0)
    and may_judge(before, tx, key.0)
    and stranger.manager_id == tx.user_id
    and stranger.at == tx.now
}

fn set_aside_in(db: State, key: VisitKey) -> List<Contest> {
  opened(key, db.set_aside.get(key)) else []
}

fn cancellation_rules(before: State, after: State, edit tx: saved_state.Tx) {
  State { contests, cancellations, .. } = after

  fairly_canceled = cancellations.all_changes(before.cancellations, (key, was, now) => {
    was is none
      and not contests.has(key)
      and is_fair_cancellation(before, tx, key, opened(key, now))
  })

  kept_canceling = tx.keeps_rule(
    "only a manager cancels a mark that has no contest, and that's final",
    fairly_canceled,
  )
  proved require kept_canceling
}

fn is_fair_cancellation(
  before: State,
  tx: saved_state.Tx,
  key: VisitKey,
  added: Cancellation?,
) -> Bool {
  cancellation = added else return false
  is_marked = opened(key, before.visits.get(key))?.mark is not none
  is_marked
    and may_judge(before, tx, key.0)
    and cancellation.manager_id == tx.user_id
    and cancellation.at == tx.now
}
