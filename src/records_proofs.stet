// What it means for a record to be true. The claims in records.stet use these, and none of it runs.
part of records

// Whether a record shows what this driver's saved visits and verdicts come to.
spec fn is_true_of(record: Record, db: State, driver_id: Str) -> Bool {
  history = saved_record.history(db, driver_id)
  if saved_record.is_in_order(db) {
    record.driver_id == driver_id
      and record.visit_count == history.size
      and sums_up(record.summary, db.policy, history)
      and lists_the_marks(record.marks, db, driver_id, history)
      and prices_the_faults(record.faults, db.policy, history)
      and arrivals.shows(record.on_site, saved_record.on_site(db, driver_id))
  }
}

// Whether each of the summary's figures is true of this history.
pub spec fn sums_up(summary: Summary, policy: Policy, outcomes: [Outcome]) -> Bool {
  eases_then = if summary.handling is :normal {
    summary.visits_to_ease == 0
  } else {
    standing.takes_to_get_below(
      outcomes,
      limit_of(policy, summary.handling),
      summary.visits_to_ease,
    )
  }

  summary.points == standing.points_left(outcomes)
    and summary.handling == policy.handling(summary.points)
    and standing.takes_to_get_below(outcomes, 1, summary.visits_to_clear)
    and eases_then
}

spec fn limit_of(policy: Policy, handling: Handling) -> Int {
  if handling is :supervised { policy.supervised_at } else { policy.warning_at }
}

// Whether `shown` has each listed fault, with what a new mark for it would cost after this history.
spec fn prices_the_faults(shown: [PricedFault], policy: Policy, history: [Outcome]) -> Bool {
  shown.size == policy.faults.size and every i, priced in shown {
    offense = saved_record.offense(priced.fault, true)
    priced.fault == policy.faults[i]
      and priced.cost == standing.cost_with(standing.marks_left(history), offense)
  }
}

// Whether `shown` has each of the history's marks once, in order, as saved and with its true fate.
pub spec fn lists_the_marks(
  shown: [ShownMark],
  db: State,
  driver_id: Str,
  history: [Outcome],
) -> Bool {
  (every mark in shown { shows_saved_mark(mark, db, driver_id, history) })
    and (every i in 1..shown.size { shown[i - 1].visit < shown[i].visit })
    and every i, outcome in history {
      outcome is :clean or any mark in shown { mark.visit == i + 1 }
    }
}

spec fn shows_saved_mark(shown: ShownMark, db: State, driver_id: Str, history: [Outcome]) -> Bool {
  visit = saved_record.visit(db, driver_id, shown.visit) else return false
  mark = visit.mark else return false
  cost = standing.cost_at(history, shown.visit - 1) else return false
  (shown.at, shown.cost) == (visit.at, cost)
    and shown.fault == mark.fault.name
    and shown.note == mark.note
    and is_fate_of(shown.fate, shown.visit - 1, db, driver_id, history)
}

pub spec fn has_no_words(mark: ShownMark) -> Bool {
  mark.contest?.words is none and mark.cancellation is none
}

pub spec fn has_nothing_of_strangers(mark: ShownMark) -> Bool {
  mark.set_aside.is_empty() and mark.contest?.words?.stranger is none
}

spec fn names_no_staff(record: Record) -> Bool {
  arrivals.names_nobody(record.on_site) and every closing in record.closings {
    arrivals.names_nobody(closing.arrival) and closing.clerk is none and closing.reason is none
  }
}

spec fn is_fate_of(
  fate: Fate,
  position: Int,
  db: State,
  driver_id: Str,
  history: [Outcome],
) -> Bool {
  match fate {
    :canceled => history.get(position) is some(:canceled(_))
    :worked_off(at) => any later in 0..history.size {
      standing.erases(history, later, position)
        and saved_record.visit(db, driver_id, later + 1)?.at == at
    }
    :remaining(Progress { done, needed }) => any ahead, mark in standing.marks_left(history) {
      mark.position == position
        and done == (if ahead == 0 { standing.progress_made(history) } else { 0 })
        and needed == 5 * (ahead + 1) - standing.progress_made(history)
    }
  }
}

// The same remaining marks and progress leave room for only one summary.
pub proof fn one_summary_is_true(
  one: Summary,
  other: Summary,
  policy: Policy,
  real: [Outcome],
  imagined: [Outcome],
) {
  require sums_up(one, policy, real) and sums_up(other, policy, imagined)
  require standing.marks_left(real) == standing.marks_left(imagined)
  require standing.progress_made(real) == standing.progress_made(imagined)
  claim one == other

  standing.takes_as_long(real, imagined, 1, one.visits_to_clear, other.visits_to_clear)
  if one.handling is not :normal {
    limit = limit_of(policy, one.handling)
    standing.takes_as_long(real, imagined, limit, one.visits_to_ease, other.visits_to_ease)
  }
}
