// A driver's record, as it's shown to them and to the staff.
part records_proofs

import server/backend { User }
import ./access
import ./account
import ./arrivals
import ./arrivals { ShownArrival, ShownClosing }
import ./drivers { Details }
import ./policy { Fault, Handling, Policy }
import ./reading
import ./reading { OpenRecord }
import ./rows { Contest, Mark, Verdict }
import ./saved_record
import ../share/spelling
import ./standing
import ./standing { Cost, Outcome, Standing }
import ./state { State }
import ./who

// `marks` has every mark that the driver has had, oldest first. `latest` has the cost of each of
// their last few visits, in the same order, with none for one that counts as clean.
pub data Record {
  driver_id: Text,
  is_own: Bool,
  may_cancel: Bool,
  details: Details,
  summary: Summary,
  marks: List<ShownMark>,
  visit_count: Int,
  latest: List<Cost?>,
  last_visit: Moment?,
  on_site: ShownArrival?,
  closings: List<ShownClosing>,  // oldest first
  faults: List<PricedFault>,
}

// A fault on the site's list, and what it would cost this driver at their next visit.
pub data PricedFault { fault: Fault, cost: Cost }

// The counts are of further clean visits. `visits_to_ease` is how many bring a milder handling.
pub data Summary { points: Int, handling: Handling, visits_to_ease: Int, visits_to_clear: Int }

pub data ShownMark {
  key visit: Int,
  at: Moment,
  fault: Text,
  cost: Cost,
  note: Text,
  fate: Fate,
  contest: ShownContest?,
  set_aside: List<ShownContest>,  // oldest first, and only for a manager
  cancellation: ManagersNote?,    // if it was canceled without a contest, and not for a clerk
}

pub type Fate = remaining(Progress) | worked_off(Moment) | canceled

// The clean visits that have gone toward a mark, and how many more will erase it. A mark that's
// behind others in the queue needs theirs too.
pub data Progress { done: Int, needed: Int }

// A clerk gets no `words`.
pub data ShownContest { at: Moment, verdict: Verdict?, words: Words? }
pub data Words { reason: Text, reply: ManagersNote?, stranger: ShownStranger? }

// What a manager wrote, as their reply to a contest or as their reason for a cancellation.
pub data ManagersNote { manager: Text, at: Moment, text: Text }

// The address that raised a contest in the driver's place, and who removed its sign-in, and when.
pub data ShownStranger { email: Text, manager: Text, at: Moment }

const latest_count = 20

export query get(user: User, db: State, driver_id: Text) -> Record {
  claim succeeds == who.may_open(db, user, driver_id)
  claim if succeeds { is_true_of(result, db, driver_id) }

  // A clerk isn't sent what was written in a contest or a cancellation.
  claim if succeeds
      and not who.is_manager(user.role)
      and not who.is_the_driver(db, user.id, driver_id) {
    every mark in result.marks { has_no_words(mark) }
  }

  // Only a manager is sent what a stranger wrote, or was told.
  claim if succeeds and not who.is_manager(user.role) {
    every mark in result.marks { has_nothing_of_strangers(mark) }
  }

  // A driver isn't told who booked, supervised or closed an arrival, or why.
  claim if succeeds and not who.is_staff(user.role) { names_no_staff(result) }

  shown_record(db, user, reading.open_record(db, user, driver_id))
}

export query mine(user: User, db: State) -> Record? {
  claim if succeeds {
    match db.sign_ins.row(user.id) {
      none => result is none
      some(driver_id) => result is some(record) and is_true_of(record, db, driver_id)
    }
  }

  claim if succeeds and not who.is_manager(user.role) and result is some(record) {
    every mark in record.marks { has_nothing_of_strangers(mark) }
  }

  claim if succeeds and not who.is_staff(user.role) and result is some(record) {
    names_no_staff(record)
  }

  shown_record(db, user, reading.open_record(db, user, try access.own_driver_id(db, user)))
}

fn shown_record(db: State, user: User, record: OpenRecord) -> Record {
  outcomes = record.outcomes(db)
  shown_marks = marks(db, record, outcomes)
  latest = latest_costs(shown_marks, outcomes.size)
  Record {
    driver_id: record.driver_id(),
    is_own: access.is_own(db, user.id, record.driver_id()),
    may_cancel: access.may(db, user, :cancel, record.driver_id()),
    details: Details(record.driver),
    summary: summary(db.policy, outcomes),
    marks: shown_marks,
    visit_count: outcomes.size,
    latest,
    last_visit: record.visit(db, outcomes.size)?.at,
    on_site: record.on_site(db).map(arrival => ShownArrival(db, arrival)),
    closings: record.closings(db).map(closing => ShownClosing(db, closing)),
    faults: priced_faults(db.policy, outcomes),
  }
}

fn priced_faults(policy: Policy, outcomes: [Outcome]) -> List<PricedFault> {
  claim prices_the_faults(result, policy, outcomes)

  now = standing.after(outcomes)
  var keys = spelling.Keys()
  policy.faults.map(fault => PricedFault {
    fault,
    cost: now.cost_of(Mark(fault).offense(edit keys)),
  })
}

fn latest_costs(shown: [ShownMark], visit_count: Size) -> List<Cost?> {
  skipped = max(0, visit_count - latest_count)
  var latest: List<Cost?> = List.filled(visit_count - skipped, none)
  for mark in shown {
    if mark.visit > skipped and mark.fate is not :canceled {
      latest[mark.visit - 1 - skipped] = mark.cost
    }
  }

  latest
}

pub fn summary(policy: Policy, outcomes: [Outcome]) -> Summary {
  claim sums_up(result, policy, outcomes)

  now = standing.after(outcomes)
  easing = marks_to_ease(policy, now)

  // The record is clear once the points are below 1, and eases once they're below its limit.
  proof standing.erasing_gets_below(outcomes, 1, now.marks.size)
  proof if easing > 0 {
    standing.erasing_gets_below(outcomes, limit_of(policy, policy.handling(now.points())), easing)
  }

  Summary {
    points: now.points(),
    handling: policy.handling(now.points()),
    visits_to_ease: now.visits_to_erase(easing),
    visits_to_clear: now.visits_to_erase(now.marks.size),
  }
}

// The standing that canceling the mark on this visit would give.
pub fn summary_if_canceled(policy: Policy, take outcomes: List<Outcome>, visit: Int) -> Summary {
  claim sums_up(result, policy, saved_record.with_canceled(old outcomes, visit))

  if outcomes[visit - 1] is :marked(offense) { outcomes[visit - 1] = :canceled(offense) }
  summary(policy, outcomes)
}

// How many of the oldest marks have to go for the driver's handling to change.
fn marks_to_ease(policy: Policy, now: Standing) -> Size {
  spec limit = limit_of(policy, policy.handling(now.points()))
  claim (result == 0) == (policy.handling(now.points()) is :normal)
  claim if result > 0 {
    result <= now.marks.size
      and now.marks[result..].sum(mark => mark.points) < limit
      and now.marks[result - 1..].sum(mark => mark.points) >= limit
  }

  handling = policy.handling(now.points())
  var points = now.points()
  for i, mark in now.marks {
    invariant points == now.marks[i..].sum(left => left.points)
      and policy.handling(points) == handling

    points -= mark.points
    if policy.handling(points) != handling { return i + 1 }
  }

  0
}

pub fn marks(db: State, record: OpenRecord, outcomes: [Outcome]) -> List<ShownMark> {
  claim lists_the_marks(result, db, record.driver_id(), outcomes)
  claim record.shows.words or every mark in result { has_no_words(mark) }
  claim record.shows.strangers or every mark in result { has_nothing_of_strangers(mark) }

  var shown = List<ShownMark>()
  all_fates = fates(db, record, outcomes)
  costs = standing.costs(outcomes)
  for position, fate in all_fates {
    invariant every mark in shown { shows_saved_mark(mark, db, record.driver_id(), outcomes) }
    invariant record.shows.words or every mark in shown { has_no_words(mark) }
    invariant record.shows.strangers or every mark in shown { has_nothing_of_strangers(mark) }
    invariant shown.all_distinct(mark => mark.visit)
    invariant every mark in shown {
      every left, _ in all_fates { not _rest.has(left) or mark.visit != left + 1 }
    }

    invariant every done, _ in all_fates {
      _rest.has(done) or any mark in shown { mark.visit == done + 1 }
    }

    visit = record.visit_at(db, position)
    (some(mark), some(cost)) =
      (visit.mark, costs[position]) else panic("only a marked visit has a fate")
    shown.push(ShownMark {
      visit: position + 1,
      at: visit.at,
      fault: mark.fault.name,
      cost,
      note: mark.note,
      fate,
      contest: shown_contest(db, record, position + 1),
      set_aside: record.set_aside(db, position + 1).map(contest => shown_in_full(db, contest)),
      cancellation: record.cancellation(db, position + 1).map(given => ManagersNote {
        manager: account.name_of(db, given.manager_id),
        at: given.at,
        text: given.reason,
      }),
    })
  }

  shown.sort_by(mark => mark.visit)
  shown
}

fn shown_contest(db: State, record: OpenRecord, visit: Int) -> ShownContest? {
  status = try record.contest_status(db, visit)
  ShownContest {
    at: status.at,
    verdict: status.verdict,
    words: record.contest(db, visit).map(contest => words(db, contest)),
  }
}

fn shown_in_full(db: State, contest: Contest) -> ShownContest {
  ShownContest { at: contest.at, verdict: contest.decision?.verdict, words: words(db, contest) }
}

fn words(db: State, contest: Contest) -> Words {
  reply = contest.decision.map(decision => ManagersNote {
    manager: account.name_of(db, decision.manager_id),
    at: decision.at,
    text: decision.reply,
  })

  stranger = contest.stranger.map(found => ShownStranger {
    email: found.email,
    manager: account.name_of(db, found.manager_id),
    at: found.at,
  })

  Words { reason: contest.reason, reply, stranger }
}

// What has become of each mark, by its visit's position.
fn fates(db: State, record: OpenRecord, outcomes: [Outcome]) -> Map<Size, Fate> {
  spec id = record.driver_id()
  claim every position, fate in result { is_fate_of(fate, position, db, id, outcomes) }
  claim every position, outcome in outcomes { outcome is :clean or result.has(position) }

  var found = Map<Size, Fate>()
  for position, step in standing.steps(outcomes) {
    invariant every marked, fate in found { is_fate_of(fate, marked, db, id, outcomes) }
    invariant every i in 0..position {
      outcomes[i] is :clean
        or found.has(i)
        or any mark in standing.marks_left(outcomes[..position]) { mark.position == i }
    }

    if outcomes[position] is :canceled(_) { found[position] = :canceled }
    if step.effect is :erased(mark) {
      found[mark.position] = :worked_off(record.visit_at(db, position).at)
    }
  }

  now = standing.after(outcomes)
  for i, mark in now.marks {
    invariant every marked, fate in found { is_fate_of(fate, marked, db, id, outcomes) }
    invariant every position, outcome in outcomes {
      outcome is :clean
        or found.has(position)
        or any left in now.marks[i..] { left.position == position }
    }

    done = if i == 0 { now.progress } else { 0 }
    found[mark.position] = :remaining(Progress { done, needed: now.visits_to_erase(i + 1) })
  }

  found
}
