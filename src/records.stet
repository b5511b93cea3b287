// A driver's record, as it's shown to them and to the staff.
import server/backend { User }
import ./access
import ./access { OpenRecord }
import ./account
import ./drivers { Details }
import ./policy { Handling, Policy }
import ./rows { Contest, Verdict }
import ./saved_record
import ./standing
import ./standing { Outcome, Standing }
import ./state { State }

// `marks` has every mark that the driver has had, oldest first. `latest` has the points of each of
// their last few visits, in the same order, with 0 for one that counts as clean.
pub data Record {
  driver_id: Text,
  is_own: Bool,
  details: Details,
  summary: Summary,
  marks: List<ShownMark>,
  visit_count: Int,
  latest: List<Int>,
  last_visit: Moment?,
}

// The counts are of further clean visits. `visits_to_ease` is how many bring a milder handling.
pub data Summary { points: Int, handling: Handling, visits_to_ease: Int, visits_to_clear: Int }

pub data ShownMark {
  key visit: Int,
  at: Moment,
  fault: Text,
  points: Int,
  note: Text,
  fate: Fate,
  contest: ShownContest?,
}

pub type Fate = remaining(Progress) | worked_off(Moment) | canceled

// The clean visits that have gone toward a mark, and how many more will erase it. A mark that's
// behind others in the queue needs theirs too.
pub data Progress { done: Int, needed: Int }

// A clerk gets no `words`.
pub data ShownContest { at: Moment, verdict: Verdict?, words: Words? }
pub data Words { reason: Text, reply: Reply? }
pub data Reply { manager: Text, at: Moment, text: Text }

const latest_count = 20

export query get(user: User, db: State, driver_id: Text) -> Record {
  claim if succeeds { is_true_of(result, db, driver_id) }

  shown_record(db, access.open_record(db, user, driver_id))
}

export query mine(user: User, db: State) -> Record? {
  claim if succeeds {
    match db.sign_ins.row(user.id) {
      none => result is none
      some(driver_id) => result is some(record) and is_true_of(record, db, driver_id)
    }
  }

  shown_record(db, access.open_record(db, user, try access.own_driver_id(db, user)))
}

// Whether a record shows what this driver's saved visits and verdicts come to.
spec fn is_true_of(record: Record, db: State, driver_id: Str) -> Bool {
  history = saved_record.history(db, driver_id)
  if saved_record.is_in_order(db) {
    record.driver_id == driver_id
      and record.visit_count == history.size
      and sums_up(record.summary, db.policy, history)
  }
}

fn shown_record(db: State, record: OpenRecord) -> Record {
  outcomes = record.outcomes(db)
  Record {
    driver_id: record.driver_id(),
    is_own: record.is_own,
    details: Details(record.driver),
    summary: summary(db.policy, outcomes),
    marks: marks(db, record, outcomes),
    visit_count: outcomes.size,
    latest: outcomes[max(0, outcomes.size - latest_count)..].map(outcome => outcome.points()),
    last_visit: record.visit(db, outcomes.size)?.at,
  }
}

// Whether each of the summary's figures is true of this history.
pub spec fn sums_up(summary: Summary, policy: Policy, outcomes: [Outcome]) -> Bool {
  eases_then = if summary.handling is :normal {
    summary.visits_to_ease == 0
  } else {
    standing.takes_to_get_below(
      outcomes,
      limit_of(policy, summary.handling),
      summary.visits_to_ease,
    )
  }

  summary.points == standing.points_left(outcomes)
    and summary.handling == policy.handling(summary.points)
    and standing.takes_to_get_below(outcomes, 1, summary.visits_to_clear)
    and eases_then
}

spec fn limit_of(policy: Policy, handling: Handling) -> Int {
  if handling is :supervised { policy.supervised_at } else { policy.warning_at }
}

pub fn summary(policy: Policy, outcomes: [Outcome]) -> Summary {
  claim result.points == standing.points_left(outcomes)
  claim result.handling == policy.handling(result.points)
  claim sums_up(result, policy, outcomes)

  now = standing.after(outcomes)
  easing = marks_to_ease(policy, now)
  proof standing.erasing_gets_below(outcomes, 1, now.marks.size)
  proof if easing > 0 {
    standing.erasing_gets_below(outcomes, limit_of(policy, policy.handling(now.points())), easing)
  }

  Summary {
    points: now.points(),
    handling: policy.handling(now.points()),
    visits_to_ease: now.visits_to_erase(easing),
    visits_to_clear: now.visits_to_erase(now.marks.size),
  }
}

// How many of the oldest marks have to go for the driver's handling to change.
fn marks_to_ease(policy: Policy, now: Standing) -> Size {
  spec limit = limit_of(policy, policy.handling(now.points()))
  claim (result == 0) == (policy.handling(now.points()) is :normal)
  claim if result > 0 {
    result <= now.marks.size
      and now.marks[result..].sum(mark => mark.points) < limit
      and now.marks[result - 1..].sum(mark => mark.points) >= limit
  }

  handling = policy.handling(now.points())
  var points = now.points()
  for i, mark in now.marks {
    invariant points == now.marks[i..].sum(left => left.points)
      and policy.handling(points) == handling

    points -= mark.points
    if policy.handling(points) != handling { return i + 1 }
  }

  0
}

pub fn marks(db: State, record: OpenRecord, outcomes: [Outcome]) -> List<ShownMark> {
  var shown = List<ShownMark>()
  for position, fate in fates(db, record, outcomes) {
    visit = record.visit_at(db, position)
    mark = visit.mark else panic("only a marked visit has a fate")
    shown.push(ShownMark {
      visit: position + 1,
      at: visit.at,
      fault: mark.fault.name,
      points: mark.fault.points,
      note: mark.note,
      fate,
      contest: shown_contest(db, record, position + 1),
    })
  }

  shown.sort_by(mark => mark.visit)
  shown
}

fn shown_contest(db: State, record: OpenRecord, visit: Int) -> ShownContest? {
  status = try record.contest_status(db, visit)
  ShownContest {
    at: status.at,
    verdict: status.verdict,
    words: record.contest(db, visit).map(contest => words(db, contest)),
  }
}

fn words(db: State, contest: Contest) -> Words {
  reply = contest.decision.map(decision => Reply {
    manager: account.name_of(db, decision.manager_id),
    at: decision.at,
    text: decision.reply,
  })

  Words { reason: contest.reason, reply }
}

// What has become of each mark, by its visit's position.
fn fates(db: State, record: OpenRecord, outcomes: [Outcome]) -> Map<Size, Fate> {
  var found = Map<Size, Fate>()
  for position, step in standing.steps(outcomes) {
    if outcomes[position] is :canceled { found[position] = :canceled }
    if step.effect is :erased(mark) {
      found[mark.position] = :worked_off(record.visit_at(db, position).at)
    }
  }

  now = standing.after(outcomes)
  for i, mark in now.marks {
    done = if i == 0 { now.progress } else { 0 }
    found[mark.position] = :remaining(Progress { done, needed: now.visits_to_erase(i + 1) })
  }

  found
}
