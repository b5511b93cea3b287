// What a manager sees of the contests: those that are waiting, and the latest decisions.
import server/backend { Staff, User }
import ./access
import ./account
import ./contests { SeenContest }
import ./drivers { Details }
import ./reading
import ./records
import ./records { ShownMark, Summary }
import ./rows { Verdict, VisitKey }
import ./saved_record
import ./state { State }
import ./who

// `waiting` has the oldest first, and `decided` the newest.
pub data Queue { waiting: List<Case>, decided: List<DecidedCase> }

pub data Case {
  driver_id: Text,
  driver: Details,
  mark: ShownMark,
  contest: SeenContest,
  clerk: Text,
  if_upheld: Summary,
  if_canceled: Summary,
  may_decide: Bool,
}

pub data DecidedCase {
  driver_id: Text,
  visit: Int,
  driver: Text,
  fault: Text,
  verdict: Verdict,
  was_contested: Bool,
  at: Moment,
}

const decided_count = 10

export query get(staff: Staff, db: State) -> Queue {
  claim if succeeds {
    every case in result.waiting { previews_each_verdict(case, db) }
  }

  // Only a manager gets the queue, and no contest that's waiting is left out of it.
  claim if succeeds { who.is_manager(staff.role) }
  claim if succeeds {
    every key: VisitKey {
      if saved_record.contest(db, key.0, key.1) is some(contest) and contest.decision is none {
        any case in result.waiting { case.driver_id == key.0 and case.mark.visit == key.1 }
      }
    }
  }

  access.check_manager(staff.role)
  user = User.of_staff(staff)
  waiting = db.contests.all_by(it => it.waiting).keys()

  // The index has every contest that's waiting.
  prove every key: VisitKey {
    if saved_record.contest_at(db, key) is some(contest) and contest.decision is none {
      waiting.has(key)
    }
  }

  Queue {
    waiting: waiting.map(key => waiting_case(db, user, key)),
    decided: latest_decisions(db, user),
  }
}

export query waiting_count(staff: Staff, db: State) -> Int {
  access.check_manager(staff.role)
  db.contests.all_by(it => it.waiting).count()
}

spec fn previews_each_verdict(case: Case, db: State) -> Bool {
  history = saved_record.history(db, case.driver_id)
  if saved_record.is_in_order(db) {
    history.get(case.mark.visit - 1) is some(:marked(_) | :canceled(_))
      and case.contest.driver_id == case.driver_id
      and case.contest.visit == case.mark.visit
      and records.sums_up(case.if_upheld, db.policy, history)
      and records.sums_up(
        case.if_canceled,
        db.policy,
        saved_record.with_canceled(history, case.mark.visit),
      )
  }
}

fn waiting_case(db: State, user: User, key: VisitKey) -> Case {
  claim if succeeds { previews_each_verdict(result, db) }
  claim if succeeds { result.driver_id == key.0 and result.mark.visit == key.1 }

  (driver_id, number) = key
  record = reading.open_record(db, user, driver_id)
  outcomes = record.outcomes(db)
  Case {
    driver_id,
    driver: Details(record.driver),
    mark: records.marks(db, record, outcomes).first_where(mark => mark.visit == number)
      else panic("only a mark is contested"),
    contest: SeenContest(db, record, number),
    clerk: account.name_of_clerk(db, record.visit_at(db, number - 1)),
    if_upheld: records.summary(db.policy, outcomes),
    if_canceled: records.summary_if_canceled(db.policy, outcomes, number),
    may_decide: access.may(db, user, :decide, driver_id),
  }
}

fn latest_decisions(db: State, user: User) -> List<DecidedCase> {
  contested = db.contests.all_by(it => it.decided).reversed().limit(decided_count).keys()
  uncontested = db.cancellations.all_by(it => it.time).reversed().limit(decided_count).keys()
  var cases = (contested + uncontested).map(key => decided_case(db, user, key))
  cases.sort_with((one, other) => one.at > other.at)
  cases.truncate(decided_count)
  cases
}

fn decided_case(db: State, user: User, key: VisitKey) -> DecidedCase {
  (driver_id, number) = key
  record = reading.open_record(db, user, driver_id)
  mark = record.visit(db, number)?.mark else panic("only a mark is decided on")
  decision = record.contest(db, number)?.decision
  DecidedCase {
    driver_id,
    visit: number,
    driver: record.driver.name,
    fault: mark.fault.name,
    verdict: decision?.verdict else :canceled,
    was_contested: decision is not none,
    at: decision?.at
      else record.cancellation(db, number)?.at
      else panic("an index has just listed it"),
  }
}
