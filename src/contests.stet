// A driver contests a mark, and a manager upholds or cancels it.
import calls { Seen }
import server/backend { Staff, Tx, User }
import server/private_rows { Private }
import ./access
import ./notices
import ./reading
import ./reading { OpenRecord, OpenVisit }
import ./rows { Contest, Decision, Note, Reason, Verdict }
import ./saved_record
import ./state { State }

// One of the caller's own marks, as they saw it. A clerk may have taken it back and given another,
// whose one contest mustn't be used up by mistake.
pub data SeenMark { key visit: Int, at: Moment, fault: Text }

export mutation raise(
  user: User,
  edit db: State,
  edit tx: Tx,
  seen: Seen<SeenMark>,
  reason: Reason,
) {
  claim if succeeds and saved_record.is_in_order(old db) {
    db.sign_ins.row(tx.user_id) is some(id)
      and saved_record.contest(db, id, seen.value.visit) is some(contest)
      and contest.reason == reason
  }

  // A mark counts while its contest is waiting.
  claim saved_record.keeps_every_standing(old db, db)

  record = reading.open_record(db, user, access.driver_who_contests(db, tx))
  visit = seen.value.visit
  some(OpenVisit { at, mark: some(mark), .. }) = record.visit(db, visit)
    else fail calls.not_found("That mark isn't on your record. The clerk may have taken it back.")
  seen.check_unchanged(SeenMark { visit, at, fault: mark.fault.name })

  key = (Text(record.driver_id()), visit)
  if db.cancellations.has(key) {
    fail calls.invalid("This mark has been canceled, so there's nothing to contest.")
  }

  if db.contests.has(key) {
    fail calls.invalid("You've already contested this mark, and each can be contested only once.")
  }

  contest = Contest { at: tx.now, reason, sign_in: db.sign_in_number(key.0) }
  db.contests.insert(key, Private(key.0, contest))
  notices.tell_managers(edit tx, :contested)
}

// A contest, as the manager saw it. It may have been set aside since, and the driver may have
// raised their own, which mustn't be decided unread. `earlier` is how many were set aside before
// it.
pub data SeenContest { driver_id: Text, visit: Int, earlier: Int }

pub fn SeenContest.new(db: State, record: OpenRecord, visit: Int) -> SeenContest {
  SeenContest { driver_id: record.driver_id(), visit, earlier: record.set_aside(db, visit).size }
}

export mutation decide(
  staff: Staff,
  edit db: State,
  edit tx: Tx,
  seen: Seen<SeenContest>,
  verdict: Verdict,
  reply: Note,
) {
  spec id = seen.value.driver_id
  spec number = seen.value.visit

  // Canceling changes that one mark, and upholding changes nothing.
  claim if succeeds {
    before = saved_record.history(old db, id)
    after = if verdict is :canceled { saved_record.with_canceled(before, number) } else { before }
    saved_record.only_changes(old db, db, id, after)
  }

  claim db.policy == old db.policy
  claim if succeeds and saved_record.is_in_order(old db) {
    saved_record.contest(db, id, number)?.decision is some(decision)
      and decision.verdict == verdict
      and decision.reply == reply
  }

  SeenContest { driver_id, visit, .. } = seen.value
  access.check_may(db, tx, :decide, driver_id)
  record = reading.open_record(db, User.of_staff(staff), driver_id)
  seen.check_unchanged(
    SeenContest(db, record, visit),
    message: "That contest has been set aside, so it can't be decided.",
  )
  var contest =
    record.contest(db, visit) else fail calls.not_found("That mark hasn't been contested.")
  if contest.decision is some(earlier) {
    fail calls.invalid("This mark has already been {earlier.verdict.name}, and that's final.")
  }

  if verdict is :upheld and reply.is_blank() {
    fail calls.invalid("Tell the driver why the mark stands.", field: "reply")
  }

  contest.decision = Decision { verdict, reply, manager_id: tx.user_id, at: tx.now }
  db.contests.put((driver_id, visit), Private(driver_id, contest))
  notices.tell_driver(db, edit tx, driver_id, :decided)
}
