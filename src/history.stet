// Every visit that a driver has made, and what it did to their standing.
import fields
import extra/data_table { Query, ServerPage }
import server/backend { User }
import ../share/working_off { visits_per_mark }
import ./account
import ./arrivals
import ./arrivals { ShownArrival }
import ./policy { Handling }
import ./reading
import ./reading { OpenRecord }
import ./saved_record
import ./standing
import ./standing { Effect, Outcome, Step }
import ./state { State }
import ./who

// `fault` is none for a clean visit, and `clerk` is none if the reader isn't told who rated it.
// Only staff are sent `due`, the handling just before a visit that wasn't booked in.
pub data Line {
  key visit: Int,
  at: Moment,
  fault: Text?,
  is_canceled: Bool,
  effect: Text,
  points_after: Int,
  clerk: Text?,
  arrival: ShownArrival?,
  due: Handling?,
}

pub Line is fields.Fields

// The newest visit comes first.
export query page(user: User, db: State, driver_id: Text, query: Query) -> ServerPage<Line> {
  claim succeeds == who.may_open(db, user, driver_id)
  claim if succeeds and saved_record.is_in_order(db) {
    every line in result.rows { is_true_of(line, db, driver_id) }
  }

  // A driver isn't told which clerk rated them.
  claim if succeeds {
    every line in result.rows { (line.clerk is not none) == who.is_staff(user.role) }
  }

  // Nor who booked them in or supervised them.
  claim if succeeds and not who.is_staff(user.role) {
    every line in result.rows { arrivals.names_nobody(line.arrival) }
  }

  record = reading.open_record(db, user, driver_id)
  outcomes = record.outcomes(db)
  steps = standing.steps(outcomes)
  found = query.page_of(List.filled_by(steps.size, i => Size(steps.size - 1 - i)))
  rows = found.rows.map(position => line(db, record, position, outcomes[position], steps[position]))
  ServerPage { rows, total: found.total, query: found.query }
}

// Whether a line shows the saved visit that has its number, and the points that it left.
spec fn is_true_of(line: Line, db: State, driver_id: Str) -> Bool {
  history = saved_record.history(db, driver_id)
  outcome = history.get(line.visit - 1) else return false
  visit = saved_record.visit(db, driver_id, line.visit) else return false
  line.at == visit.at
    and line.fault == visit.mark.map(mark => Text(mark.fault.name))
    and line.is_canceled == (outcome is :canceled(_))
    and line.points_after == standing.points_left(history[..line.visit])
    and arrivals.shows(line.arrival, saved_record.arrival(db, driver_id, line.visit))
}

fn line(db: State, record: OpenRecord, position: Size, outcome: Outcome, step: Step) -> Line {
  visit = record.visit_at(db, position)
  Line {
    visit: position + 1,
    at: visit.at,
    fault: visit.mark.map(mark => Text(mark.fault.name)),
    is_canceled: outcome is :canceled(_),
    effect: describe(step.effect),
    points_after: step.points_after,
    clerk: visit.clerk_id.map(id => account.name_of(db, id)),
    arrival: record.arrival(db, position + 1).map(arrival => ShownArrival(db, arrival)),
    due: visit.due,
  }
}

fn describe(effect: Effect) -> Text {
  match effect {
    :added_mark(cost) if cost.is_repeat => "Added {cost.points} points as a repeat"
    :added_mark(cost) => "Added {cost.points.with_noun("point", "points")}"
    :nothing_to_work_off => "Nothing to work off"
    :counted(done) => "Counted {done} of {visits_per_mark}"
    :erased(mark) => "Erased the mark from visit {mark.position + 1}"
  }
}
