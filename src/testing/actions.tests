// What people do in a scene. A verb such as `book` does the thing, and fails if it's refused. A
// noun such as `booking` only makes the call, from what's on the server now, so that a test can
// send it late, twice or as someone else.
import calls
import calls { Edit, Seen }
import server/scenarios { TestClient }
import ../arrivals { SeenHandling }
import ../cancellations { ChosenMark }
import ../contests { SeenContest, SeenMark }
import ../drivers { Details }
import ../policy
import ../policy { Fault, Policy }
import ../ratings
import ../records
import ../rows { Name, Note, Plate, Reason, ShortReason, Verdict }
import ../scale { SeenDriver }
import ../sign_ins { Holder }
import ../site_rules
import ./readings { record_of }

// ## Rating

pub fn seen_driver(clerk: TestClient, driver_id: Str) -> Seen<SeenDriver> {
  record = record_of(clerk, driver_id)
  Seen.of(SeenDriver {
    driver_id,
    visit_count: record.visit_count,
    last_visit: record.last_visit,
    is_on_site: record.on_site is not none,
    closing_count: record.closings.size,
  })
}

// The first of the usual faults that has these points: 1 is the wheel wash, 2 is no hard hat, 3 is
// an uncovered load, and 4 is ignoring directions.
pub fn fault_worth(points: Int) -> Fault {
  copy (policy.usual().faults.first_where(fault => fault.points == points) else panic("not listed"))
}

// Rates a visit for each letter of `history`. A dot is clean, and a digit is a fault's points.
pub fn rate(clerk: TestClient, driver_id: Str, history: Str) {
  for letter in history.bytes {
    seen = seen_driver(clerk, driver_id)
    clerk.send(
      if letter == '.' {
        Server.scale.rate_clean(seen)
      } else {
        Server.scale.mark_fault(seen, fault_worth(letter - '0'), "")
      }
    )
  }
}

// Marks the listed fault that has this name.
pub fn mark(clerk: TestClient, driver_id: Str, name: Str) {
  faults = clerk.send(Server.site_rules.current()).faults
  fault = faults.first_where(it => it.name == name) else panic("not listed")
  clerk.send(Server.scale.mark_fault(seen_driver(clerk, driver_id), fault, ""))
}

// The call that takes back whatever is now the latest rating.
pub fn taking_back(clerk: TestClient) -> calls.ExportCall<()> {
  Server.ratings.take_back(Seen.of(clerk.send(Server.ratings.latest())[0].rating))
}

// ## Arrivals

pub fn seen_handling(clerk: TestClient, driver_id: Str) -> Seen<SeenHandling> {
  Seen.of(SeenHandling { driver_id, handling: record_of(clerk, driver_id).summary.handling })
}

// The call that books a driver in, whatever their handling is.
pub fn booking(
  clerk: TestClient,
  driver_id: Str,
  plate: Plate = "AB 123",
  supervisor: Name = "Pat Okoro",
) -> calls.ExportCall<()> {
  Server.arrivals.book_in(seen_handling(clerk, driver_id), plate, true, supervisor)
}

pub fn book(clerk: TestClient, driver_id: Str, plate: Plate = "AB 123") {
  clerk.send(booking(clerk, driver_id, plate: plate))
}

pub fn closing(
  clerk: TestClient,
  driver_id: Str,
  reason: ShortReason = "No order",
) -> calls.ExportCall<()> {
  Server.arrivals.close(seen_driver(clerk, driver_id), reason)
}

// ## Contests and cancellations

// The call that contests the mark on this visit. If there's none, it makes one up.
pub fn contesting(driver: TestClient, visit: Int, reason: Reason) -> calls.ExportCall<()> {
  marks = driver.send(Server.records.mine())?.marks else []
  mark = marks.first_where(it => it.visit == visit)
  seen = SeenMark { visit, at: mark?.at else Moment.epoch(), fault: mark?.fault else "" }
  Server.contests.raise(Seen.of(seen), reason)
}

pub fn contest(driver: TestClient, visit: Int, reason: Reason = "It wasn't me.") {
  driver.send(contesting(driver, visit, reason))
}

// `earlier` is how many of the mark's contests have been set aside.
pub fn deciding(
  driver_id: Str,
  visit: Int,
  verdict: Verdict,
  reply: Note,
  earlier: Int = 0,
) -> calls.ExportCall<()> {
  Server.contests.decide(Seen.of(SeenContest { driver_id, visit, earlier }), verdict, reply)
}

pub fn rule_on(
  manager: TestClient,
  driver_id: Str,
  visit: Int,
  verdict: Verdict,
  earlier: Int = 0,
) {
  manager.send(deciding(driver_id, visit, verdict, "I checked the camera.", earlier: earlier))
}

// The call that cancels the mark on this visit. If there's none, it makes one up.
pub fn canceling(
  manager: TestClient,
  driver_id: Str,
  visit: Int,
  reason: ShortReason = "Wrong driver",
) -> calls.ExportCall<()> {
  marks = record_of(manager, driver_id).marks
  mark = marks.first_where(it => it.visit == visit)
  chosen = ChosenMark {
    driver_id,
    visit,
    at: mark?.at else Moment.epoch(),
    fault: mark?.fault else "",
    set_aside: mark?.set_aside.size else 0,
  }

  Server.cancellations.cancel(Seen.of(chosen), reason)
}

pub fn cancel_mark(manager: TestClient, driver_id: Str, visit: Int) {
  manager.send(canceling(manager, driver_id, visit))
}

// ## Removing a sign-in

pub fn removal(
  staff: TestClient,
  driver_id: Str,
  holder: Holder? = :driver,
) -> calls.ExportCall<()> {
  shown = staff.send(Server.sign_ins.of_driver(driver_id)) else panic("they have none")
  Server.sign_ins.remove(Seen.of(shown.sign_in), holder)
}

// The call that removes the record's sign-in as someone else's.
pub fn removing_stranger(staff: TestClient, driver_id: Str) -> calls.ExportCall<()> {
  told = staff.send(Server.sign_ins.of_driver(driver_id))?.to_set_aside else 0
  removal(staff, driver_id, :someone_else(told))
}

pub fn remove_stranger(manager: TestClient, driver_id: Str) {
  manager.send(removing_stranger(manager, driver_id))
}

// ## Editing

pub fn change_policy(manager: TestClient, make_edit: fn(edit Policy)) {
  saved = manager.send(Server.site_rules.current())
  var changed = copy saved
  make_edit(edit changed)
  _ = manager.send(Server.site_rules.change(Edit.of(saved, changed)))
}

pub fn change_details(clerk: TestClient, driver_id: Str, make_edit: fn(edit Details)) {
  saved = record_of(clerk, driver_id).details
  var changed = copy saved
  make_edit(edit changed)
  _ = clerk.send(Server.drivers.update(driver_id, Edit.of(saved, changed)))
}

pub fn rename(clerk: TestClient, driver_id: Str, name: Name) {
  change_details(clerk, driver_id, details => details.name = name)
}
