import tasks
import server/scenarios { TestClient, kill, start, wait }
import ./account { as_manager }
import ./cancellations { canceling }
import ./drivers { add_driver }
import ./main { play }
import ./people { id_of, new_clerk }
import ./ratings { taking_back }
import ./scale { rate }
import ./sign_ins { new_driver, removal }
import ./site_rules { change_policy }

with scenarios

pub fn record_of(reader: TestClient, driver_id: Str) -> records.Record {
  reader.send(Server.records.get(driver_id))
}

fn seen_handling(clerk: TestClient, driver_id: Str) -> Seen<SeenHandling> {
  Seen.of(SeenHandling { driver_id, handling: record_of(clerk, driver_id).summary.handling })
}

// The call that books a driver in, whatever their handling is.
pub fn booking(
  clerk: TestClient,
  driver_id: Str,
  plate: Plate = "AB 123",
  supervisor: Name = "Pat Okoro",
) -> calls.ExportCall<()> {
  Server.arrivals.book_in(seen_handling(clerk, driver_id), plate, true, supervisor)
}

pub fn book(clerk: TestClient, driver_id: Str, plate: Plate = "AB 123") {
  clerk.send(booking(clerk, driver_id, plate: plate))
}

test "a supervised driver is booked in with a supervisor, and is on site until they're rated" {
  play(() => {
    (cy, cleo) = (new_clerk("cy"), new_clerk("cleo"))
    dan = add_driver(cy, "Dan", "AB 123")
    rate(cy, dan, "34")
    unsupervised = Server.arrivals.book_in(seen_handling(cy, dan), "ZZ 9", true, none)
    expect cy.send(unsupervised) fails e and e.message == "Name the supervisor."
    expect record_of(cy, dan).on_site is none

    (before, earlier) = (record_of(cy, dan), Clock.now())
    cy.send(booking(cy, dan, plate: " zz 9", supervisor: "Pat Okoro "))
    expect cleo.send(booking(cleo, dan)) fails e and e.message == "Dan is already on site."
    kill()
    start([])
    at = record_of(cleo, dan).on_site?.at else panic("he's on site")
    expect earlier <= at <= Clock.now()
    expect record_of(cleo, dan) == records.Record {
      ..before,
      on_site: ShownArrival {
        at,
        plate: "ZZ 9",
        points: 7,
        handling: :supervised,
        clerk: "cy",
        supervisor: "Pat Okoro",
      },
    }

    wait(25m)
    rate(cleo, dan, ".")
    after = record_of(cy, dan)
    expect after.on_site is none and after.details.plate == "AB 123"
    expect (after.visit_count, after.summary.points, after.summary.visits_to_ease) == (3, 7, 4)
  })
}

test "a warning has to be confirmed, and taking a rating back puts the driver back on site" {
  play(() => {
    cy = new_clerk("cy")
    eve = add_driver(cy, "Eve")
    rate(cy, eve, "3....")
    unwarned = Server.arrivals.book_in(seen_handling(cy, eve), "AB 123", false, "Pat Okoro")
    expect cy.send(unwarned) fails e and e.message.contains("given the warning")

    book(cy, eve)
    booked = record_of(cy, eve)
    expect booked.on_site
      is some(ShownArrival { points: 3, handling: :warning, supervisor: none, .. })
    wait(20m)
    rate(cy, eve, ".")
    expect record_of(cy, eve).summary.points == 0
    cy.send(taking_back(cy))
    expect record_of(cy, eve) == booked

    rate(cy, eve, "2")
    after = record_of(cy, eve)
    expect after.on_site is none and (after.visit_count, after.summary.points) == (6, 5)
  })
}

test "a rating can't be taken back once the driver has been booked in since" {
  play(() => {
    cy = new_clerk("cy")
    fay = add_driver(cy, "Fay")
    if each(true, false) { book(cy, fay) }
    wait(20m)
    rate(cy, fay, ".")
    wait(2m)
    book(cy, fay)
    wait(1m)
    expect cy.send(taking_back(cy)) fails e and e.message.contains("booked in since")
    expect cy.send(Server.ratings.latest())[0].time_to_take_back is none
    expect record_of(cy, fay).visit_count == 1
  })
}

test "a booking is stopped if the handling has changed, and what's booked is never rewritten" {
  play(() => {
    (manager, cy) = (as_manager(), new_clerk("cy"))
    gus = add_driver(cy, "Gus")
    rate(cy, gus, "2")
    stale = booking(cy, gus)
    change_policy(manager, rules => rules.warning_at = 2)
    expect cy.send(stale) fails e and e.message.contains("handling has changed")
    expect record_of(cy, gus).on_site is none

    book(cy, gus)
    manager.send(canceling(manager, gus, 1))
    change_policy(manager, rules => rules.warning_at = 5)
    record = record_of(cy, gus)
    expect record.summary.handling is :normal
    expect record.on_site is some(ShownArrival { points: 2, handling: :warning, .. })
  })
}

test "a booking has the points of its own moment, if the handling is the one that was shown" {
  play(() => {
    cy = new_clerk("cy")
    gus = add_driver(cy, "Gus")
    earlier = booking(cy, gus)
    rate(cy, gus, "2")
    cy.send(earlier)
    expect record_of(cy, gus).on_site?.points == 2
  })
}

test "of three clerks who book a driver in at once, one succeeds" {
  play(() => {
    clerks = ["cy", "cleo", "cam"].map(name => new_clerk(name))
    call = booking(clerks[0], add_driver(clerks[0], "Dan"))
    replies = tasks.map_index(clerks.size, i => clerks[i].post_call(call))
    expect replies.count(reply => reply.status() < 300) == 1
    expect replies.count(reply => reply.contains("already on site")) == 2
  })
}

// Returns a clerk whose account is linked to a record, or once was, and that record's id.
fn clerk_who_drives(manager: TestClient, is_still_linked: Bool) -> (TestClient, Text) {
  (max, id) = new_driver(manager, "max")
  manager.send(Server.people.set_role(id_of(manager, "max"), :clerk))
  if not is_still_linked { manager.send(removal(manager, id)) }
  (max, id)
}

test "only staff book a driver in, and never on a record that is or was their own" {
  play(() => {
    manager = as_manager()
    ((dan, dan_id), (max, max_id)) =
      (new_driver(manager, "dan"), clerk_who_drives(manager, each(true, false)))
    for id in [dan_id, max_id] {
      expect dan.send(booking(manager, id)) fails e and e.kind is :forbidden
    }

    expect book(max, max_id) fails e and e.message.contains("can't book yourself in")
    book(max, dan_id)
    book(manager, max_id)
  })
}
