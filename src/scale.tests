import tasks
import server/scenarios { TestClient }
import ./account { as_manager }
import ./drivers { add_driver }
import ./main { play }
import ./people { invited, new_clerk }
import ./records
import ./site_rules { change_policy }

with scenarios

pub fn arrival(clerk: TestClient, driver_id: Str) -> Seen<Arrival> {
  Seen.of(Arrival { driver_id, visit_count: clerk.send(Server.records.get(driver_id)).visit_count })
}

// The first of the usual faults that has these points: 1 is the wheel wash, 2 is no hard hat, 3 is
// an uncovered load, and 4 is ignoring directions.
pub fn fault_worth(points: Int) -> Fault {
  copy (policy.usual().faults.first_where(fault => fault.points == points) else panic("not listed"))
}

// Rates a visit for each letter of `history`. A dot is clean, and a digit is a fault's points.
pub fn rate(clerk: TestClient, driver_id: Str, history: Str) {
  for letter in history.bytes {
    seen = arrival(clerk, driver_id)
    clerk.send(
      if letter == '.' {
        Server.scale.rate_clean(seen)
      } else {
        Server.scale.mark_fault(seen, fault_worth(letter - '0'), "")
      }
    )
  }
}

test "a record has the points, the handling and the way back" {
  play(() => {
    cy = new_clerk("cy")
    (dan, eve) = (add_driver(cy, "Dan"), add_driver(cy, "Eve"))
    rate(cy, dan, "..3.1....24..")
    rate(cy, eve, "...")
    record = cy.send(Server.records.get(dan))
    expect record.summary == records.Summary {
      points: 7,
      handling: :supervised,
      visits_to_ease: 8,
      visits_to_clear: 13,
    }

    expect record.marks.map(mark => mark.visit) == [3, 5, 10, 11]
    expect record.marks[0].fate is :worked_off(_)
    expect record.marks[1].fate == :remaining(records.Progress { done: 2, needed: 3 })
    expect record.marks[3].fate == :remaining(records.Progress { done: 0, needed: 13 })
    expect cy.send(Server.records.get(eve)).summary.points == 0
  })
}

test "of three clerks who rate the same arrival at once, one succeeds" {
  play(() => {
    clerks = ["cy", "cleo", "cam"].map(name => new_clerk(name))
    dan = add_driver(clerks[0], "Dan")
    rating = Server.scale.rate_clean(arrival(clerks[0], dan))
    replies = tasks.map_index(clerks.size, i => clerks[i].post_call(rating))
    expect replies.count(reply => reply.status() < 300) == 1
    expect replies.count(reply => reply.contains("Someone else has just rated")) == 2
    expect clerks[0].send(Server.records.get(dan)).visit_count == 1
  })
}

test "a mark keeps its points when the list changes, and a fault from the old list is refused" {
  play(() => {
    cy = new_clerk("cy")
    dan = add_driver(cy, "Dan")
    rate(cy, dan, "3")
    change_policy(as_manager(), changed => changed.faults[0].points = 9)
    expect rate(cy, dan, "3") fails e and e.message.contains("just changed that fault")
    expect cy.send(Server.records.get(dan)).summary.points == 3
  })
}

test "only staff rate a visit, and only a listed driver's" {
  play(() => {
    (cy, (eve, _)) = (new_clerk("cy"), invited("eve", :driver))
    seen = arrival(cy, add_driver(cy, "Dan"))
    expect eve.send(Server.scale.rate_clean(seen)) fails e and e.kind is :forbidden
    nobody = Seen.of(Arrival { driver_id: "nobody", visit_count: 0 })
    expect cy.send(Server.scale.rate_clean(nobody)) fails e and e.kind is :not_found
  })
}
