// A record's sign-in turns out to have been someone else's.
import server/scenarios { TestClient }
import ./account { as_manager }
import ./contests { contest, rule_on }
import ./drivers { add_driver }
import ./main { play }
import ./people { new_clerk }
import ./records
import ./scale { rate }
import ./sign_ins { new_sign_in, removal }

with scenarios

pub fn remove_stranger(manager: TestClient, driver_id: Str) {
  manager.send(removal(manager, driver_id))
}

// Dan has 7 points. A stranger has contested both of his marks, and the first has been upheld.
fn contested_by_stranger(manager: TestClient, clerk: TestClient) -> Text {
  id = add_driver(clerk, "Dan")
  rate(clerk, id, "34..")
  stranger = new_sign_in(clerk, id, "stranger")
  contest(stranger, 1, "Forged first.")
  contest(stranger, 2, "Forged second.")
  rule_on(manager, id, 1, :upheld)
  id
}

test "a driver gets back the contests that someone else used, and isn't shown their words" {
  play(() => {
    (manager, cy) = (as_manager(), new_clerk("cy"))
    id = contested_by_stranger(manager, cy)
    remove_stranger(manager, id)

    dan = new_sign_in(cy, id, "dan")
    contest(dan, 1)
    expect not dan.post_call(Server.records.mine()).contains("Forged")
    contest(dan, 2)
    expect contest(dan, each(1, 2)) fails e and e.message.contains("only once")
  })
}
