import server/scenarios { Checkpoint, checkpoint, last_as_reply, wait }
import ./account { as_manager }
import ./contests { contest, rule_on }
import ./drivers { add_driver }
import ./main { play }
import ./people { new_clerk }
import ./scale { rate }
import ./sign_ins { new_driver }

with scenarios

fn mail_counts(since: Checkpoint, names: [Str]) -> List<Int> {
  wait(1m)
  names.map(name => Int(since.outgoing_calls("MAIL {name}@example.com").size))
}

test "a driver is told of a mark and a decision, and a manager of a contest" {
  play(() => {
    cy = new_clerk("cy")
    ((dan, id), _) = (new_driver(cy, "dan"), new_driver(cy, "eve"))
    (since, everyone) = (checkpoint(), ["dan", "eve", "cy", "manager"])
    rate(cy, id, ".3.")
    expect mail_counts(since, everyone) == [1, 0, 0, 0]
    expect last_as_reply(since.outgoing_calls("MAIL")).contains("https://app.example/record")

    contest(dan, 2)
    expect mail_counts(since, everyone) == [1, 0, 0, 1]
    expect last_as_reply(since.outgoing_calls("MAIL")).contains("https://app.example/contests")

    rule_on(as_manager(), id, 2, :canceled)
    expect mail_counts(since, everyone) == [2, 0, 0, 1]
  })
}

test "an address that hasn't accepted its invitation isn't told of a mark" {
  play(() => {
    (cy, since) = (new_clerk("cy"), checkpoint())
    id = add_driver(cy, "Dan")
    cy.send(Server.sign_ins.give(id, "dan@example.com"))
    expect mail_counts(since, ["dan"]) == [1]
    rate(cy, id, "3")
    expect mail_counts(since, ["dan"]) == [1]
  })
}
