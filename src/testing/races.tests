// Calls that clash, sent at the same time.
import calls
import tasks
import server/scenarios { TestClient }

// Each of these people sends their call at once, and the test is run with each call going first.
// Just one has to be accepted, and the rest refused without a crash. Returns that one's position.
pub fn expect_one_winner(attempts: [(TestClient, calls.ExportCall<()>)]) -> Int {
  first = each(0..attempts.size)
  replies = tasks.map_index(attempts.size, i => {
    (person, call) = attempts[(first + i) % attempts.size]
    person.post_call(call)
  })

  expect replies.count(reply => reply.status() < 300) == 1
  expect replies.all(reply => reply.status() < 500)
  place = replies.find_where(reply => reply.status() < 300) else never
  (first + place) % attempts.size
}
