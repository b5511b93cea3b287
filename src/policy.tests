test "each limit applies from its own number of points" {
  expect [0, 2, 3, 5, 6, 40].map(points => usual().handling(points))
    == [:normal, :normal, :warning, :warning, :supervised, :supervised]
}

test "a policy needs distinct faults, and its limits in order" {
  expect usual().problem() is none
  expect Policy { ..usual(), faults: [] }.problem() == "List at least one fault."
  expect Policy { ..usual(), warning_at: 6 }.problem() is not none

  var repeated = usual()
  repeated.faults.push(
    each(
      Fault { id: 9, name: "overloaded ", points: 5 },
      Fault { id: 1, name: "Littering", points: 5 },
    )
  )
  expect repeated.problem()?.ends_with("is listed twice.") == true

  many = List.filled_by(31, id => Fault { id, name: "Fault {id}", points: 1 })
  expect Policy { ..usual(), faults: many }.problem() == "List no more than 30 faults."
}
