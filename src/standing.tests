// A history is written with a dot for a clean visit, a digit for a mark's points, and an x for a
// canceled mark. Each digit is a different fault.
fn outcomes_of(history: Str) -> List<Outcome> {
  history.bytes.map(letter => match letter {
    '.' => Outcome.clean
    'x' => Outcome.canceled(offense_worth(3))
    else => Outcome.marked(offense_worth(Points(letter - '0')))
  })
}

fn offense_worth(points: Points) -> Offense {
  Offense { fault: "fault {points}", points, may_be_repeat: true }
}

// The points of the marks that are left, and the progress on the oldest.
fn left(history: Str) -> (List<Int>, Int) {
  outcomes = outcomes_of(history)
  standing = after(outcomes)
  (standing.marks.map(mark => Int(mark.points)), standing.progress)
}

test "the fifth clean visit erases the oldest mark, whatever its points" {
  expect left("") == ([], 0)
  expect left("19....") == ([1, 9], 4)
  expect left("19.....") == ([9], 0)
  expect left("91.....") == ([1], 0)
  expect left("91..........") == ([], 0)
}

test "a new fault doesn't undo progress, and takes five visits of its own" {
  expect left("2...3..") == ([3], 0)
  expect left("2...3......") == ([3], 4)
}

test "clean visits aren't saved up" {
  expect left("..........3") == ([3], 0)
  expect left("2.........3....") == ([3], 4)
}

test "a canceled mark counts as a clean visit, and frees those that went to it" {
  expect left("2....x") == ([], 0)
  expect left("x3.....") == ([], 0)
  expect left("x...3..") == ([3], 2)
}

test "the points and the visits still needed add up" {
  outcomes = outcomes_of("243..")
  standing = after(outcomes)
  expect standing.points() == 9
  expect [0, 1, 3].map(count => standing.visits_to_erase(count)) == [0, 3, 13]
}

test "a repeat costs one more, however many marks it repeats, and whatever came between" {
  expect left("3333") == ([3, 4, 4, 4], 0)
  expect left("32.3") == ([3, 2, 4], 1)
}

test "only a mark that's left can be repeated, and a repeat keeps its point until it goes" {
  expect left("3.....3") == ([3], 0)
  expect left("x3") == ([3], 0)
  expect left("3....3.") == ([4], 0)
  expect left("3....3.3") == ([4, 4], 0)
  expect left("3....3......") == ([], 0)
}
