// How a driver stands after their visits. A standing is never saved. It's worked out again from the
// visits whenever it's needed, so canceling an old mark leaves nothing to put right.
part standing_proofs

import ../share/working_off { visits_per_mark }

pub type Points = Int where 1 <= it <= 20, "Choose from 1 to 20 points."

// What came of one visit. `canceled` is a visit whose mark the manager has canceled.
pub type Outcome = clean | marked(Points) | canceled

// A mark that hasn't been erased. `position` is its visit's place among the driver's, from 0.
pub data OpenMark { position: Size, points: Points }

// `marks` has the oldest first, and `progress` is the clean visits that have gone toward that one.
pub type Standing { pub readonly marks: List<OpenMark> = [], pub readonly progress: Size = 0 }
  claim @progress < 5
  claim if @marks.is_empty() { @progress == 0 }

pub fn spotless() -> Standing { Standing {} }

// `outcomes` has all of a driver's visits, oldest first.
pub fn after(outcomes: [Outcome]) -> Standing {
  claim result.marks == marks_left(outcomes) and result.progress == progress_made(outcomes)

  var standing = spotless()
  for position, outcome in outcomes {
    invariant standing.marks == marks_left(outcomes[..position])
    invariant standing.progress == progress_made(outcomes[..position])

    standing.add(position, outcome)
  }

  standing
}

pub fn Standing.add(edit self, position: Size, outcome: Outcome) {
  match outcome {
    :marked(points) => @marks.push(OpenMark { position, points })
    :clean | :canceled => @add_clean_visit()
  }
}

fn Standing.add_clean_visit(edit self) {
  if @marks.is_empty() { return }

  if @progress + 1 < visits_per_mark {
    @progress += 1
  } else {
    @progress = 0
    _ = @marks.remove(0)
  }
}

pub fn Standing.points(self) -> Int { @marks.sum(mark => mark.points) }

// How many more clean visits will erase the oldest `count` marks.
pub fn Standing.visits_to_erase(self, count: Size) -> Int {
  max(0, count * visits_per_mark - @progress)
}
