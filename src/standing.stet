// How a driver stands after their visits. A standing is never saved. It's worked out again from the
// visits whenever it's needed, so canceling an old mark leaves nothing to put right. That goes for
// which marks are repeats too.
part standing_proofs

import ../share/working_off { visits_per_mark }

pub type Points = Int where 1 <= it <= 20, "Choose from 1 to 20 points."

// What a mark was given for. `fault` is its name's `spelling.key`, and `points` are that fault's.
pub data Offense { fault: Text, points: Points, may_be_repeat: Bool }

// What came of one visit. `canceled` is a visit whose mark the manager has canceled.
pub type Outcome = clean | marked(Offense) | canceled(Offense)

pub type MarkPoints = Int where 1 <= it <= 21

// What a mark costs. `points` includes a repeat's extra one.
pub data Cost { points: MarkPoints, is_repeat: Bool }

// A mark that hasn't been erased. `position` is its visit's place among the driver's, from 0.
pub data OpenMark { position: Size, fault: Str, points: MarkPoints }

// `marks` has the oldest first, and `progress` is the clean visits that have gone toward that one.
pub type Standing { pub readonly marks: List<OpenMark> = [], pub readonly progress: Size = 0 }
  claim @progress < 5
  claim if @marks.is_empty() { @progress == 0 }

// What one visit did to a standing. `counted` has the progress that it brought the oldest mark to.
pub type Effect = added_mark(Cost) | nothing_to_work_off | counted(Size) | erased(OpenMark)

// `outcomes` has all of a driver's visits, oldest first.
pub fn after(outcomes: [Outcome]) -> Standing {
  claim result.marks == marks_left(outcomes) and result.progress == progress_made(outcomes)

  var standing = Standing {}
  for position, outcome in outcomes {
    invariant standing.marks == marks_left(outcomes[..position])
    invariant standing.progress == progress_made(outcomes[..position])

    _ = standing.add(position, outcome)
  }

  standing
}

pub data Step { effect: Effect, points_after: Int }

// Explains `after`, a visit at a time.
pub fn steps(outcomes: [Outcome]) -> List<Step> {
  claim result.size == outcomes.size
  claim every i, step in result {
    had_effect(outcomes, i, step.effect) and step.points_after == points_left(outcomes[..i + 1])
  }

  var standing = Standing {}, taken = List<Step>()
  for position, outcome in outcomes {
    invariant standing.marks == marks_left(outcomes[..position])
    invariant standing.progress == progress_made(outcomes[..position])
    invariant taken.size == position

    // The prover can find this one, but it's the point of the loop.
    invariant every i, step in taken {
      had_effect(outcomes, i, step.effect) and step.points_after == points_left(outcomes[..i + 1])
    }

    effect = standing.add(position, outcome)
    taken.push(Step { effect, points_after: standing.points() })
  }

  taken
}

// What each visit's mark costs, or would if it hadn't been canceled. A clean visit has none.
pub fn costs(outcomes: [Outcome]) -> List<Cost?> {
  claim result.size == outcomes.size
  claim every i, cost in result { cost == cost_at(outcomes, i) }

  var standing = Standing {}, found = List<Cost?>()
  for position, outcome in outcomes {
    invariant standing.marks == marks_left(outcomes[..position])
    invariant standing.progress == progress_made(outcomes[..position])

    found.push(match outcome {
      :clean => none
      :marked(offense) | :canceled(offense) => standing.cost_of(offense)
    })

    _ = standing.add(position, outcome)
  }

  found
}

// What a mark would cost at the next visit.
pub fn Standing.cost_of(self, offense: Offense) -> Cost {
  // Starting from the newest keeps the search short, however many marks are left.
  is_repeat = offense.may_be_repeat
    and @marks.find_last_where(mark => mark.fault == offense.fault) is not none
  Cost { points: offense.points + if is_repeat { 1 } else { 0 }, is_repeat }
}

fn Standing.add(edit self, position: Size, take outcome: read Outcome) -> Effect {
  :marked(offense) = outcome else return @add_clean_visit()
  cost = @cost_of(offense)
  @marks.push(OpenMark { position, fault: offense.fault, points: cost.points })
  :added_mark(cost)
}

fn Standing.add_clean_visit(edit self) -> Effect {
  if @marks.is_empty() { return :nothing_to_work_off }

  if @progress + 1 < visits_per_mark {
    @progress += 1
    return :counted(@progress)
  }

  @progress = 0
  :erased(@marks.remove(0))
}

pub fn Standing.points(self) -> Int { @marks.sum(mark => mark.points) }

// How many more clean visits will erase the oldest `count` marks.
pub fn Standing.visits_to_erase(self, count: Size) -> Int {
  max(0, count * visits_per_mark - @progress)
}
