// What's promised about a standing, and why it's true of every history. None of this runs.
part of standing

// ## The rule, as the brief words it

pub spec fn marks_left(outcomes: [Outcome]) -> [OpenMark] {
  latest = outcomes.last() else return []
  earlier = outcomes[..outcomes.size - 1]
  marks = marks_left(earlier)
  if latest is :marked(offense) {
    points = cost_with(marks, offense).points
    return marks + [OpenMark { position: earlier.size, fault: offense.fault, points }]
  }

  if marks.size > 0 and progress_made(earlier) == 4 { marks[1..] } else { marks }
}

// A mark costs its fault's points, and one more if a mark for the same fault is `left` to work off.
pub spec fn cost_with(left: [OpenMark], offense: Offense) -> Cost {
  if offense.may_be_repeat and left.any(mark => mark.fault == offense.fault) {
    Cost { points: offense.points + 1, is_repeat: true }
  } else {
    Cost { points: offense.points, is_repeat: false }
  }
}

// The cost of the mark at `position`, going by the marks that were left just before it.
pub spec fn cost_at(outcomes: [Outcome], position: Int) -> Cost? {
  match try outcomes.get(position) {
    :clean => none
    :marked(offense) | :canceled(offense) => cost_with(marks_left(outcomes[..position]), offense)
  }
}

pub spec fn progress_made(outcomes: [Outcome]) -> Int {
  claim 0 <= result < 5

  latest = outcomes.last() else return 0
  earlier = outcomes[..outcomes.size - 1]
  if latest is :marked(_) { return progress_made(earlier) }
  if marks_left(earlier).size == 0 { 0 } else { (progress_made(earlier) + 1) % 5 }
}

pub spec fn points_left(outcomes: [Outcome]) -> Int {
  marks_left(outcomes).sum(mark => mark.points)
}

// Whether this is what the visit at `position` did, going by the marks before and after it.
pub spec fn had_effect(outcomes: [Outcome], position: Int, effect: Effect) -> Bool {
  outcome = outcomes.get(position) else return false
  before = marks_left(outcomes[..position])
  so_far = outcomes[..position + 1]
  match effect {
    :added_mark(cost) => outcome is :marked(offense) and cost == cost_with(before, offense)
    :nothing_to_work_off => is_clean(outcome) and before.is_empty()
    :counted(done) => is_clean(outcome)
      and not before.is_empty()
      and marks_left(so_far) == before
      and done == progress_made(so_far)
    :erased(mark) => is_clean(outcome) and before == [mark] + marks_left(so_far)
  }
}

// Whether the visit at `position` is the one that erased the mark at `marked`.
pub spec fn erases(outcomes: [Outcome], position: Int, marked: Int) -> Bool {
  if not (0 <= position < outcomes.size) { return false }
  oldest = marks_left(outcomes[..position]).first() else return false
  oldest.position == marked and had_effect(outcomes, position, :erased(oldest))
}

// ## Looking ahead

// The marks that will be left if the next `visits` are clean. `the_forecast_comes_true` proves so.
pub spec fn forecast(outcomes: [Outcome], visits: Int) -> [OpenMark] {
  marks = marks_left(outcomes)
  marks[min((progress_made(outcomes) + max(0, visits)) / 5, marks.size)..]
}

// Whether it takes exactly this many more clean visits to get the points below `limit`.
pub spec fn takes_to_get_below(outcomes: [Outcome], limit: Int, needed: Int) -> Bool {
  needed >= 0 and every visits: Int {
    if visits >= 0 {
      (forecast(outcomes, visits).sum(mark => mark.points) < limit) == (visits >= needed)
    }
  }
}

// ## The promises

// If every visit from `start` on is clean, the marks that are left are those forecast at the time.
pub proof fn the_forecast_comes_true(outcomes: [Outcome], start: Size) {
  require start <= outcomes.size and outcomes[start..].all(is_clean)

  spec visits = outcomes.size - start
  claim marks_left(outcomes) == forecast(outcomes[..start], visits)
  claim marks_left(outcomes).is_empty()
    or progress_made(outcomes) == (progress_made(outcomes[..start]) + visits) % 5

  if visits > 0 {
    the_forecast_comes_true(outcomes[..outcomes.size - 1], start)
  }
}

// Canceling marks gives exactly the standing that would have followed if those visits had been
// clean. The two histories may differ in any number of them.
pub proof fn canceled_is_as_clean(real: [Outcome], imagined: [Outcome]) {
  require imagined.size == real.size
  require every i, outcome in real {
    imagined[i] == outcome
      or (outcome is :canceled(_) | :clean and imagined[i] is :canceled(_) | :clean)
  }

  claim marks_left(real) == marks_left(imagined)
  claim progress_made(real) == progress_made(imagined)

  if real.size > 0 {
    canceled_is_as_clean(real[..real.size - 1], imagined[..real.size - 1])
  }
}

// However many clean visits came before a mark, it stays until five have followed it.
pub proof fn nothing_is_saved_up(outcomes: [Outcome], position: Size, offense: Offense) {
  require outcomes.get(position) == some(:marked(offense))
  require outcomes[position + 1..].count(is_clean) < 5

  spec points = cost_with(marks_left(outcomes[..position]), offense).points
  claim marks_left(outcomes).has(OpenMark { position, fault: offense.fault, points })

  if position < outcomes.size - 1 {
    earlier = outcomes[..outcomes.size - 1]
    nothing_is_saved_up(earlier, position, offense)
    progress_is_earned(earlier)
  }
}

// Canceling marks never leaves a driver with more points.
pub proof fn canceling_never_hurts(before: [Outcome], now: [Outcome]) {
  require only_cancels(before, now)
  claim points_left(now) <= points_left(before)

  // Each total is the sum from its oldest remaining mark on, and canceling only moves that later.
  points_are_the_latest(before)
  points_are_the_latest(now)  // The prover can find this step, but a reader needs both halves.
  canceling_keeps_ahead(before, now)
  marks_are_the_latest(now)
  canceling_adds_no_points(before, now, oldest_left(now))
}

// A mark that's left counts for its fault's points, and exactly one more if it's a repeat. That's
// settled by the visits before it, so working off the earlier mark doesn't change it.
pub proof fn a_repeat_costs_one_more(outcomes: [Outcome]) {
  claim every mark in marks_left(outcomes) {
    outcomes.get(mark.position) is some(:marked(offense))
      and cost_at(outcomes, mark.position) is some(cost)
      and mark.points == cost.points
      and mark.points == offense.points + if cost.is_repeat { 1 } else { 0 }
  }

  marks_are_the_latest(outcomes)
}

// Nobody pays for a repeat on account of a canceled mark, another fault or a later visit.
pub proof fn a_first_slip_is_no_repeat(outcomes: [Outcome], position: Size, offense: Offense) {
  require outcomes.get(position) == some(:marked(offense))
  require every earlier in outcomes[..position] {
    if earlier is :marked(other) { other.fault != offense.fault }
  }

  claim cost_at(outcomes, position) == Cost { points: offense.points, is_repeat: false }

  marks_are_the_latest(outcomes[..position])
}

// When each mark is worked off depends only on which visits were clean, and so not on repeats.
pub proof fn repeats_take_no_longer(one: [Outcome], other: [Outcome]) {
  require one.size == other.size
  require every i, outcome in one { is_clean(outcome) == is_clean(other[i]) }

  claim marks_left(one).size == marks_left(other).size
  claim every k, mark in marks_left(one) { marks_left(other).get(k)?.position == mark.position }
  claim progress_made(one) == progress_made(other)

  if one.size > 0 {
    repeats_take_no_longer(one[..one.size - 1], other[..one.size - 1])
  }
}

// A history from before there were repeats still comes to the points of its remaining faults.
pub proof fn old_marks_cost_what_they_did(outcomes: [Outcome]) {
  require every outcome in outcomes {
    if outcome is :marked(offense) { not offense.may_be_repeat }
  }

  claim every mark in marks_left(outcomes) {
    outcomes.get(mark.position) is some(:marked(offense)) and mark.points == offense.points
  }

  marks_are_the_latest(outcomes)
}

// ## Steps toward those

pub proof fn takes_as_long(
  one: [Outcome],
  other: [Outcome],
  limit: Int,
  needed: Int,
  other_needed: Int,
) {
  require marks_left(one) == marks_left(other) and progress_made(one) == progress_made(other)
  require takes_to_get_below(one, limit, needed) and takes_to_get_below(other, limit, other_needed)
  claim needed == other_needed

  fewer = min(needed, other_needed)
  prove forecast(one, fewer).sum(mark => mark.points)
    == forecast(other, fewer).sum(mark => mark.points)
}

// This is for when the points first fall below `limit` as the oldest `count` marks go.
pub proof fn erasing_gets_below(outcomes: [Outcome], limit: Int, count: Int) {
  spec marks = marks_left(outcomes)

  require 0 <= count <= marks.size
  require marks[count..].sum(mark => mark.points) < limit
  require count == 0 or marks[count - 1..].sum(mark => mark.points) >= limit

  claim takes_to_get_below(outcomes, limit, max(0, count * 5 - progress_made(outcomes)))
}

spec fn is_clean(outcome: Outcome) -> Bool { outcome is not :marked(_) }

// The points that each visit added.
spec fn points_added(outcomes: [Outcome]) -> [Int] {
  claim result.size == outcomes.size and every points in result { points >= 0 }
  claim every i, outcome in outcomes {
    if is_clean(outcome) { result.get(i) == 0 }
  }

  claim every mark in marks_left(outcomes) { result.get(mark.position) == Int(mark.points) }

  latest = outcomes.last() else return []
  earlier = outcomes[..outcomes.size - 1]
  :marked(offense) = latest else return points_added(earlier) + [0]
  points_added(earlier) + [Int(cost_with(marks_left(earlier), offense).points)]
}

spec fn only_cancels(before: [Outcome], now: [Outcome]) -> Bool {
  now.size == before.size
    and every i, outcome in now { outcome == before[i] or outcome is :canceled(_) }
}

// The position of the oldest mark that's left, or the history's end if there's none.
spec fn oldest_left(outcomes: [Outcome]) -> Int {
  marks_left(outcomes).first()?.position else outcomes.size
}

// The marks that are left are in order, and are all of those from the oldest one on.
proof fn marks_are_the_latest(outcomes: [Outcome]) {
  spec marks = marks_left(outcomes)
  claim every mark in marks {
    outcomes.get(mark.position) is some(:marked(offense))
      and mark.fault == offense.fault
      and mark.points == cost_with(marks_left(outcomes[..mark.position]), offense).points
  }

  claim every k, mark in marks {
    next = marks.get(k + 1)?.position else outcomes.size
    mark.position < next and every i in mark.position + 1..next { is_clean(outcomes[i]) }
  }

  if outcomes.size > 0 { marks_are_the_latest(outcomes[..outcomes.size - 1]) }
}

proof fn progress_is_earned(outcomes: [Outcome]) {
  claim if marks_left(outcomes).size > 0 {
    progress_made(outcomes) <= outcomes[oldest_left(outcomes) + 1..].count(is_clean)
  } else {
    progress_made(outcomes) == 0
  }

  marks_are_the_latest(outcomes)
  if outcomes.size > 0 { progress_is_earned(outcomes[..outcomes.size - 1]) }
}

proof fn points_are_the_latest(outcomes: [Outcome]) {
  claim points_left(outcomes) == points_added(outcomes)[oldest_left(outcomes)..].sum()

  marks_are_the_latest(outcomes)
  if outcomes.size > 0 {
    earlier = outcomes[..outcomes.size - 1]
    marks_are_the_latest(earlier)
    points_are_the_latest(earlier)
    if marks_left(earlier).size > 0 { the_oldest_has_its_points(earlier) }
  }
}

// No visit between the oldest mark and the next adds anything.
proof fn the_oldest_has_its_points(outcomes: [Outcome]) {
  spec marks = marks_left(outcomes)

  require marks.size > 0

  spec added = points_added(outcomes)
  spec next = marks.get(1)?.position else outcomes.size
  claim added[marks[0].position..].sum() == marks[0].points + added[next..].sum()

  marks_are_the_latest(outcomes)
  prove added[marks[0].position + 1..next].sum() == 0
}

// A driver whose marks are canceled is working on a later mark, or is as far along with the same
// one.
proof fn canceling_keeps_ahead(before: [Outcome], now: [Outcome]) {
  require only_cancels(before, now)
  claim oldest_left(now) >= oldest_left(before)
  claim if oldest_left(now) == oldest_left(before) { progress_made(now) >= progress_made(before) }

  if now.size > 0 {
    last = now.size - 1
    canceling_keeps_ahead(before[..last], now[..last])
    marks_are_the_latest(before[..last])
    marks_are_the_latest(now[..last])
  }
}

proof fn canceling_adds_no_points(before: [Outcome], now: [Outcome], start: Int) {
  require only_cancels(before, now) and 0 <= start <= now.size
  claim points_added(now)[start..].sum() <= points_added(before)[start..].sum()

  canceling_makes_no_repeat(before, now)
}

// Any mark that's left after canceling was left without it, so no visit adds more than it did.
proof fn canceling_makes_no_repeat(before: [Outcome], now: [Outcome]) {
  require only_cancels(before, now)
  claim every i in 0..now.size { points_added(now)[i] <= points_added(before)[i] }

  if now.size > 0 {
    last = now.size - 1
    canceling_makes_no_repeat(before[..last], now[..last])
    canceling_leaves_no_new_fault(before[..last], now[..last])
  }
}

proof fn canceling_leaves_no_new_fault(before: [Outcome], now: [Outcome]) {
  require only_cancels(before, now)
  claim every mark in marks_left(now) {
    any other in marks_left(before) {
      other.position == mark.position and other.fault == mark.fault
    }
  }

  canceling_keeps_ahead(before, now)
  marks_are_the_latest(before)
  marks_are_the_latest(now)
  none_is_skipped(before)
  none_is_skipped(now)
}

proof fn none_is_skipped(outcomes: [Outcome]) {
  claim every mark in marks_left(outcomes) { mark.position >= oldest_left(outcomes) }
  claim every i in oldest_left(outcomes)..outcomes.size {
    is_clean(outcomes[i]) or any mark in marks_left(outcomes) { mark.position == i }
  }

  marks_are_the_latest(outcomes)
  if outcomes.size > 0 {
    marks_are_the_latest(outcomes[..outcomes.size - 1])
    none_is_skipped(outcomes[..outcomes.size - 1])
  }
}
