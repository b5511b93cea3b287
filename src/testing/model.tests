// A slow, plain model of a site, which generated_runs.tests and records.tests compare the server
// with. It's written from the brief and NOTES.md, and uses the server's types but none of its
// functions.
import ../arrivals { ShownArrival, ShownClosing }
import ../policy { Fault, Handling, Policy }
import ../records { Fate, Progress, Summary }
import ../rows { Verdict }
import ../standing { Cost }

// ## A driver's standing

// Each clean visit is handed to the earliest mark before it that hasn't had five. `visits` has the
// fault of each, or none for a clean one, and this returns the numbers of the marks that are short.
pub fn modeled_marks(visits: [Fault?]) -> List<Int> {
  var paid = List.filled(visits.size, 0)
  for i, fault in visits {
    if fault is not none { continue }
    for earlier in 0..i {
      if visits[earlier] is not none and paid[earlier] < 5 {
        paid[earlier] += 1
        break
      }
    }
  }

  List
    .filled_by(visits.size, i => i + 1)
    .filter(number => visits[number - 1] is not none and paid[number - 1] < 5)
}

// What the mark on the visit that has this number costs.
pub fn modeled_cost(visits: [Fault?], number: Int) -> Cost {
  fault = visits[number - 1] else panic("that visit was clean")
  is_repeat = modeled_marks(visits[..number - 1])
    .any(left => visits[left - 1] is some(earlier) and name_words(earlier) == name_words(fault))
  Cost { points: if is_repeat { fault.points + 1 } else { fault.points }, is_repeat }
}

// The runs of letters and digits in an ASCII name, and each of its other signs.
fn name_words(fault: Fault) -> List<Text> {
  var spaced = ""
  for c in fault.name.lower_ascii().chars {
    spaced.add(if c is 'a'..='z' | '0'..='9' { "{c}" } else { " {c} " })
  }

  spaced.words().list().map(word => Text(word))
}

pub fn modeled_points(visits: [Fault?]) -> Int {
  modeled_marks(visits).sum(number => modeled_cost(visits, number).points)
}

pub fn then_clean(visits: [Fault?], count: Int) -> List<Fault?> {
  var longer = List<Fault?>()
  longer.extend(visits)
  longer.grow_by(count, none)
  longer
}

fn handling_for(policy: Policy, visits: [Fault?]) -> Handling {
  points = modeled_points(visits)
  if points < policy.warning_at { return :normal }
  if points < policy.supervised_at { :warning } else { :supervised }
}

// Adds one clean visit at a time, and returns how many it took.
fn clean_visits_until(visits: [Fault?], is_done: fn([Fault?]) -> Bool) -> Int {
  var count = 0
  while not is_done(then_clean(visits, count)) { count += 1 }
  count
}

pub fn modeled_summary(policy: Policy, visits: [Fault?]) -> Summary {
  handling = handling_for(policy, visits)
  Summary {
    points: modeled_points(visits),
    handling,
    visits_to_ease: clean_visits_until(
      visits,
      later => handling is :normal or handling_for(policy, later) != handling,
    ),
    visits_to_clear: clean_visits_until(visits, later => modeled_marks(later).is_empty()),
  }
}

// What the last of these visits did, in the history's words.
pub fn modeled_effect(visits: [Fault?]) -> Text {
  if visits[visits.size - 1] is not none {
    cost = modeled_cost(visits, visits.size)
    return "Added {cost.points.with_noun("point", "points")}{if cost.is_repeat { " as a repeat" } else { "" }}"
  }

  oldest = modeled_marks(visits[..visits.size - 1]).first() else return "Nothing to work off"
  needed = clean_visits_until(visits, later => not modeled_marks(later).has(oldest))
  if needed == 0 { "Erased the mark from visit {oldest}" } else { "Counted {5 - needed} of 5" }
}

// ## Visits and arrivals, with what has happened to them since

pub type Dispute = uncontested | waiting | decided(Verdict) | canceled_outright

// `is_from_this_link` says that its contest came through the record's present sign-in.
pub data ModelVisit {
  at: Moment,
  clerk: Text,
  fault: Fault?,
  due: Handling?,
  dispute: Dispute = :uncontested,
  is_from_this_link: Bool = false,
  set_aside: Int = 0,
  is_booked_in_since: Bool = false,
}

// `rated` has the visit's number.
pub type ModelEnding = on_site | rated(Int) | closed(ShownClosing)
pub data ModelArrival { booked: ShownArrival, ending: ModelEnding = :on_site }

// What a driver is told of their own arrival.
pub fn without_names(arrival: ShownArrival) -> ShownArrival {
  ShownArrival { ..arrival, clerk: none, supervisor: none }
}

pub fn ModelVisit.is_canceled(self) -> Bool { @dispute is :decided(:canceled) | :canceled_outright }

// The fault of each visit, or none for one that counts as clean.
pub fn faults_of(visits: [ModelVisit]) -> List<Fault?> {
  visits.map(visit => if visit.is_canceled() { none } else { visit.fault })
}

// What has become of the mark on the visit that has this number.
pub fn modeled_fate(visits: [ModelVisit], number: Int) -> Fate {
  if visits[number - 1].is_canceled() { return :canceled }

  faults = faults_of(visits)
  for count in number..=visits.size {
    if not modeled_marks(faults[..count]).has(number) { return :worked_off(visits[count - 1].at) }
  }

  needed = clean_visits_until(faults, later => not modeled_marks(later).has(number))
  :remaining(Progress { done: max(0, 5 - needed), needed })
}
