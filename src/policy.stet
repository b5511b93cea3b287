// The site's list of faults, and how many points call for a warning or a supervised loading.
import json { Json }
import ../share/spelling
import ./standing { Points }

pub type FaultName = Text
  where not it.is_blank() and it.char_count() <= 60, "Name the fault in up to 60 characters."

pub data Fault { key id: Int, name: FaultName, points: Points }

pub type Limit = Int where 1 <= it <= 200, "Choose from 1 to 200 points."

pub data Policy { faults: List<Fault>, warning_at: Limit, supervised_at: Limit }

// Everyone may read all of a policy.
pub Policy is Json
pub Fault is Json

// What the clerk does with a driver who arrives, from the mildest to the strictest.
pub type Handling = normal | warning | supervised

pub fn Policy.handling(self, points: Int) -> Handling {
  claim (result is :supervised) == (points >= @supervised_at)
  claim (result is :warning) == (@warning_at <= points < @supervised_at)

  // Whatever limits the manager chooses, a driver who has no marks is never held up.
  claim if points == 0 { result is :normal }

  if points >= @supervised_at { return :supervised }
  if points >= @warning_at { :warning } else { :normal }
}

pub proof fn fewer_points_are_never_stricter(policy: Policy, fewer: Int, more: Int) {
  require fewer <= more
  claim Int(policy.handling(fewer)) <= Int(policy.handling(more))
}

const max_faults = 30

// Returns why the site couldn't work by this policy, or none if it could.
pub fn Policy.problem(self) -> Text? {
  if @faults.is_empty() { return "List at least one fault." }
  if @faults.size > max_faults { return "List no more than {max_faults} faults." }
  if @warning_at >= @supervised_at {
    return "A warning has to come at fewer points than a supervised loading."
  }

  var names = Set<Text>(), ids = Set<Int>()
  for fault in @faults {
    is_new = names.add(spelling.key(fault.name)) and ids.add(fault.id)
    if not is_new { return "“{fault.name}” is listed twice." }
  }

  none
}

// A new site starts with this.
pub fn usual() -> Policy {
  Policy {
    faults: [
      Fault { id: 1, name: "Uncovered load", points: 3 },
      Fault { id: 2, name: "Ignoring directions", points: 4 },
      Fault { id: 3, name: "Speeding on site", points: 3 },
      Fault { id: 4, name: "No hard hat or hi-vis", points: 2 },
      Fault { id: 5, name: "Overloaded", points: 2 },
      Fault { id: 6, name: "Skipped the wheel wash", points: 1 },
    ],
    warning_at: 3,
    supervised_at: 6,
  }
}
