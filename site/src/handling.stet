// How the page words and colors what the clerk does with a driver.
import icons { Icon }
import ../../src/policy { Handling }

pub table label(handling: Handling) -> Str {
  :normal     => "Load as usual"
  :warning    => "Warning"
  :supervised => "Supervised loading"
}

// Of a visit that was rated without an arrival.
pub table not_booked_in(due: Handling) -> Str {
  :normal     => "Not booked in"
  :warning    => "Not booked in, and a warning was due"
  :supervised => "Not booked in, and supervision was due"
}

// One of the look's classes.
pub table tone(handling: Handling) -> Literal {
  :normal     => "success"
  :warning    => "warning"
  :supervised => "danger"
}

// Each has its own shape, for those who can't tell the colors apart.
pub view HandlingIcon(handling: Handling) {
  match handling {
    :normal => <Icon name={icons.circle_check}/>
    :warning => <Icon name={icons.triangle_alert}/>
    :supervised => <Icon name={icons.octagon_alert}/>
  }
}

pub view HandlingBadge(handling: Handling) {
  <span class="badge {tone(handling)}"><HandlingIcon handling={handling}/>{label(handling)}</span>
}
