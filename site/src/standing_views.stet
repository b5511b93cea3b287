// The parts that show how a driver stands, at the scale and on their record.
import icons { Icon }
import ../../src/policy { Handling }
import ../../src/records { Record, Summary }
import ./handling { HandlingBadge, HandlingIcon }
import ./wording { more_visits, points_text }

// `is_own` words it for the driver, and not for the clerk.
pub view StandingBanner(summary: Summary, is_own: Bool = false) {
  <section class="banner banner-{summary.handling.name}" aria-label="Standing">
    <HandlingIcon handling={summary.handling}/>
    <div>
      <h2>{headline(summary.handling, is_own)}</h2>
      <p>{way_back(summary)}</p>
    </div>
    <p class="points">
      <strong>"{summary.points}"</strong>
      if summary.points == 1 { " point" } else { " points" }
    </p>
  </section>
}

table headline(handling: Handling, is_own: Bool) -> Str {
  :normal     | false => "Load as usual"
  :warning    | false => "Give a warning"
  :supervised | false => "Supervise the loading"
  :normal     | true  => "You're in good standing"
  :warning    | true  => "You'll get a warning"
  :supervised | true  => "Your loading will be supervised"
}

fn way_back(summary: Summary) -> Text {
  if summary.points == 0 { return "No marks to work off." }

  if summary.handling is :normal or summary.visits_to_ease == summary.visits_to_clear {
    return "{more_visits(summary.visits_to_clear)} will clear the record."
  }

  ending = if summary.handling is :warning { "the warnings" } else { "supervision" }
  to_ease = "{more_visits(summary.visits_to_ease)} will end {ending}"
  "{to_ease}, and {summary.visits_to_clear} in all will clear the record."
}

// A tile for each of the latest visits, with the newest last.
pub view VisitStrip(record: Record) {
  if not record.latest.is_empty() {
    <figure class="strip">
      <ol>
        for i, visit in record.latest key i {
          match visit {
            none => <li aria-label="Clean"><Icon name={icons.check}/></li>
            some(cost) if cost.is_repeat => {
              <li class="marked repeat" aria-label="Repeat mark of {points_text(cost.points)}">
                "{cost.points} "<small>"repeat"</small>
              </li>
            }
            some(cost) => {
              <li class="marked" aria-label="Mark of {points_text(cost.points)}">
                "{cost.points}"
              </li>
            }
          }
        }
      </ol>
      <figcaption>{strip_caption(record.latest.size, record.visit_count)}</figcaption>
    </figure>
  }
}

fn strip_caption(shown: Int, total: Int) -> Text {
  if total == 1 { return "The only visit so far" }
  if shown == total { return "All {total} visits, oldest first" }
  "The last {shown} of {total.with_commas()} visits, oldest first"
}

pub view Plate(plate: Str) { <span class="plate">{plate}</span> }

// A standing in small, for a manager who is about to decide.
pub view SmallStanding(label: Str, summary: Summary) {
  <div class="outcome">
    <small>{label}</small>
    <p class="row">
      <b>{points_text(summary.points)}</b><HandlingBadge handling={summary.handling}/>
    </p>
    if summary.points > 0 {
      <small>
        "Clear after {summary.visits_to_clear.with_noun("clean visit", "clean visits")}"
      </small>
    }
  </div>
}
