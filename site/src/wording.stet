// How the page words points, costs and counts of visits.
import ../../src/standing { Cost }

pub fn points_text(points: Int) -> Text { points.with_noun("point", "points") }

pub fn cost_text(cost: Cost) -> Text {
  if cost.is_repeat { "Repeat · {points_text(cost.points)}" } else { points_text(cost.points) }
}

pub fn more_visits(count: Int) -> Text { count.with_noun("more clean visit", "more clean visits") }
