// What's been rated at the scale lately, by any clerk.
import widgets/relative_time { RelativeTime }
import ../../src/scale { Rating }

pub view LatestRatings(ratings: [Rating]) {
  <section class="stack latest">
    <h2>"Latest ratings"</h2>
    if ratings.is_empty() {
      <p class="empty">"Visits will be listed here as they're rated."</p>
    }
    <ul class="list" tabindex="-1">
      for rating in ratings key (rating.driver_id, rating.visit) { <RatingRow rating={rating}/> }
    </ul>
  </section>
}

view RatingRow(rating: Rating) {
  <li>
    <div>
      <a href="/drivers/{rating.driver_id}">{rating.driver}</a>
      <small><RelativeTime at={rating.at} is_past={true}/>" · {rating.clerk}"</small>
    </div>
    <span class="status {if rating.fault is none { "success" } else { "danger" }}">
      {rating.fault else "Clean"}
    </span>
  </li>
}
