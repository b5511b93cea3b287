// What's been rated at the scale lately, by any clerk.
import calls
import widgets/dialog
import widgets/relative_time { RelativeTime }
import widgets/toasts
import ../../src/ratings { ListedRating }

pub view LatestRatings(latest: [ListedRating]) {
  <section class="stack latest">
    <h2>"Latest ratings"</h2>
    if latest.is_empty() {
      <p class="empty">"Visits will be listed here as they're rated."</p>
    }
    <ul class="list" tabindex="-1">
      for listed in latest key (listed.rating.driver_id, listed.rating.visit) {
        <RatingRow listed={listed} label="Take back {listed.driver}'s rating"/>
      }
    </ul>
  </section>
}

// The newest rating that this clerk can take back. It goes above the lists, however long they are.
pub view JustRated(latest: [ListedRating]) {
  listed = latest.first_where(it => it.time_to_take_back is not none) else return

  <ul class="list just-rated" aria-label="Just rated">
    <RatingRow
      key={(listed.rating.driver_id, listed.rating.visit)}
      listed={listed}
      label="Take back your rating of {listed.driver}"
    />
  </ul>
}

// `label` names the button that takes it back.
view RatingRow(listed: ListedRating, label: Str) {
  live rating = listed.rating
  live time_left = listed.time_to_take_back
  live decision = calls.deciding_on(@rating)
  var is_too_late = false

  task count_down {
    restart on @time_left

    @is_too_late = false
    await sleep(@time_left else 0s)
    @is_too_late = true
  }

  <li>
    <div>
      <a href="/drivers/{@rating.driver_id}">{listed.driver}</a>
      <small><RelativeTime at={@rating.at} is_past={true}/>" · {listed.clerk}"</small>
    </div>
    <span class="status {if @rating.fault is none { "success" } else { "danger" }}">
      {@rating.fault else "Clean"}
    </span>
    if @time_left is not none and not @is_too_late {
      <button
        class="small"
        aria-label={label}
        on.click={
          if await dialog.confirm(
            "Take back {listed.driver}'s rating?",
            detail: "The visit comes off their record, and can be rated again.",
            accept: "Take it back",
          ) {
            await Server.ratings.take_back(@decision.seen)
            toasts.show("The rating has been taken back.")
          }
        }
      >
        "Take back"
      </button>
    }
  </li>
}
