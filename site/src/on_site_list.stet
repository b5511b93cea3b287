// The drivers who have been booked in, and haven't been rated yet.
import ../../src/on_site { OnSite }
import ./handling { HandlingBadge }
import ./refreshing { keep_refreshing }
import ./standing_views { Plate }

pub view OnSiteList(lines: [OnSite]) {
  task keep_time {
    run while not lines.is_empty()

    await keep_refreshing()
  }

  <section class="stack on-site">
    <h2>"On site"</h2>
    if lines.is_empty() { <p class="empty">"Nobody is booked in."</p> }
    <ul class="list">
      for line in lines { <OnSiteRow line={line}/> }
    </ul>
  </section>
}

view OnSiteRow(line: OnSite) {
  <li class.overdue={line.is_overdue}>
    <p class="row">
      <Plate plate={line.arrival.plate}/>
      <a href="/scale/{line.driver_id}">{line.driver}</a>
      if line.is_overdue { <span class="badge danger flag">"Overdue"</span> }
      <span class="time end">{time_text(line.minutes)}</span>
    </p>
    <p class="row handled">
      if line.handling_now != line.arrival.handling { <small>"Booked in with"</small> }
      <HandlingBadge handling={line.arrival.handling}/>
      if line.arrival.supervisor is some(name) { <small>"by {name}"</small> }
    </p>
    if line.handling_now != line.arrival.handling {
      <p class="row handled"><small>"Now"</small><HandlingBadge handling={line.handling_now}/></p>
    }
  </li>
}

fn time_text(minutes: Int) -> Text {
  if minutes < 60 { "{minutes} min" } else { "{minutes / 60} h {minutes % 60} min" }
}
