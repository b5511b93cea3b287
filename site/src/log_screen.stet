// The manager's log of arrivals, and of ratings without one.
import locale
import extra/data_table { Query }
import ../../src/site_log { Ending, Entry, Scope, Start }
import ./arrival_views
import ./handling
import ./refreshing { keep_refreshing }
import ./shell { Shell }
import ./standing_views { Plate }
import ./wording { points_text }

view LogScreen(
  edit show: Scope = :everything,
  edit page: Int = 1,
  edit page_size: Int = 25,
) at "/log" in Shell {
  live query = Query { page: @page, page_size: @page_size }
  live found = await Server.site_log.page(@show, Query { page: @page, page_size: @page_size })
  live columns = [
    data_table.column("driver", "Driver", sortable: false, cell_class: "wrap"),
    data_table.column("at", "When", sortable: false),
    data_table.column("start", "Arrival", sortable: false, cell_class: "wrap"),
    data_table.column("ending", "How it ended", sortable: false, cell_class: "wrap"),
  ]
  live table = data_table.table(
    @found.rows,
    entry => entry.id,
    @columns,
    @query,
    server_total: @found.total,
    is_loading: @found.query != @query,
    on.query: (@page, @page_size) = (value.page, value.page_size),
  )

  task keep_time { await keep_refreshing() }

  <title>"Log"</title>
  <header>
    <h1>"Log"</h1>
    <div class="segmented" role="group" aria-label="Show">
      for scope in Scope.all key scope {
        <button aria-pressed={scope == @show} on.click={(@show, @page) = (scope, 1)}>
          if scope is :everything { "Everything" } else { "Exceptions" }
        </button>
      }
    </div>
  </header>
  <div class="stack log">
    <data_table.Table
      table={@table}
      label="Log"
      empty={if @show is :everything { "Nothing has been logged yet." } else { "No exceptions." }}
    >
      view cell(entry, field) { <Cell entry={entry} field={field}/> }
    </data_table.Table>
    <data_table.Footer table={@table}/>
  </div>
}

view Cell(entry: Entry, field: Str) {
  match field {
    "driver" => <a class="row-link" href="/drivers/{entry.driver_id}">{entry.driver}</a>
    "at" => "{locale.date_time(entry.at)}"
    "start" => <div class="start"><HowItStarted start={entry.start}/></div>
    else => <div class="ending"><HowItEnded ending={entry.ending}/></div>
  }
}

view HowItStarted(start: Start) {
  match start {
    :booked(arrival) => {
      <span><Plate plate={arrival.plate}/>" {points_text(arrival.points)}"</span>
      <small>{arrival_views.how_booked(arrival)}</small>
    }
    :unbooked(due) => <span class={if due is :normal { "muted" } else { "exception danger" }}>
      {handling.not_booked_in(due)}
    </span>
  }
}

view HowItEnded(ending: Ending) {
  match ending {
    :on_site => <span>"Still on site"</span>
    :overdue => <span class="exception danger">"Overdue, and still on site"</span>
    :rated(rated) => {
      match rated.fault {
        none => <span>"Clean"</span>
        some(fault) if rated.is_canceled => <span><s>{fault}</s>" canceled"</span>
        some(fault) => <span>{fault}</span>
      }
      <small>"{locale.date_time(rated.at)} · {rated.clerk}"</small>
    }
    :closed(closed) => {
      <span class="exception danger">"Closed unrated"</span>
      <span class="written">{closed.reason}</span>
      <small>"{locale.date_time(closed.at)} · {closed.clerk}"</small>
    }
  }
}
