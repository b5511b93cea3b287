// A driver's visits, a page at a time.
import calls
import locale
import extra/data_table { Query }
import ../../src/history { Line }
import ./arrival_views { ArrivalLine }
import ./handling

pub view HistoryTable(driver_id: Text) {
  var query = Query { page_size: 10 }
  live latest = Server.history.page(driver_id, @query)
  live found = calls.keep_previous(@latest)
  live columns = [
    data_table.column("visit", "Visit", sortable: false),
    data_table.column("at", "When", sortable: false),
    data_table.column("fault", "Rating", sortable: false, cell_class: "wrap"),
    data_table.column("points_after", "Points", sortable: false),
  ]
  live table = data_table.table(
    @found.value?.rows,
    line => "{line.visit}",
    @columns,
    @query,
    server_total: @found.value?.total else 0,
    is_loading: @found.is_stale,
    on.query: @query = value,
  )

  <section class="stack history">
    <h2>"Every visit"</h2>
    if @latest.failure is some(error) {
      <p class="alert danger">{error.message}</p>
    } else {
      <data_table.Table table={@table} label="Visits" empty="No visits yet." cards={false}>
        view cell(line, field) { <Cell line={line} field={field}/> }
      </data_table.Table>
      <data_table.Footer table={@table}/>
    }
  </section>
}

view Cell(line: Line, field: Str) {
  match field {
    "visit" => "{line.visit}"
    "at" => {
      <span>{locale.moment_date(line.at)}</span>
      <small>
        {locale.moment_time(line.at)}
        if line.clerk is some(clerk) { " · {clerk}" }
      </small>
    }
    "fault" => {
      match line.fault {
        none => <span>"Clean"</span>
        some(fault) if line.is_canceled => <span><s>{fault}</s>" canceled"</span>
        some(fault) => <span class="danger">{fault}</span>
      }
      <small>{line.effect}</small>
      if line.arrival is some(arrival) { <ArrivalLine arrival={arrival} ended_at={line.at}/> }
      if line.due is some(due) and due is not :normal {
        <p class="missed">{handling.not_booked_in(due)}</p>
      }
    }
    else => "{line.points_after}"
  }
}
