// The staff's table of every driver.
import router
import extra/data_table { DataTable, FilterOption }
import widgets/relative_time { RelativeTime }
import ../../src/drivers
import ../../src/policy { Handling }
import ./driver_forms { NewDriverButton }
import ./handling
import ./handling { HandlingBadge }
import ./shell { Shell }
import ./standing_views { Plate }

view DriversScreen() at "/drivers" in Shell {
  live everyone = await Server.drivers.list()
  live handlings =
    Handling.all.map(it => FilterOption { value: it.name, label: handling.label(it) })
  live columns = [
    data_table.column("name", "Driver"),
    data_table.column("haulier", "Haulier", filter: true),
    data_table.column("plate", "Plate"),
    data_table.column("handling", "On arrival", options: @handlings),
    data_table.column("points", "Points"),
    data_table.column("visit_count", "Visits", cell_class: "wide-only"),
    data_table.column("last_visit", "Last visit"),
  ]
  live table = data_table.table(@everyone, driver => driver.id, @columns, default_sort: "-points")

  <title>"Drivers"</title>
  <header>
    <h1>"Drivers"</h1>
    <NewDriverButton on.add={router.push("/drivers/{value}")}/>
  </header>
  <dl class="stats">
    for kind in Handling.all.reversed() key kind {
      <div>
        <dt><span class="status {handling.tone(kind)}">{handling.label(kind)}</span></dt>
        <dd>"{@everyone.count(driver => driver.handling == kind)}"</dd>
      </div>
    }
  </dl>
  <DataTable table={@table} label="Drivers" empty="No drivers yet.">
    view cell(driver, field) {
      match field {
        "name" => <a class="row-link" href="/drivers/{driver.id}">{driver.name}</a>
        "plate" => <Plate plate={driver.plate}/>
        "handling" => <HandlingBadge handling={driver.handling}/>
        "last_visit" => {
          if driver.last_visit is some(at) {
            <RelativeTime at={at} is_past={true}/>
          } else {
            "Never"
          }
        }
        else => "{@table.cell_text(driver, field)}"
      }
    }
  </DataTable>
}
