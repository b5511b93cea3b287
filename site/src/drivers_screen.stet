// The staff's table of every driver.
import extra/data_table { DataTable }
import ../../src/drivers
import ./driver_forms { NewDriverButton }
import ./shell { Shell }

view DriversScreen() at "/drivers" in Shell {
  live everyone = await Server.drivers.list()
  live columns = [
    data_table.column("name", "Driver"),
    data_table.column("haulier", "Haulier", filter: true),
    data_table.column("plate", "Plate"),
  ]
  live table = data_table.table(@everyone, driver => driver.id, @columns, default_sort: "name")

  <title>"Drivers"</title>
  <header>
    <h1>"Drivers"</h1>
    <NewDriverButton/>
  </header>
  <DataTable table={@table} label="Drivers" empty="No drivers yet."/>
}
