// The clerk's first screen, for finding the driver who has just pulled up, or is leaving.
import router
import widgets/combobox { Combobox }
import ../../src/drivers { ListedDriver }
import ../../src/on_site
import ./driver_forms { NewDriverButton }
import ./finder
import ./handling { HandlingBadge }
import ./latest_ratings { JustRated, LatestRatings }
import ./on_site_list { OnSiteList }
import ./shell { Shell }
import ./standing_views { Plate }
import ../../src/ratings

view ScaleScreen() at "/scale" in Shell {
  live everyone = await Server.drivers.list()
  live latest = await Server.ratings.latest()
  live present = await Server.on_site.list()
  var typed = ""
  live todays_plates = Map.of(@present, line => (line.driver_id, line.arrival.plate))
  live offered = finder.offer(@everyone, @todays_plates, @typed)

  <title>"Scale"</title>
  <header>
    <h1>"Who's on the scale?"</h1>
    <NewDriverButton on.add={router.push("/scale/{value}")}/>
  </header>
  <JustRated latest={@latest}/>
  <div class="two-columns uneven">
    <section class="stack finder">
      <Combobox
        aria-label="Find a driver"
        placeholder="Plate, name or haulier"
        autofocus
        mode={:always_open}
        text={@typed}
        options={@offered.drivers}
        no_options="Nobody by that name or plate. Add them as a new driver."
        on.input={@typed = value}
        on.pick={router.push("/scale/{value.id}")}
      >
        view row(driver) {
          <DriverOption driver={driver} todays_plate={@todays_plates.get(driver.id)}/>
        }
      </Combobox>
      if @everyone.is_empty() and @typed.is_empty() {
        <p class="empty">"No drivers yet. Add each one the first time that they pull up."</p>
      } else if @offered.left_out > 0 {
        <p class="muted">"And {@offered.left_out} more. Type to narrow the list."</p>
      }
    </section>
    <div class="stack">
      <OnSiteList lines={@present}/>
      <LatestRatings latest={@latest}/>
    </div>
  </div>
}

// `todays_plate` is none unless they're on site.
view DriverOption(driver: ListedDriver, todays_plate: Text?) {
  <Plate plate={todays_plate else driver.plate}/>
  <span class="who">
    <b>{driver.name}</b>
    <small>
      {driver.haulier}
      if todays_plate is not none { " · On site" }
    </small>
  </span>
  <HandlingBadge handling={driver.handling}/>
}
