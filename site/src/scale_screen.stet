// The clerk's first screen, for finding the driver who has just pulled up.
import router
import text_search
import widgets/combobox { Combobox }
import ../../src/drivers { ListedDriver }
import ./driver_forms { NewDriverButton }
import ./handling { HandlingBadge }
import ./latest_ratings { LatestRatings }
import ./shell { Shell }
import ./standing_views { Plate }
import ../../src/ratings

const most_offered = 8

view ScaleScreen() at "/scale" in Shell {
  live everyone = await Server.drivers.list()
  live latest = await Server.ratings.latest()
  var typed = ""
  live found = matching(@everyone, @typed)

  <title>"Scale"</title>
  <header>
    <h1>"Who's on the scale?"</h1>
    <NewDriverButton on.add={router.push("/scale/{value}")}/>
  </header>
  <div class="two-columns uneven">
    <section class="stack finder">
      <Combobox
        aria-label="Find a driver"
        placeholder="Plate, name or haulier"
        autofocus
        mode={:always_open}
        text={@typed}
        options={@found[..min(@found.size, most_offered)]}
        no_options="Nobody by that name or plate. Add them as a new driver."
        on.input={@typed = value}
        on.pick={router.push("/scale/{value.id}")}
      >
        view row(driver) { <DriverOption driver={driver}/> }
      </Combobox>
      if @everyone.is_empty() and @typed.is_empty() {
        <p class="empty">"No drivers yet. Add each one the first time that they pull up."</p>
      } else if @found.size > most_offered {
        <p class="muted">"And {@found.size - most_offered} more. Type to narrow the list."</p>
      }
    </section>
    <LatestRatings latest={@latest}/>
  </div>
}

view DriverOption(driver: ListedDriver) {
  <Plate plate={driver.plate}/>
  <span class="who"><b>{driver.name}</b><small>{driver.haulier}</small></span>
  <HandlingBadge handling={driver.handling}/>
}

// Trucks come back through the day, so those who were here last come first.
fn matching(everyone: [ListedDriver], typed: Str) -> List<ListedDriver> {
  var found = everyone.filter(driver => is_match(driver, typed))
  found.sort_by(driver => -(driver.last_visit?.ms() else 0))
  found
}

fn is_match(driver: ListedDriver, typed: Str) -> Bool {
  text = "{driver.name} {driver.haulier} {driver.plate}"
  typed.words().all(word => text_search.contains(text, word))
    or text_search.contains(bare_plate(driver.plate), bare_plate(typed))
}

fn bare_plate(plate: Str) -> Text { plate.replace(" ", "").replace("-", "") }
