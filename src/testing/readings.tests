// What a scene reads back from the server.
import extra/data_table { Query }
import server/scenarios { TestClient }
import ../policy { Handling }
import ../records { Record }
import ../site_log { Entry, Scope }

pub fn record_of(reader: TestClient, driver_id: Str) -> Record {
  reader.send(Server.records.get(driver_id))
}

pub fn points_of(reader: TestClient, driver_id: Str) -> Int {
  record_of(reader, driver_id).summary.points
}

pub fn standing_of(reader: TestClient, driver_id: Str) -> (Int, Handling) {
  summary = record_of(reader, driver_id).summary
  (summary.points, summary.handling)
}

// What each mark that the driver has had costs, oldest first.
pub fn costs_of(reader: TestClient, driver_id: Str) -> List<Text> {
  marks = record_of(reader, driver_id).marks
  marks.map(it => if it.cost.is_repeat { "{it.cost.points} repeat" } else { "{it.cost.points}" })
}

// Reads the whole log, a few entries at a time.
pub fn whole_log(manager: TestClient, scope: Scope, page_size: Int = 4) -> List<Entry> {
  var entries = List<Entry>(), page = 1
  loop {
    found = manager.send(Server.site_log.page(scope, Query { page, page_size }))
    entries.append(found.rows)
    if page * page_size >= found.total {
      expect entries.size == found.total and Set.of(entries.map(it => it.id)).size == found.total
      return entries
    }

    page += 1
  }
}
