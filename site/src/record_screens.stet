// A driver's whole record.
import ../../src/records { Record }
import ./driver_forms { EditDriverButton }
import ./history_table { HistoryTable }
import ./mark_views { PastMarks, RemainingMarks }
import ./shell { Shell }
import ./standing_views { Plate, StandingBanner, VisitStrip }

view DriverScreen(id: Text) at "/drivers/{id}" in Shell {
  live record = await Server.records.get(id)

  <title>{@record.details.name}</title>
  <header>
    <DriverHeading record={@record}/>
    <EditDriverButton id={id} details={@record.details}/>
  </header>
  <StandingBanner summary={@record.summary}/>
  <RecordBody record={@record}/>
}

pub view DriverHeading(record: Record) {
  <hgroup class="driver">
    <h1>{record.details.name}</h1>
    <p><Plate plate={record.details.plate}/>{record.details.haulier}</p>
  </hgroup>
}

view RecordBody(record: Record) {
  <VisitStrip record={record}/>
  <div class="two-columns">
    <div class="stack">
      <RemainingMarks record={record}/>
      <PastMarks record={record}/>
    </div>
    <HistoryTable driver_id={record.driver_id}/>
  </div>
}
