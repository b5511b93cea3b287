// A driver's whole record, as staff see it and as the driver does.
import ../../src/records { Record, ShownMark }
import ../../src/sign_ins
import ./arrival_views { ClosedArrivals, OnSiteCard }
import ./cancel_views { CancelDialog }
import ./driver_forms { EditDriverButton }
import ./history_table { HistoryTable }
import ./mark_views { PastMarks, RemainingMarks }
import ./shell { Shell }
import ./sign_in_panel { SignInPanel }
import ./standing_views { Plate, StandingBanner, VisitStrip }

view DriverScreen(id: Text) at "/drivers/{id}" in Shell {
  live record = await Server.records.get(id)
  live sign_in = await Server.sign_ins.of_driver(id)
  live refusal = await Server.sign_ins.refusal_to_give(id)

  <title>{@record.details.name}</title>
  <header>
    <DriverHeading record={@record}/>
    <EditDriverButton id={id} details={@record.details}/>
  </header>
  <StandingBanner summary={@record.summary}/>
  <RecordBody record={@record}>
    <SignInPanel driver_id={id} shown={@sign_in} refusal={@refusal}/>
  </RecordBody>
}

view OwnRecordScreen() at "/record" in Shell {
  live own = await Server.records.mine()

  <title>"My record"</title>
  if @own is some(record) {
    <header><DriverHeading record={record}/></header>
    <StandingBanner summary={record.summary} is_own={true}/>
    <RecordBody record={record}/>
  } else {
    <h1>"My record"</h1>
    <p class="empty">"No driver's record is linked to your account. Ask the site manager."</p>
  }
}

pub view DriverHeading(record: Record) {
  <hgroup class="driver">
    <h1>{record.details.name}</h1>
    <p><Plate plate={record.details.plate}/>{record.details.haulier}</p>
  </hgroup>
}

view RecordBody(record: Record, children: view()) {
  // This is kept here, since a mark's card goes if the mark is taken back or worked off.
  var canceling: ShownMark? = none

  if record.on_site is some(arrival) { <OnSiteCard arrival={arrival}/> }
  <VisitStrip record={record}/>
  <div class="two-columns">
    <div class="stack">
      <RemainingMarks
        record={record}
        may_cancel={record.may_cancel}
        on.cancel_mark={@canceling = value}
      />
      <PastMarks
        record={record}
        may_cancel={record.may_cancel}
        on.cancel_mark={@canceling = value}
      />
      <ClosedArrivals closings={record.closings}/>
      children()
    </div>
    <HistoryTable driver_id={record.driver_id}/>
  </div>
  if @canceling is some(mark) {
    <CancelDialog record={record} mark={mark} on.close={@canceling = none}/>
  }
}
