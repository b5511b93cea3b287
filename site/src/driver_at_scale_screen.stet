// One driver at the scale: what to do with them, booking them in, and ending their visit.
import router
import widgets/toasts
import ../../src/records { Record }
import ../../src/sign_ins
import ./arrival_views { BookingForm, OnSiteCard }
import ./departure_views { DeparturePanel }
import ./mark_views { RemainingMarks }
import ./record_screens { DriverHeading }
import ./shell { Shell }
import ./sign_in_panel { SignInPanel }
import ./standing_views { StandingBanner, VisitStrip }

view DriverAtScaleScreen(id: Text) at "/scale/{id}" in Shell {
  live record = await Server.records.get(id)
  live sign_in = await Server.sign_ins.of_driver(id)
  live refusal = await Server.sign_ins.refusal_to_give(id)

  <title>"{@record.details.name} on the scale"</title>
  <header>
    <DriverHeading record={@record}/>
    <a class="button" href="/drivers/{id}">"Full record"</a>
    <a class="button ghost" href="/scale">"Someone else"</a>
  </header>
  <StandingBanner summary={@record.summary}/>
  if @record.on_site is some(arrival) {
    <OnSiteCard arrival={arrival}/>
  } else {
    <BookingForm record={@record} on.book={finish(@record, "booked in")}/>
  }
  <div class="two-columns">
    <DeparturePanel record={@record} on.finish={finish(@record, value)}/>
    <div class="stack">
      <RemainingMarks record={@record}/>
      <VisitStrip record={@record}/>
      // This is the moment to ask for an address, while the driver is at the window.
      if @sign_in?.sign_in.is_invited != false {
        <SignInPanel driver_id={id} shown={@sign_in} refusal={@refusal}/>
      }
    </div>
  </div>
}

fn finish(record: Record, what_was_done: Str) {
  toasts.show("{record.details.name}: {what_was_done}", kind: :success)
  router.push("/scale")
}
