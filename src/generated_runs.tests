// Generated runs of a site that has three drivers. After each event, every record, history,
// queue, list and log has to agree with testing/model.tests.
import calls { Seen }
import extra/data_table { Query }
import server/scenarios { TestClient, kill, start, wait }
import ./arrivals { SeenHandling, ShownArrival, ShownClosing }
import ./cancellations
import ./contest_queue
import ./drivers
import ./history
import ./main { play }
import ./on_site
import ./people
import ./policy
import ./policy { Fault, Policy }
import ./ratings { Rating }
import ./records { Summary }
import ./rows { Name, Verdict }
import ./scale { SeenDriver }
import ./sign_ins
import ./site_log { Closed, Ending, Rated, Start }
import ./standing { Points }
import ./testing/actions {
  book, canceling, change_policy, contest, contesting, deciding, removal, remove_stranger,
}
import ./testing/cast { as_manager, id_of, new_clerk, new_driver }
import ./testing/model {
  ModelArrival, ModelVisit, faults_of, modeled_cost, modeled_effect, modeled_fate, modeled_points,
  modeled_summary, without_names,
}
import ./testing/readings { record_of, whole_log }

with scenarios

// Max drives, and is a manager too. Cy is a clerk, and `manager` is the first manager.
type Driver = dan | eve | max
type Worker = cy | manager | max

type Run = Int where 1 <= it <= 6
type Level = Int where 1 <= it <= 12

// A u8 picks one of whatever there is to choose from.
type Event =
  | clean(Worker, Driver, Run)
  | fault(Worker, Driver, u8)
  | take_back(Worker, Driver)
  | book(Worker, Driver, Bool)  // with the warning and the supervisor, or with neither
  | close(Worker, Driver)
  | contest(Driver, u8)
  | decide(Worker, u8, Verdict)
  | cancel(Worker, Driver, u8)
  | find_a_stranger
  | change_fault(u8, Points)
  | respell_fault(u8, Points)
  | change_limits(Level, Level)
  | toggle_max_sign_in
  | six_minutes
  | seventy_minutes
  | restart

data Person {
  client: TestClient,
  id: Text,
  visits: List<ModelVisit> = [],
  arrivals: List<ModelArrival> = [],
}

fn Person.on_site(self) -> ShownArrival? {
  @arrivals.first_where(it => it.ending is :on_site)?.booked
}

fn Person.arrival_of(self, visit: Int) -> ShownArrival? {
  @arrivals.first_where(it => it.ending == :rated(visit))?.booked
}

fn Person.closings(self) -> List<ShownClosing> {
  @arrivals.filter_map(it => if it.ending is :closed(closing) { some(closing) } else { none })
}

fn Person.seen(self) -> Seen<SeenDriver> {
  Seen.of(SeenDriver {
    driver_id: @id,
    visit_count: @visits.size,
    last_visit: @visits.last()?.at,
    is_on_site: @on_site() is not none,
    closing_count: @closings().size,
  })
}

// `waiting` and `decided` have each contest's driver and visit, oldest first.
data Site {
  drivers: List<Person>,
  workers: List<TestClient>,
  policy: Policy = policy.usual(),
  waiting: List<(Driver, Int)> = [],
  decided: List<(Driver, Int)> = [],
  is_max_linked: Bool = true,
}

// Every run starts with these, so that even a short one has marks to work off and to decide, and
// a driver on site.
const opening: List<Event> = [
  :fault(:cy, :dan, 0), :fault(:cy, :eve, 1), :fault(:cy, :max, 3), :clean(:cy, :dan, 3),
  :fault(:max, :dan, 1), :contest(:eve, 0), :contest(:dan, 1), :contest(:max, 0), :contest(:dan, 0),
  :book(:cy, :eve, true),
]

const most_events = 30

test "any run of a site leaves the records, histories and queue that the model gives" (
  events: List<Event>,
) {
  set_time_limit(5m)
  run_site(events[..min(events.size, most_events)])
}

test "contests that wait through new visits, faults and limits are decided as the model says" {
  run_site([
    :clean(:cy, :dan, 6), :change_fault(0, 9), :fault(:cy, :dan, 0), :change_limits(10, 2),
    :decide(:cy, 3, :canceled), :decide(:max, 3, :canceled), :restart, :toggle_max_sign_in,
    :decide(:max, 2, :canceled), :clean(:max, :max, 1), :decide(:manager, 1, :upheld),
    :contest(:dan, 1), :take_back(:manager, :dan), :take_back(:cy, :dan), :clean(:cy, :eve, 5),
    :six_minutes, :take_back(:cy, :eve), :six_minutes, :take_back(:cy, :eve),
    :decide(:max, 0, :canceled), :fault(:cy, :max, 0), :contest(:max, 1), :toggle_max_sign_in,
    :contest(:max, 1),
  ])
}

test "marks that are canceled outright, and contests that are set aside, go as the model says" {
  run_site([
    :cancel(:cy, :dan, 0), :cancel(:max, :dan, 0), :decide(:max, 1, :upheld),
    :cancel(:max, :dan, 1), :find_a_stranger, :take_back(:max, :dan), :cancel(:max, :dan, 1),
    :contest(:dan, 1), :contest(:dan, 0), :clean(:cy, :dan, 2), :decide(:manager, 2, :canceled),
    :find_a_stranger, :restart, :fault(:cy, :max, 1), :cancel(:max, :max, 1),
    :cancel(:manager, :max, 1), :take_back(:cy, :max),
  ])
}

test "arrivals that are rated, taken back, closed and left overdue go as the model says" {
  run_site([
    :book(:cy, :dan, false), :book(:max, :dan, true), :book(:cy, :dan, true),
    :take_back(:max, :dan), :book(:max, :max, true), :book(:cy, :max, false), :close(:max, :max),
    :seventy_minutes, :close(:manager, :eve), :book(:cy, :eve, true), :decide(:max, 1, :canceled),
    :restart, :change_limits(1, 1), :seventy_minutes, :clean(:cy, :dan, 2), :take_back(:cy, :dan),
    :take_back(:cy, :dan), :close(:cy, :dan), :close(:cy, :dan), :fault(:cy, :eve, 0),
    :book(:cy, :eve, true), :close(:cy, :eve), :take_back(:cy, :eve), :clean(:cy, :eve, 1),
    :take_back(:cy, :eve), :toggle_max_sign_in, :close(:max, :max),
  ])
}

test "repeats that are respelled, contested, canceled and worked off go as the model says" {
  run_site([
    :fault(:cy, :dan, 0), :respell_fault(1, 20), :fault(:cy, :dan, 1), :fault(:cy, :eve, 1),
    :contest(:eve, 1), :decide(:max, 1, :canceled), :cancel(:max, :dan, 2), :restart,
    :decide(:max, 0, :canceled), :change_fault(1, 4), :fault(:cy, :eve, 1), :fault(:cy, :eve, 1),
    :clean(:cy, :eve, 6), :clean(:cy, :eve, 5), :decide(:max, 1, :canceled),
    :respell_fault(3, 2), :fault(:cy, :max, 3),
  ])
}

test "ratings that many others have followed are offered and taken back as the model says" {
  run_site([
    :fault(:manager, :max, 0), :clean(:manager, :max, 1), :clean(:cy, :eve, 6), :six_minutes,
    :clean(:cy, :eve, 6), :take_back(:manager, :max), :contest(:max, 1), :restart, :six_minutes,
  ])
}

fn run_site(events: [Event]) {
  play(() => {
    (manager, cy) = (as_manager(), new_clerk("cy"))
    drivers = Driver.all.map(driver => {
      (client, id) = new_driver(cy, driver.name)
      Person { client, id }
    })

    manager.send(Server.people.set_role(id_of(manager, "max"), :manager))
    var site = Site { workers: [copy cy, copy manager, copy drivers[2].client], drivers }
    for event in opening { site.apply(event) }
    site.expect_as_modeled()
    for event in events {
      site.apply(event)
      site.expect_as_modeled()
    }
  })
}

// ## Taking a step on the server, and in the model

fn Site.manager(self) -> read TestClient { @workers[Int(Worker.manager)] }

fn is_own(worker: Worker, driver: Driver) -> Bool { worker is :max and driver is :max }

fn Worker.shown_name(self) -> Str {
  if self is :manager { "Site manager" } else { @name }
}

// Makes the call, which has to succeed just if it's allowed. Returns whether it was.
fn attempt(client: TestClient, call: calls.ExportCall<()>, is_allowed: Bool) -> Bool {
  status = client.post_call(call).status()
  expect if is_allowed { status == 200 } else { status is 400 | 403 }
  is_allowed
}

fn Site.apply(edit self, event: Event) {
  wait(1s)
  match event {
    :clean(worker, driver, run) => for _ in 0..run { @rate(worker, driver, none) }
    :fault(worker, driver, pick) => {
      fault = copy @policy.faults[Int(pick) % @policy.faults.size]
      @rate(worker, driver, fault)
    }
    :take_back(worker, driver) => @take_back(worker, driver)
    :book(worker, driver, takes_care) => @book(worker, driver, takes_care)
    :close(worker, driver) => @close(worker, driver)
    :contest(driver, pick) => @contest(driver, pick)
    :decide(worker, pick, verdict) => @decide(worker, pick, verdict)
    :cancel(worker, driver, pick) => @cancel(worker, driver, pick)
    :find_a_stranger => @find_a_stranger()
    :change_fault(pick, points) => {
      edit fault = @policy.faults[Int(pick) % @policy.faults.size]
      fault = Fault { id: fault.id, name: "Fault {fault.id}, now {points}", points }
      change_policy(@manager(), saved => saved.faults = copy @policy.faults)
    }
    :respell_fault(pick, points) => {
      edit fault = @policy.faults[Int(pick) % @policy.faults.size]
      fault = Fault {
        id: fault.id,
        name: fault.name.upper_ascii()
          .replace(",", " ,")
          .replace("-", "- ")
          .words()
          .list()
          .join("  "),
        points,
      }

      change_policy(@manager(), saved => saved.faults = copy @policy.faults)
    }
    :change_limits(warning_at, gap) => {
      @policy = Policy { ..@policy, warning_at, supervised_at: warning_at + gap }
      change_policy(@manager(), saved => saved = copy @policy)
    }
    :toggle_max_sign_in => {
      id = @drivers[Int(Driver.max)].id
      @manager().send(
        if @is_max_linked {
          removal(@manager(), id)
        } else {
          Server.sign_ins.give(id, "max@example.com")
        }
      )
      @is_max_linked = not @is_max_linked
    }
    :six_minutes => wait(6m)
    :seventy_minutes => wait(70m)
    :restart => {
      kill()
      start([])
    }
  }
}

fn Site.rate(edit self, worker: Worker, driver: Driver, fault: Fault?) {
  edit person = @drivers[Int(driver)]
  seen = person.seen()
  call = if fault is some(chosen) {
    Server.scale.mark_fault(seen, chosen, "")
  } else {
    Server.scale.rate_clean(seen)
  }

  (client, earlier) = (@workers[Int(worker)], Clock.now())
  wait(1s)
  if not attempt(client, call, not is_own(worker, driver)) { return }

  at = client.send(Server.ratings.latest())[0].rating.at
  expect earlier < at <= Clock.now()
  var due = some(modeled_summary(@policy, faults_of(person.visits)).handling)
  number = person.visits.size + 1
  for edit arrival in person.arrivals {
    if arrival.ending is :on_site { (arrival.ending, due) = (:rated(number), none) }
  }

  person.visits.push(ModelVisit { at, clerk: worker.shown_name(), fault, due })
}

fn Site.book(edit self, worker: Worker, driver: Driver, takes_care: Bool) {
  edit person = @drivers[Int(driver)]
  Summary { points, handling, .. } = modeled_summary(@policy, faults_of(person.visits))
  (plate, name) = ("ZZ {person.arrivals.size}", "Pat {person.arrivals.size}")
  seen = Seen.of(SeenHandling { driver_id: person.id, handling })
  call =
    Server.arrivals.book_in(seen, plate, takes_care, if takes_care { Name.of(name) } else { none })
  is_allowed =
    not is_own(worker, driver) and person.on_site() is none and (takes_care or handling is :normal)
  (client, earlier) = (@workers[Int(worker)], Clock.now())
  wait(1s)
  if not attempt(client, call, is_allowed) { return }

  at = record_of(client, person.id).on_site?.at else panic("they were booked in")
  expect earlier < at <= Clock.now()
  supervisor = if handling is :supervised { some(name) } else { none }
  booked = ShownArrival { at, plate, points, handling, clerk: worker.shown_name(), supervisor }
  person.arrivals.push(ModelArrival { booked })
  for edit visit in person.visits { visit.is_booked_in_since = true }
}

fn Site.close(edit self, worker: Worker, driver: Driver) {
  edit person = @drivers[Int(driver)]
  reason = "No order {person.arrivals.size}"
  is_allowed = not is_own(worker, driver) and person.on_site() is not none
  (client, earlier) = (@workers[Int(worker)], Clock.now())
  wait(1s)
  if not attempt(client, Server.arrivals.close(person.seen(), reason), is_allowed) { return }

  at = record_of(client, person.id).closings.last()?.at else panic("it was closed")
  expect earlier < at <= Clock.now()
  for edit arrival in person.arrivals {
    if arrival.ending is :on_site {
      closing = ShownClosing { arrival: arrival.booked, at, clerk: worker.shown_name(), reason }
      arrival.ending = :closed(closing)
    }
  }
}

// Whether this worker may take back the driver's latest visit.
fn Person.may_take_back(self, worker: Worker, now: Moment) -> Bool {
  visit = @visits.last() else return false
  is_untouched =
    visit.dispute is :uncontested and visit.set_aside == 0 and not visit.is_booked_in_since
  visit.clerk == worker.shown_name() and is_untouched and now - visit.at < 10m
}

fn Site.take_back(edit self, worker: Worker, driver: Driver) {
  edit person = @drivers[Int(driver)]
  visit = person.visits.last() else return
  fault = visit.fault.map(it => Text(it.name))
  rating = Rating { driver_id: person.id, visit: person.visits.size, at: visit.at, fault }
  is_allowed = person.may_take_back(worker, Clock.now())
  if attempt(@workers[Int(worker)], Server.ratings.take_back(Seen.of(rating)), is_allowed) {
    _ = person.visits.pop()
    for edit arrival in person.arrivals {
      if arrival.ending == :rated(rating.visit) { arrival.ending = :on_site }
    }
  }
}

// The numbers of the visits that were given a mark.
fn marked(visits: [ModelVisit]) -> List<Int> {
  List.filled_by(visits.size, i => i + 1).filter(number => visits[number - 1].fault is not none)
}

fn Site.contest(edit self, driver: Driver, pick: u8) {
  edit person = @drivers[Int(driver)]
  numbers = marked(person.visits)
  if numbers.is_empty() { return }

  number = numbers[Int(pick) % numbers.size]
  edit visit = person.visits[number - 1]
  is_allowed = visit.dispute is :uncontested and (driver is not :max or @is_max_linked)
  if attempt(
    person.client,
    contesting(person.client, number, "{driver.name} {number}"),
    is_allowed,
  ) {
    visit.dispute = :waiting
    visit.is_from_this_link = true
    @waiting.push((driver, number))
  }
}

fn Site.decide(edit self, worker: Worker, pick: u8, verdict: Verdict) {
  if @waiting.is_empty() { return }

  place = Int(pick) % @waiting.size
  (driver, number) = @waiting[place]
  edit person = @drivers[Int(driver)]
  call = deciding(person.id, number, verdict, "Seen.", earlier: person.visits[number - 1].set_aside)
  if attempt(@workers[Int(worker)], call, worker is not :cy and not is_own(worker, driver)) {
    person.visits[number - 1].dispute = :decided(verdict)
    @decided.push(@waiting.remove(place))
  }
}

fn Site.cancel(edit self, worker: Worker, driver: Driver, pick: u8) {
  (id, visits) = (copy @drivers[Int(driver)].id, copy @drivers[Int(driver)].visits)
  numbers = marked(visits)
  if numbers.is_empty() { return }

  number = numbers[Int(pick) % numbers.size]
  var faults = faults_of(visits)
  faults[number - 1] = none
  expect @manager().send(Server.cancellations.preview(id, number))
    == modeled_summary(@policy, faults)

  may_cancel = worker is not :cy and not is_own(worker, driver)
  is_allowed = may_cancel and visits[number - 1].dispute is :uncontested
  if attempt(@workers[Int(worker)], canceling(@manager(), id, number), is_allowed) {
    @drivers[Int(driver)].visits[number - 1].dispute = :canceled_outright
    @decided.push((driver, number))
  }
}

// Dan's sign-in is removed as someone else's. It's then linked again, so that the run can go on.
fn Site.find_a_stranger(edit self) {
  id = copy @drivers[Int(Driver.dan)].id
  remove_stranger(@manager(), id)
  @manager().send(Server.sign_ins.give(id, "dan@example.com"))
  for i, edit visit in @drivers[Int(Driver.dan)].visits {
    if visit.is_from_this_link and visit.dispute is :waiting | :decided(:upheld) {
      visit.dispute = :uncontested
      visit.set_aside += 1
      @waiting.retain(it => it != (:dan, i + 1))
      @decided.retain(it => it != (:dan, i + 1))
    }

    visit.is_from_this_link = false
  }
}

// ## Comparing them

fn Site.expect_as_modeled(self) {
  listed = @manager().send(Server.drivers.list())
  for i, person in @drivers {
    summary = modeled_summary(@policy, faults_of(person.visits))
    expect (listed[i].points, listed[i].handling) == (summary.points, summary.handling)
    expect record_of(person.client, person.id).summary == summary
    expect_marks(person)
    expect_history(person, is_staff: i == Int(Driver.max))
    expect_arrivals(person, is_staff: i == Int(Driver.max))
  }

  @expect_queue()
  @expect_latest()
  @expect_on_site()
  @expect_log()
}

fn expect_marks(person: Person) {
  marks = record_of(person.client, person.id).marks
  expect marks.map(mark => mark.visit) == marked(person.visits)
  for mark in marks {
    visit = person.visits[mark.visit - 1]
    expect visit.fault is some(fault) and fault.name == mark.fault
    cost = modeled_cost(faults_of(person.visits[..mark.visit - 1]) + [visit.fault], mark.visit)
    expect mark.cost == cost
    expect mark.fate == modeled_fate(person.visits, mark.visit)
    expect visit.dispute == match mark.contest {
      none => if mark.cancellation is none { :uncontested } else { :canceled_outright }
      some(contest) => if contest.verdict is some(verdict) { :decided(verdict) } else { :waiting }
    }
  }
}

// This reads a few lines at a time, newest first.
fn expect_history(person: Person, is_staff: Bool = false) {
  var lines = List<history.Line>()
  for page in 1..=person.visits.size.ceil_div(10) {
    lines.append(
      person.client.send(Server.history.page(person.id, Query { page, page_size: 10 })).rows
    )
  }

  faults = faults_of(person.visits)
  expect lines.size == person.visits.size
  for i, line in lines.reversed() {
    visit = person.visits[i]
    expect line == history.Line {
      visit: i + 1,
      at: visit.at,
      fault: visit.fault.map(fault => Text(fault.name)),
      is_canceled: visit.is_canceled(),
      effect: modeled_effect(faults[..i + 1]),
      points_after: modeled_points(faults[..i + 1]),
      clerk: if is_staff { visit.clerk } else { none },
      arrival: person.arrival_of(i + 1).map(it => if is_staff { it } else { without_names(it) }),
      due: if is_staff { visit.due } else { none },
    }
  }
}

fn Site.expect_queue(self) {
  max = @workers[Int(Worker.max)]
  queue = max.send(Server.contest_queue.get())
  expect queue.waiting.size == @waiting.size
  expect max.send(Server.contest_queue.waiting_count()) == @waiting.size
  for i, (driver, number) in @waiting {
    (case, person) = (queue.waiting[i], @drivers[Int(driver)])
    expect case.driver_id == person.id and case.mark.visit == number
    expect case.clerk == person.visits[number - 1].clerk
    expect case.mark.contest?.words?.reason == "{driver.name} {number}"
    expect case.may_decide == (driver is not :max)

    var faults = faults_of(person.visits)
    expect case.if_upheld == modeled_summary(@policy, faults)
    faults[number - 1] = none
    expect case.if_canceled == modeled_summary(@policy, faults)
  }

  expect queue.decided.size == min(@decided.size, 10)
  for i, case in queue.decided {
    (driver, number) = @decided[@decided.size - 1 - i]
    expect case.driver == driver.name and case.visit == number
    expect @drivers[Int(driver)].visits[number - 1].dispute
      == if case.was_contested { :decided(case.verdict) } else { :canceled_outright }
  }
}

// Each worker gets the ten latest ratings, and any other that they may take back.
fn Site.expect_latest(self) {
  newest_first = @drivers
    .flat_map(
      person => List.filled_by(
        person.visits.size,
        i => (person.visits[i].at, copy person.id, i + 1),
      )
    )
    .sorted()
    .reversed()
  for worker in Worker.all {
    now = Clock.now()
    listed = @workers[Int(worker)].send(Server.ratings.latest())
    var expected = List<(Text, Int, Bool)>()
    for place, (_, id, number) in newest_first {
      is_offered = @drivers.any(
        it => it.id == id and it.visits.size == number and it.may_take_back(worker, now)
      )
      if place < 10 or is_offered { expected.push((id, number, is_offered)) }
    }

    expect listed.map(
      it => (copy it.rating.driver_id, it.rating.visit, it.time_to_take_back is not none)
    ) == expected
  }
}

fn expect_arrivals(person: Person, is_staff: Bool = false) {
  record = record_of(person.client, person.id)
  if is_staff {
    expect record.on_site == person.on_site() and record.closings == person.closings()
  } else {
    expect record.on_site == person.on_site().map(arrival => without_names(arrival))
    expect record.closings == person.closings().map(closing => ShownClosing {
      arrival: without_names(closing.arrival),
      at: closing.at,
      clerk: none,
      reason: none,
    })
  }
}

fn Site.expect_on_site(self) {
  present = @drivers
    .filter(it => it.on_site() is not none)
    .sorted_by(it => it.on_site()?.at else Moment.epoch())
  earlier = Clock.now()
  lines = @workers[Int(Worker.cy)].send(Server.on_site.list())
  expect lines.map(line => line.driver_id) == present.map(person => person.id)
  for i, line in lines {
    expect line.arrival == present[i].on_site()
    expect line.handling_now == modeled_summary(@policy, faults_of(present[i].visits)).handling
    expect line.arrival.at + 1m * line.minutes <= Clock.now()
    expect earlier < line.arrival.at + 1m * (line.minutes + 1)
    expect line.is_overdue == (line.minutes >= 120)
  }
}

data Logged { at: Moment, driver_id: Text, start: Start, ending: Ending }

fn rated(visit: ModelVisit) -> Ending {
  fault = visit.fault.map(it => Text(it.name))
  :rated(Rated { at: visit.at, clerk: visit.clerk, fault, is_canceled: visit.is_canceled() })
}

fn Person.logged(self) -> List<Logged> {
  booked = @arrivals.map(arrival => Logged {
    at: arrival.booked.at,
    driver_id: @id,
    start: :booked(arrival.booked),
    ending: match arrival.ending {
      :on_site => if Clock.now() - arrival.booked.at > 2h { :overdue } else { :on_site }
      :rated(number) => rated(@visits[number - 1])
      :closed(it) =>
        :closed(Closed { at: it.at, clerk: it.clerk else "", reason: it.reason else "" })
    },
  })

  booked + @visits.filter_map(visit => visit.due.map(due => Logged {
    at: visit.at,
    driver_id: @id,
    start: :unbooked(due),
    ending: rated(visit),
  }))
}

fn Site.expect_log(self) {
  all = @drivers.flat_map(person => person.logged()).sorted_by(it => it.at).reversed()
  exceptions = all.filter(it => {
    it.ending is :overdue | :closed(_) or it.start is :unbooked(:warning | :supervised)
  })

  for scope in site_log.Scope.all {
    log = whole_log(@manager(), scope, page_size: 10)
    expect log.map(it => Logged {
      at: it.at,
      driver_id: it.driver_id,
      start: it.start,
      ending: it.ending,
    }) == if scope is :everything { all } else { exceptions }
  }
}
