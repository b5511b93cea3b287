// These tests break each rule in `State.rules` on purpose. The mutations never do, so nothing else
// would notice if a rule were weakened or removed.
import system

// Cy and Cleo are clerks, Mo and Max are managers, and everyone else is a driver. Dan's record is
// d1, and Max, who also drives, has d2.
table role_of(user_id: Str) -> Role {
  "cy" or "cleo" => :clerk
  "mo" or "max"  => :manager
  else           => :driver
}

fn driver_named(name: Name) -> Driver { Driver { name, haulier: "Tor Haulage", plate: "AB 123" } }

// Dan's first and third visits were marked, and he has contested the first.
fn sample_state() -> State {
  var sample = State {}
  sample.drivers.insert("d1", driver_named("Dan"))
  sample.drivers.insert("d2", driver_named("Max"))
  sample.sign_ins.insert("dan", "d1")
  sample.sign_ins.insert("max", "d2")
  put_visit(edit sample, 1, marked_by("cy"))
  put_visit(edit sample, 2, Visit { ..marked_by("cy"), mark: none })
  put_visit(edit sample, 3, marked_by("cy"))
  put_contest(edit sample, 1, waiting())
  sample
}

fn marked_by(clerk_id: Str, fault: policy.Fault = policy.usual().faults[0]) -> Visit {
  Visit { at: Moment.epoch(), clerk_id, mark: rows.Mark(fault), due: :normal }
}

fn put_visit(edit db: State, number: Int, visit: Visit, owner: Str = "d1") {
  db.visits.put(("d1", number), Private(owner, visit))
}

fn waiting() -> Contest {
  Contest { at: Moment.epoch(), reason: "It was covered.", sign_in: 0 }
}

fn put_contest(edit db: State, number: Int, contest: Contest) {
  db.contests.put(("d1", number), Private("d1", contest))
}

fn unlink(edit db: State, account_id: Str) {
  db.remove_sign_in(account_id, Moment.epoch(), is_in_use: true)
}

fn tx_of(user_id: Str) -> saved_state.Tx {
  saved_state.fake_tx(user_id, Moment.epoch(), role_of(user_id).rank())
}

fn is_allowed(user_id: Str, before: State = sample_state(), make_edit: fn(edit State)) -> Bool {
  is_allowed_in(tx_of(user_id), before, make_edit)
}

fn is_allowed_in(take tx: saved_state.Tx, before: State, make_edit: fn(edit State)) -> Bool {
  var after = copy before
  make_edit(edit after)
  saved_state.run_rules(before, after, edit tx)
  tx.broken_rule is none
}

test "only staff set someone else's name" {
  expect is_allowed(each("dan", "cy"), db => db.names.put("dan", "Dan"))
  expect not is_allowed("eve", db => db.names.put("dan", "Dan"))
}

test "only a manager renames an account, and never their own" {
  (who, whose) = (each("dan", "cy", "mo"), each("dan", "cy", "mo", "max"))
  var start = sample_state()
  start.names.put(whose, "Old name")
  expect is_allowed(who, before: start, db => db.names.put(whose, "New name"))
    == (who == "mo" and whose != "mo")
}

test "only staff add or edit a driver, and none is removed" {
  id = each("d1", "new")
  expect is_allowed("cy", db => db.drivers.put(id, driver_named("Don")))
  expect not is_allowed("dan", db => db.drivers.put(id, driver_named("Don")))
  expect not is_allowed("mo", db => db.drivers.remove("d1"))
}

test "no two drivers share a name and a haulier" {
  id = each("d2", "new")
  expect not is_allowed("cy", db => db.drivers.put(id, driver_named(each("Dan", " dan"))))
}

test "two that already do can be told apart, and don't hold up anyone else" {
  var start = sample_state()
  start.drivers.insert("d3", driver_named("Dan"))
  id = each("d1", "d2", "d3")
  expect is_allowed("cy", before: start, db => db.drivers.put(id, driver_named("Don")))
}

test "only staff give or remove a sign-in, and never their own" {
  expect is_allowed("mo", db => unlink(edit db, "dan"))
  expect not is_allowed("dan", db => unlink(edit db, "dan"))
  expect not is_allowed("dan", db => db.sign_ins.put("eve", "d3"))
  expect not is_allowed("cy", db => db.sign_ins.put("cy", "d3"))
  expect not is_allowed("mo", db => db.sign_ins.put("mo", "d3"))
  expect not is_allowed("max", db => unlink(edit db, "max"))
}

// Hashing needs an open store, for its options.
fn chosen_password() -> members.PasswordHash {
  with Fs, Disk, FileInfo, FileControl = system.FakeDisk(),
      Env = system.FakeEnv(),
      Log = system.FakeLog() {
    with saved_state.Store = database.open_in("data") {
      members.hash_password("a-password", database)
    }
  }
}

// The change leaves an account that's invited, or else in use. Returns its id too.
fn tx_with_account(user_id: Str, is_invited: Bool) -> (saved_state.Tx, Text) {
  var tx = tx_of(user_id)
  password = if is_invited { members.no_password() } else { chosen_password() }

  id = copy members.add_account(edit tx, "eve@example.com", password, database).id
  (tx, id)
}

test "a name only goes when its account does" {
  (tx, id) = tx_with_account(each("cy", "mo"), each(true, false))
  var start = sample_state()
  start.names.put(id, "Eve")
  expect is_allowed("cy", before: start, db => db.names.remove(id))
  expect not is_allowed_in(tx, start, db => db.names.remove(id))
}

test "only a manager links an account that exists" {
  (who, is_invited, existed) = (each("cy", "mo"), each(true, false), each(true, false))
  (tx, id) = tx_with_account(who, is_invited)
  var start = sample_state()
  if existed { start.names.put(id, "Eve") }
  expect is_allowed_in(tx, start, db => db.sign_ins.put(id, "d3"))
    == (who == "mo" or (is_invited and not existed))
}

test "only a manager gives a sign-in to a record that has had one in use" {
  (who, was_in_use) = (each("cy", "mo"), each(true, false))
  (tx, id) = tx_with_account(who, true)
  var start = sample_state()
  start.remove_sign_in("max", Moment.epoch(), is_in_use: was_in_use)
  expect is_allowed_in(tx, start, db => db.sign_ins.put(id, "d2"))
    == (who == "mo" or not was_in_use)
}

test "a sign-in that was in use is remembered as that" {
  (tx, id) = tx_with_account("mo", false)
  var start = sample_state()
  start.sign_ins.put(id, "d3")
  is_in_use = each(true, false)
  expect is_allowed_in(tx, start, db => db.remove_sign_in(id, Moment.epoch(), is_in_use))
    == is_in_use
  expect not is_allowed("mo", before: without_max(), db => {
    if each(true, false) {
      db.was_in_use.put(("max", "d2"), false)
    } else {
      db.was_in_use.remove(("max", "d2"))
    }
  })
}

// The sign-in was removed by a release that didn't remember removals.
test "only a manager gives a sign-in to a record that has contests" {
  who = each("cy", "mo")
  (tx, id) = tx_with_account(who, true)
  var start = sample_state()
  start.sign_ins.remove("dan")
  if each(false, true) {
    start.contests.remove(("d1", 1))
    start.set_aside.put(("d1", 1), Private("d1", [a_strangers(waiting())]))
  }

  expect is_allowed_in(tx, start, db => db.sign_ins.put(id, "d1")) == (who == "mo")
}

test "only a manager removes a sign-in that's in use, or moves one to another record" {
  (who, is_invited, moves) = (each("cy", "mo"), each(true, false), each(true, false))
  (tx, id) = tx_with_account(who, is_invited)
  var start = sample_state()
  start.sign_ins.put(id, "d3")
  is_accepted = is_allowed_in(tx, start, db => {
    db.remove_sign_in(id, Moment.epoch(), is_in_use: not is_invited)
    if moves { db.sign_ins.put(id, "d4") }
  })

  expect is_accepted == (who == "mo" or (is_invited and not moves))
}

// Another manager has removed Max's sign-in.
fn without_max() -> State {
  var sample = sample_state()
  unlink(edit sample, "max")
  sample
}

test "nobody edits their own record" {
  (start, who) = (each(sample_state(), without_max()), each("cy", "mo", "max"))
  expect is_allowed(who, before: start, db => db.drivers.put("d2", driver_named("Don")))
    == (who != "max")
}

test "a sign-in that's removed is remembered" {
  expect not is_allowed("mo", db => db.sign_ins.remove("max"))
  expect not is_allowed("mo", db => db.sign_ins.put("max", "d3"))
}

test "a former sign-in is never made up or forgotten" {
  expect not is_allowed("mo", db => db.former_sign_ins.put(("max", "d1"), Moment.epoch()))
  who = each("mo", "max")
  expect not is_allowed(who, before: without_max(), db => db.former_sign_ins.remove(("max", "d2")))
}

test "only a manager changes the policy" {
  expect is_allowed("mo", db => db.policy.warning_at = 1)
  expect not is_allowed(each("cy", "dan"), db => db.policy.warning_at = 1)
}

test "staff rate a visit in their own name, as it happens" {
  expect is_allowed("cy", db => put_visit(edit db, 4, marked_by("cy")))
  expect not is_allowed("dan", db => put_visit(edit db, 4, marked_by("dan")))
  expect not is_allowed("cy", db => put_visit(edit db, 4, marked_by("cleo")))
  expect not is_allowed("cy", db => put_visit(edit db, 4, marked_by("cy"), owner: "d2"))

  expect not is_allowed("cy", db => put_visit(edit db, each(0, 5), marked_by("cy")))

  unlisted = Private("d9", marked_by("cy"))
  expect not is_allowed("cy", db => db.visits.put(("d9", 1), unlisted))

  backdated = Visit { ..marked_by("cy"), at: Moment.epoch() - 1h }
  expect not is_allowed("cy", db => put_visit(edit db, 4, backdated))
  harsher = policy.Fault { ..policy.usual().faults[0], points: 20 }
  expect not is_allowed("cy", db => put_visit(edit db, 4, marked_by("cy", fault: harsher)))
  exempt = rows.Mark { fault: policy.usual().faults[0], note: "", may_be_repeat: false }
  expect not is_allowed("cy", db => put_visit(edit db, 4, Visit {
    ..marked_by("cy"),
    mark: exempt,
  }))
}

// Only rows that already have a gap can get this far, since the rules above keep the rest in order.
test "a change that leaves a gap in a driver's visits is refused" {
  var start = sample_state()
  start.visits.remove(("d1", 2))
  put_visit(edit start, 4, marked_by("cy"))
  expect not is_allowed("cy", before: start, db => db.visits.remove(("d1", 3)))
}

test "nobody rates their own visit" {
  (start, who) = (each(sample_state(), without_max()), each("mo", "max"))
  rated = Private("d2", marked_by(who))
  expect is_allowed(who, before: start, db => db.visits.put(("d2", 1), rated)) == (who == "mo")
}

test "a visit is never rewritten" {
  cleaned = Visit { ..marked_by("cy"), mark: none }
  expect not is_allowed(each("cy", "mo"), db => put_visit(edit db, each(1, 3), cleaned))
}

test "only its clerk takes back a visit, while it's fresh, the latest and uncontested" {
  expect is_allowed("cy", db => db.visits.remove(("d1", 3)))
  expect not is_allowed(each("cleo", "mo", "dan"), db => db.visits.remove(("d1", 3)))
  expect not is_allowed("cy", db => db.visits.remove(("d1", 2)))

  var stale = sample_state(), contested = sample_state()
  put_visit(edit stale, 3, Visit { ..marked_by("cy"), at: Moment.epoch() - 601s })
  put_contest(edit contested, 3, waiting())
  expect not is_allowed("cy", before: each(stale, contested), db => db.visits.remove(("d1", 3)))
}

test "a visit can be taken back until the tenth minute ends, and only while its clerk is staff" {
  (clerk, age) = (each("cy", "eve"), each(600_000ms, 600_001ms))
  var start = sample_state()
  put_visit(edit start, 3, Visit { ..marked_by(clerk), at: Moment.epoch() - age })
  expect is_allowed(clerk, before: start, db => db.visits.remove(("d1", 3)))
    == (clerk == "cy" and age == 10m)
}

test "a sign-in that has been removed can't contest a mark" {
  var start = sample_state()
  unlink(edit start, "dan")
  expect not is_allowed("dan", before: start, db => put_contest(edit db, 3, waiting()))
}

test "only its driver contests a mark" {
  expect is_allowed("dan", db => put_contest(edit db, 3, waiting()))
  expect not is_allowed(each("eve", "cy", "mo", "max"), db => put_contest(edit db, 3, waiting()))
  expect not is_allowed("dan", db => put_contest(edit db, each(2, 4), waiting()))
}

fn decided_by(manager_id: Str, verdict: rows.Verdict = :canceled) -> Contest {
  Contest {
    ..waiting(),
    decision: rows.Decision { verdict, reply: "", manager_id, at: Moment.epoch() },
  }
}

test "neither a contest nor a decision is backdated" {
  earlier = Moment.epoch() - 1h
  expect not is_allowed("dan", db => put_contest(edit db, 3, Contest { ..waiting(), at: earlier }))
  decision = rows.Decision { verdict: :upheld, reply: "No.", manager_id: "mo", at: earlier }
  expect not is_allowed("mo", db => put_contest(edit db, 1, Contest { ..waiting(), decision }))
}

test "a contest is never withdrawn or reworded" {
  who = each("dan", "mo")
  reworded = Contest { ..each(waiting(), decided_by(who)), reason: "Again" }
  expect not is_allowed(who, db => put_contest(edit db, 1, reworded))
  expect not is_allowed(who, db => db.contests.remove(("d1", 1)))
}

test "only a manager decides a contest, in their own name" {
  expect is_allowed("mo", db => put_contest(edit db, 1, decided_by("mo")))
  expect not is_allowed("mo", db => put_contest(edit db, 1, decided_by("max")))
  who = each("dan", "cy")
  expect not is_allowed(who, db => put_contest(edit db, each(1, 3), decided_by(who)))
}

test "nobody decides their own contest" {
  var start = each(sample_state(), without_max())
  start.visits.put(("d2", 1), Private("d2", marked_by("cy")))
  start.contests.put(("d2", 1), Private("d2", waiting()))
  who = each("mo", "max")
  decided = Private("d2", decided_by(who))
  expect is_allowed(who, before: start, db => db.contests.put(("d2", 1), decided)) == (who == "mo")
}

test "a decision is final" {
  var start = sample_state()
  put_contest(edit start, 1, decided_by("mo"))
  changed = each(waiting(), decided_by("mo", verdict: :upheld))
  expect not is_allowed("mo", before: start, db => put_contest(edit db, 1, changed))
}

// ## Someone else's contests

test "a sign-in keeps its number until it's removed, and a contest has that number" {
  expect not is_allowed("mo", db => db.removals.put("d1", 1))
  expect not is_allowed("mo", db => {
    unlink(edit db, "dan")
    if each(false, true) { db.removals.put("d1", 2) } else { db.removals.remove("d1") }
  })

  misnumbered = Contest { ..waiting(), sign_in: each(none, some(1)) }
  expect not is_allowed("dan", db => put_contest(edit db, 3, misnumbered))
}

fn a_strangers(contest: Contest, manager_id: Str = "mo", at: Moment = Moment.epoch()) -> Contest {
  Contest { ..contest, stranger: rows.Stranger { email: "don@example.com", manager_id, at } }
}

// Removes Dan's sign-in, and leaves just these in place of the first visit's contest.
fn set_aside_first(edit db: State, contests: List<Contest>) {
  unlink(edit db, "dan")
  db.contests.remove(("d1", 1))
  db.set_aside.put(("d1", 1), Private("d1", contests))
}

test "only a manager sets a contest aside, and never on a record that was their own" {
  var start = sample_state()
  start.former_sign_ins.put(("max", "d1"), Moment.epoch())
  who = each("cy", "eve", "mo", "max")
  expect is_allowed(who, before: start, db => set_aside_first(edit db, [
    a_strangers(waiting(), manager_id: who),
  ])) == (who == "mo")
}

test "setting a contest aside loses nothing, and says who did it and when" {
  var start = sample_state()
  (earlier, upheld) = (a_strangers(waiting()), decided_by("max", verdict: :upheld))
  start.set_aside.put(("d1", 1), Private("d1", [earlier]))
  put_contest(edit start, 1, upheld)
  expect is_allowed("mo", before: start, db => set_aside_first(edit db, [
    earlier,
    a_strangers(upheld),
  ]))

  kept: List<Contest> = each(
    [earlier],
    [a_strangers(upheld)],
    [earlier, upheld],
    [earlier, a_strangers(waiting())],
    [earlier, a_strangers(upheld, manager_id: "max")],
    [earlier, a_strangers(upheld, at: Moment.epoch() - 1h)],
    [a_strangers(upheld), a_strangers(upheld)],
  )

  expect not is_allowed("mo", before: start, db => set_aside_first(edit db, kept))
  expect not is_allowed("mo", before: start, db => db.set_aside.remove(("d1", 1)))
}

test "a contest is only set aside as the sign-in that raised it is removed" {
  var relinked = sample_state()
  relinked.removals.put("d1", 1)
  expect not is_allowed("mo", before: relinked, db => set_aside_first(edit db, [
    a_strangers(waiting()),
  ]))
  expect not is_allowed("mo", db => {
    db.contests.remove(("d1", 1))
    db.set_aside.put(("d1", 1), Private("d1", [a_strangers(waiting())]))
  })
}

test "a canceled contest isn't set aside, and no other stays in place as a stranger's" {
  contest = each(waiting(), decided_by("mo", verdict: :upheld), decided_by("mo"))
  var start = sample_state()
  put_contest(edit start, 1, contest)
  is_moved = is_allowed("mo", before: start, db => set_aside_first(edit db, [a_strangers(contest)]))
  stays = is_allowed("mo", before: start, db => {
    unlink(edit db, "dan")
    put_contest(edit db, 1, a_strangers(contest))
  })

  expect stays == (contest == decided_by("mo")) and is_moved != stays
}

test "a mark isn't taken back once a contest of it has been set aside" {
  var start = sample_state()
  start.set_aside.put(("d1", 3), Private("d1", [a_strangers(waiting())]))
  expect not is_allowed("cy", before: start, db => db.visits.remove(("d1", 3)))
}

test "a contest from before sign-ins were numbered is the sign-in's if none has been removed since" {
  unnumbered = Contest { ..waiting(), sign_in: none }
  var db = sample_state()
  db.former_sign_ins.put(("eve", "d2"), Moment.epoch() + 1h)
  expect db.came_through_sign_in("d1", unnumbered)

  db.former_sign_ins.put(("ann", "d1"), Moment.epoch() - 1h)
  later_by = each(-1ms, 0ms, 1ms)
  db.former_sign_ins.put((each("dan", "don"), "d1"), Moment.epoch() + later_by)
  expect db.came_through_sign_in("d1", unnumbered) == (later_by < 0ms)

  // The clock may have been set back.
  db.remove_sign_in("dan", Moment.epoch() - 1h, is_in_use: true)
  expect not db.came_through_sign_in("d1", unnumbered)
}

// ## Canceling without a contest

fn put_cancellation(edit db: State, number: Int, manager_id: Str, at: Moment = Moment.epoch()) {
  db.cancellations.put(("d1", number), Private("d1", Cancellation {
    reason: "Wrong driver",
    manager_id,
    at,
  }))
}

test "only a manager cancels a mark, in their own name, and never on a record that was their own" {
  var start = sample_state()
  start.former_sign_ins.put(("max", "d1"), Moment.epoch())
  who = each("dan", "cy", "mo", "max")
  expect is_allowed(who, before: start, db => put_cancellation(edit db, 3, who)) == (who == "mo")
  expect not is_allowed("mo", db => put_cancellation(edit db, 3, "max"))
  expect not is_allowed("mo", db => put_cancellation(edit db, 3, "mo", at: Moment.epoch() - 1h))
}

test "only a mark that has no contest is canceled without one" {
  expect not is_allowed("mo", db => put_cancellation(edit db, each(1, 2, 4), "mo"))
}

test "a mark that's canceled without a contest stays so, and isn't contested or taken back" {
  var start = sample_state()
  put_cancellation(edit start, 3, "max")
  expect not is_allowed("mo", before: start, db => put_cancellation(edit db, 3, "mo"))
  expect not is_allowed("mo", before: start, db => db.cancellations.remove(("d1", 3)))
  expect not is_allowed("dan", before: start, db => put_contest(edit db, 3, waiting()))
  expect not is_allowed("cy", before: start, db => db.visits.remove(("d1", 3)))
}

// ## Arrivals

fn booked_by(clerk_id: Str) -> Arrival {
  Arrival { at: Moment.epoch(), clerk_id, plate: "ZZ 9", points: 3, precaution: :warned }
}

fn put_arrival(edit db: State, number: Int, arrival: Arrival, owner: Str = "d1") {
  db.arrivals.put(("d1", number), Private(owner, arrival))
}

fn with_dan_on_site() -> State {
  var sample = sample_state()
  put_arrival(edit sample, 4, booked_by("cy"))
  sample
}

test "only staff book a driver in, and never on a record that was their own" {
  var start = sample_state()
  start.former_sign_ins.put(("cleo", "d1"), Moment.epoch())
  who = each("dan", "eve", "cleo", "cy", "mo")
  expect is_allowed(who, before: start, db => put_arrival(edit db, 4, booked_by(who)))
    == (who is "cy" | "mo")
}

test "a driver is booked in for their next visit, in the clerk's own name, as it happens" {
  expect not is_allowed("cy", db => put_arrival(edit db, each(3, 5), booked_by("cy")))
  expect not is_allowed("cy", db => put_arrival(edit db, 4, booked_by("cleo")))
  expect not is_allowed("cy", db => put_arrival(edit db, 4, booked_by("cy"), owner: "d2"))
  expect not is_allowed("cy", db => db.arrivals.put(("d9", 1), Private("d9", booked_by("cy"))))
  backdated = Arrival { ..booked_by("cy"), at: Moment.epoch() - 1h }
  expect not is_allowed("cy", db => put_arrival(edit db, 4, backdated))
}

test "an arrival has the warning or the supervisor that its points call for" {
  points = each(2, 3, 5, 6)
  precaution: rows.Precaution = each(:not_needed, :warned, :supervised("Pat"))
  arrival = Arrival { ..booked_by("cy"), points, precaution }
  expect is_allowed("cy", db => put_arrival(edit db, 4, arrival))
    == ((points, precaution) is (2, :not_needed) | (3 | 5, :warned) | (6, :supervised(_)))
}

test "an arrival is never rewritten or dropped, and the rating before it stays" {
  (start, replated) = (with_dan_on_site(), Arrival { ..booked_by("cy"), plate: "AB 123" })
  expect not is_allowed("cy", before: start, db => put_arrival(edit db, 4, replated))
  expect not is_allowed("cy", before: start, db => db.arrivals.remove(("d1", 4)))
  expect not is_allowed("cy", before: start, db => db.visits.remove(("d1", 3)))
}

// Only rows that already have a gap can get this far.
test "a change that leaves an arrival further on than the next visit is refused" {
  var start = sample_state()
  start.visits.remove(("d1", 3))
  put_visit(edit start, 5, marked_by("cy"))
  expect not is_allowed("cy", before: start, db => put_arrival(edit db, 4, booked_by("cy")))
}

test "a rating has an arrival, or says what was due" {
  (is_on_site, due) = (each(true, false), each(none, some(policy.Handling.warning)))
  start = if is_on_site { with_dan_on_site() } else { sample_state() }
  expect is_allowed("cy", before: start, db => put_visit(edit db, 4, Visit {
    ..marked_by("cy"),
    due,
  })) == (is_on_site == (due is none))
}

fn closed_by(clerk_id: Str) -> Closing {
  Closing { arrival: booked_by("cy"), reason: "No order", clerk_id, at: Moment.epoch() }
}

fn close_fourth(edit db: State, closing: Closing, number: Int = 1) {
  db.arrivals.remove(("d1", 4))
  db.closings.put(("d1", 4, number), Private("d1", closing))
}

test "only staff close an arrival, and never on a record that was their own" {
  var start = with_dan_on_site()
  start.former_sign_ins.put(("cleo", "d1"), Moment.epoch())
  who = each("dan", "eve", "cleo", "cy", "mo")
  expect is_allowed(who, before: start, db => close_fourth(edit db, closed_by(who)))
    == (who is "cy" | "mo")
}

test "closing keeps the arrival whole, and says who did it and when" {
  closing = each(
    closed_by("cleo"),
    Closing { ..closed_by("cy"), at: Moment.epoch() - 1h },
    Closing { ..closed_by("cy"), arrival: Arrival { ..booked_by("cy"), points: 4 } },
  )

  expect not is_allowed("cy", before: with_dan_on_site(), db => close_fourth(edit db, closing))
}

test "only an arrival that's on site is closed, and then it's neither on site nor rated" {
  (start, closing) = (with_dan_on_site(), closed_by("cy"))
  var rated = copy start
  put_visit(edit rated, 4, marked_by("cy"))
  expect not is_allowed(
    "cy",
    before: each(sample_state(), rated),
    db => close_fourth(edit db, closing),
  )
  expect not is_allowed("cy", before: start, db => {
    close_fourth(edit db, closing)
    match each(1, 2, 3) {
      1 => put_arrival(edit db, 4, booked_by("cy"))
      2 => put_visit(edit db, 4, marked_by("cy"))
      else => close_fourth(edit db, closing, number: 2)
    }
  })
}

test "a closing is final, and the rating before it stays" {
  var start = with_dan_on_site()
  close_fourth(edit start, closed_by("cy"))
  reworded = Closing { ..closed_by("cy"), reason: "Wrong quarry" }
  expect not is_allowed("cy", before: start, db => close_fourth(edit db, reworded))
  expect not is_allowed("cy", before: start, db => db.closings.remove(("d1", 4, 1)))
  expect not is_allowed("cy", before: start, db => db.visits.remove(("d1", 3)))
}
