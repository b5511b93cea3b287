// These tests break each rule in `State.rules` on purpose. The mutations never do, so nothing else
// would notice if a rule were weakened or removed.

// Cy and Cleo are clerks, Mo is the manager, and everyone else is a driver.
table role_of(user_id: Str) -> Role {
  "cy" or "cleo" => :clerk
  "mo"           => :manager
  else           => :driver
}

fn driver_named(name: Name) -> Driver { Driver { name, haulier: "Tor Haulage", plate: "AB 123" } }

fn sample_state() -> State {
  var sample = State {}
  sample.drivers.insert("d1", driver_named("Dan"))
  sample
}

fn is_allowed(user_id: Str, make_edit: fn(edit State)) -> Bool {
  before = sample_state()
  var after = copy before
  var tx = saved_state.fake_tx(user_id, Moment.epoch(), role_of(user_id).rank())
  make_edit(edit after)
  saved_state.run_rules(before, after, edit tx)
  tx.broken_rule is none
}

test "only staff set someone else's name" {
  expect is_allowed(each("dan", "cy"), db => db.names.put("dan", "Dan"))
  expect not is_allowed("eve", db => db.names.put("dan", "Dan"))
}

test "only staff add or edit a driver, and none is removed" {
  id = each("d1", "new")
  expect is_allowed("cy", db => db.drivers.put(id, driver_named("Don")))
  expect not is_allowed("dan", db => db.drivers.put(id, driver_named("Don")))
  expect not is_allowed("mo", db => db.drivers.remove("d1"))
}

test "only a manager changes the policy" {
  expect is_allowed("mo", db => db.policy.warning_at = 1)
  expect not is_allowed(each("cy", "dan"), db => db.policy.warning_at = 1)
}
