// The people in a scene. Each has the address NAME@example.com, and the password "a-password".
import test_tabs { BrowserTab }
import server/scenarios {
  Checkpoint, TestClient, anonymous, as_user, becomes_true, checkpoint, last_as_reply,
}
import ../account
import ../drivers { Details }
import ../people
import ../reset
import ../roles { Role }
import ../sign_ins

// ## Accounts

// The settings in `play` add this manager.
pub fn as_manager() -> TestClient { signed_in("manager") }

// Returns someone whom the manager has invited, and their account's id.
pub fn invited(name: Str, role: Role) -> (TestClient, Text) {
  (manager, since) = (as_manager(), checkpoint())
  manager.send(Server.people.invite(name, "{name}@example.com", role))
  anonymous().send(Server.reset.set_password(mailed_code(name, since), "a-password"))
  (signed_in(name), id_of(manager, name))
}

pub fn new_clerk(name: Str) -> TestClient { invited(name, :clerk).0 }

pub fn id_of(manager: TestClient, name: Str) -> Text {
  everyone = manager.send(Server.people.list())
  copy (everyone.first_where(it => it.email == "{name}@example.com") else panic("not listed")).id
}

pub fn signed_in(name: Str) -> TestClient {
  signing_in = Server.account.sign_in("{name}@example.com", "a-password")
  as_user(name).with_login(anonymous().post_call(signing_in))
}

pub fn sign_in_by_form(tab: BrowserTab, name: Str, password: Str) {
  tab.type("Email", "{name}@example.com")
  tab.type("Password", password)
  tab.click("Sign in")
}

// Returns the code in the newest mail to them, which starts with a link that ends in it.
pub fn mailed_code(name: Str, since: Checkpoint) -> Text {
  to_them: Text = "MAIL {name.lower_ascii()}@example.com"
  expect becomes_true(20s, () => not since.outgoing_calls(to_them).is_empty())
  line = copy last_as_reply(since.outgoing_calls(to_them)).body.lines()[0]
  Text(line.cut('#').1 else line)
}

// ## Drivers

// Returns the driver's id.
pub fn add_driver(clerk: TestClient, name: Str, plate: Str = "AB 123") -> Text {
  clerk.send(Server.drivers.add(Details { name, haulier: "Tor Haulage", plate }))
}

// Returns a driver who has been listed and has signed in, and their record's id.
pub fn new_driver(clerk: TestClient, name: Str) -> (TestClient, Text) {
  id = add_driver(clerk, name)
  (new_sign_in(clerk, id, name), id)
}

// Gives the record to a new address, and returns whoever has signed in with it.
pub fn new_sign_in(clerk: TestClient, driver_id: Str, name: Str) -> TestClient {
  since = checkpoint()
  clerk.send(Server.sign_ins.give(driver_id, "{name}@example.com"))
  anonymous().send(Server.reset.set_password(mailed_code(name, since), "a-password"))
  signed_in(name)
}
