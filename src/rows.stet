// The rows that the server saves. A form shows the message that follows each `where`.
import unicode
import server/private_rows { Private }
import server/store
import ./policy { Fault, Handling }
import ../share/spelling
import ./standing { Offense }

pub type Name = Text
  where not it.is_blank() and it.char_count() <= 100, "Enter a name of up to 100 characters."

// ## Drivers

pub type Plate = Text
  where not it.is_blank() and it.char_count() <= 16, "Enter a plate of up to 16 characters."

pub fn tidied_plate(plate: Plate) -> Plate {
  Plate.of(unicode.trim(plate).upper_ascii()) else plate
}

// A record follows the person. `plate` is only their usual truck's, which others may drive too.
pub data Driver { name: Name, haulier: Name, plate: Plate }

// Two entries that have the same identity would split one person's record in two.
pub fn Driver.identity(self) -> (Text, Text) { (spelling.key(@name), spelling.key(@haulier)) }

// A rule keeps identities apart. A unique index would refuse to load two that were saved when names
// were compared more strictly.
pub data DriverIndexes { identity: store.Index<(Text, Text)> }

pub DriverIndexes is store.Indexes<Text, Driver> {
  fn add_keys(edit self, _id: Text, driver: Driver) { @identity.add(driver.identity()) }
}

pub data SignInIndexes { driver: store.Index<Text> }

pub SignInIndexes is store.Indexes<Text, Text> {
  fn add_keys(edit self, _account_id: Text, driver_id: Text) { @driver.add_unique(driver_id) }
}

pub data FormerSignInIndexes { driver: store.Index<Text> }

pub FormerSignInIndexes is store.Indexes<(Text, Text), Moment> {
  fn add_keys(edit self, key: (Text, Text), _removed_at: Moment) { @driver.add(key.1) }
}

// ## Visits

// A driver's id, and the visit's number among theirs, from 1.
pub type VisitKey = (Text, Int)

pub type Note = Text where it.char_count() <= 500, "Keep it to 500 characters."

// `fault` is a copy, so a later change to the site's list doesn't rewrite anyone's record.
// `may_be_repeat` is false if it was given before there were repeats. Whether it is one isn't
// saved, since canceling an earlier mark can change that.
pub data Mark { fault: Fault, note: Note, may_be_repeat: Bool = false }

pub fn Mark.new(fault: Fault, note: Note = "") -> Mark { Mark { fault, note, may_be_repeat: true } }

pub fn Mark.offense(self, edit keys: spelling.Keys) -> Offense {
  Offense { fault: keys.of(@fault.name), points: @fault.points, may_be_repeat: @may_be_repeat }
}

// A visit that has no mark was clean. `due` is the handling just before one that was rated without
// an arrival. It's none if there was one, or if the visit was saved before there were arrivals.
pub data Visit { at: Moment, clerk_id: Text, mark: Mark?, due: Handling? = none }

// `unbooked` has those that say what was due, and `missed` those where that was more than usual.
pub data VisitIndexes {
  time: store.Index<Moment>,
  unbooked: store.Index<Moment>,
  missed: store.Index<Moment>,
}

pub VisitIndexes is store.Indexes<VisitKey, Private<Visit>> {
  fn add_keys(edit self, _key: VisitKey, stored: Private<Visit>) {
    visit = stored.read_for_index(@time)
    @time.add(visit.at)
    if visit.due is not none { @unbooked.add(visit.at) }
    if visit.due is some(:warning | :supervised) { @missed.add(visit.at) }
  }
}

// ## Contests

pub type Reason = Text
  where not it.is_blank() and it.char_count() <= 1_000, "Say why, in up to 1,000 characters."

pub type Verdict = upheld | canceled

pub data Decision { verdict: Verdict, reply: Note, manager_id: Text, at: Moment }

// A manager's word that the sign-in which had this address wasn't the driver's.
pub data Stranger { email: Text, manager_id: Text, at: Moment }

// It has the same key as its visit, so there's room for only one. `sign_in` is the record's
// `sign_in_number` when it was raised, and is none if that was before sign-ins were numbered.
pub data Contest {
  at: Moment,
  reason: Reason,
  decision: Decision? = none,
  sign_in: Int? = none,
  stranger: Stranger? = none,
}

pub fn Contest.is_canceled(self) -> Bool { @decision?.verdict is some(:canceled) }

pub data ContestIndexes { waiting: store.Index<Moment>, decided: store.Index<Moment> }

pub ContestIndexes is store.Indexes<VisitKey, Private<Contest>> {
  fn add_keys(edit self, _key: VisitKey, stored: Private<Contest>) {
    contest = stored.read_for_index(@waiting)
    if contest.decision is some(decision) {
      @decided.add(decision.at)
    } else {
      @waiting.add(contest.at)
    }
  }
}

// ## Marks that are canceled without a contest

pub type ShortReason = Text
  where not it.is_blank() and it.char_count() <= 500, "Say why, in up to 500 characters."

// It has the same key as its visit.
pub data Cancellation { reason: ShortReason, manager_id: Text, at: Moment }

pub data CancellationIndexes { time: store.Index<Moment> }

pub CancellationIndexes is store.Indexes<VisitKey, Private<Cancellation>> {
  fn add_keys(edit self, _key: VisitKey, stored: Private<Cancellation>) {
    @time.add(stored.read_for_index(@time).at)
  }
}

// ## Arrivals

// What the clerk did about a driver's handling. `supervised` has the supervisor's name.
pub type Precaution = not_needed | warned | supervised(Name)

pub table Precaution.handling(self) -> Handling {
  :not_needed    => :normal
  :warned        => :warning
  :supervised(_) => :supervised
}

// It has the same key as the visit that it's to be rated as, so there's room for only one. The
// driver is on site while there's no such visit, so neither a rating nor taking it back edits this.
pub data Arrival { at: Moment, clerk_id: Text, plate: Plate, points: Int, precaution: Precaution }

pub data ArrivalIndexes { booked: store.Index<Moment> }

pub ArrivalIndexes is store.Indexes<VisitKey, Private<Arrival>> {
  fn add_keys(edit self, _key: VisitKey, stored: Private<Arrival>) {
    @booked.add(stored.read_for_index(@booked).at)
  }
}

// The key that an arrival had, and its number among those that were closed with that key, from 1.
pub type ClosingKey = (Text, Int, Int)

// An arrival that was closed unrated, and who closed it, when and why.
pub data Closing { arrival: Arrival, reason: ShortReason, clerk_id: Text, at: Moment }

pub data ClosingIndexes { booked: store.Index<Moment> }

pub ClosingIndexes is store.Indexes<ClosingKey, Private<Closing>> {
  fn add_keys(edit self, _key: ClosingKey, stored: Private<Closing>) {
    @booked.add(stored.read_for_index(@booked).arrival.at)
  }
}
