// A small property for scenes to start from, and what its people do. screen_helpers.tests has the
// helpers for its page.
import calls { Edit, Seen }
import time { Date }
import server/scenarios { Checkpoint, TestClient, wait }
import ../share/calendar { usual_week }
import ../share/crew { Holder, Profile }
import ../share/history { Job }
import ../share/ledger { Keys, Ledger }
import ../share/minutes { minute_of }
import ../share/rent { Rent }
import ../share/stop { Stop }
import ../share/working_hours { Week, latest_week, round_the_clock }
import ./account { signed_in }
import ./contests { Statement }
import ./crews
import ./hours
import ./keys
import ./people { invited }
import ./vacancies { Details }

// Olive works in the office, Pat is a painter, and Cleo is a cleaner.
pub data Property {
  manager: TestClient,
  olive: TestClient,
  pat: TestClient,
  cleo: TestClient,
  painters: Text,
  cleaners: Text,
}

// It returns at 10:00 UTC on Monday, March 1, 2027.
pub fn new_property() -> Property {
  property = staffed_property("")
  wait(Clock.now().round_up(1h) - Clock.now())
  property
}

// This one works from 8:00 to 17:00 on weekdays.
pub fn working_property(zone: Str = "UTC") -> Property {
  property = new_property()
  property.set_week(usual_week(zone))
  property
}

pub fn Property.set_week(self, week: Week) {
  was = latest_week(@manager.send(Server.hours.list())) else round_the_clock
  _ = @manager.send(Server.hours.set_week(Edit.of(was, week)))
}

pub fn march(day: Int) -> Date { Date.of(2027, 3, day) else panic("March has that day") }

// The time is in UTC, as in "16:00".
pub fn in_march(day: Int, clock: Str) -> Moment {
  march(day).at(time.TimeOfDay.parse(clock) else panic("it's a time of day"))
}

// The hours are counted from the midnight that begins March 1.
pub fn at_hour(hour: Int) -> Moment { in_march(1, "00:00") + 1h * hour }

pub fn wait_until(day: Int, clock: Str) { wait(in_march(day, clock) - Clock.now()) }

// `suffix` goes after each name, so that one server can have two of these.
pub fn staffed_property(suffix: Str) -> Property {
  manager = signed_in("manager")
  painters = manager.send(Server.crews.add(Profile {
    name: "Painters{suffix}",
    color: :pink,
    work: "Paint",
    allowance: 10,
  }))

  cleaners = manager.send(Server.crews.add(Profile {
    name: "Cleaners{suffix}",
    color: :cyan,
    work: "Clean",
    allowance: 4,
  }))

  (olive, _) = invited("olive{suffix}", :office)
  (pat, _) = invited("pat{suffix}", :crew, painters)
  (cleo, _) = invited("cleo{suffix}", :crew, cleaners)
  Property { manager, olive, pat, cleo, painters, cleaners }
}

pub fn Property.usual_jobs(self) -> List<Job> {
  [
    Job { crew_id: @painters, work: "Paint", allowance: 10 },
    Job { crew_id: @cleaners, work: "Clean", allowance: 4 },
  ]
}

// The usual rent comes to $3 an hour.
pub fn Property.move_out(self, unit: Str, ago: Duration = 0s, rent: Rent = 2_160) -> Text {
  @olive.send(Server.vacancies.open(Details { unit, rent }, Clock.now() - ago, @usual_jobs()))
}

pub fn Property.ledger(self, id: Str) -> Ledger {
  Ledger.of(@manager.send(Server.vacancies.one(id)).history)
}

// The office does this, unless someone else is named.
pub fn Property.correct_move_out(self, id: Str, to: Moment, by: TestClient? = none) {
  seen = Seen.of(@ledger(id).moved_out)
  (by else @olive).send(
    Server.vacancies.correct_move_out(id, seen, to, "The keys were in the drop box")
  )
}

pub type Side = office | painters | cleaners

pub fn Property.holder(self, side: Side) -> Holder {
  match side {
    :office => :office
    :painters => :crew(@painters)
    :cleaners => :crew(@cleaners)
  }
}

fn Property.person(self, side: Side) -> TestClient {
  match side {
    :office => @olive
    :painters => @pat
    :cleaners => @cleo
  }
}

// The minutes charged so far to the office, the painters and the cleaners.
pub fn Property.shares(self, id: Str) -> List<Int> {
  shares = @ledger(id).shares(minute_of(Clock.now()))
  Side.all.map(side => shares.get(@holder(side)) else 0)
}

pub fn Property.keys(self, id: Str) -> Seen<Keys> { Seen.of(@ledger(id).keys(id)) }

pub fn Property.offer(self, id: Str, from: Side, to: Side) {
  @person(from).send(Server.keys.offer(@keys(id), @holder(to), ""))
}

pub fn Property.pass(self, id: Str, from: Side, to: Side) {
  @offer(id, from, to)
  @person(to).send(Server.keys.accept(@keys(id)))
}

// The office does this, unless someone else is named.
pub fn Property.move_in(self, id: Str, at: Moment, by: TestClient? = none) {
  (by else @olive).send(Server.vacancies.move_in(@keys(id), at))
}

pub fn Property.strike_out(self, id: Str) {
  @manager.send(Server.vacancies.strike_out(@keys(id), "Entered twice"))
}

pub fn Property.put_back(self, id: Str, stop: Stop) {
  @manager.send(Server.vacancies.put_back(@keys(id), stop, "A mix-up"))
}

// Says that the time from `from` to `to` was that side's.
pub fn Property.statement(self, from: Moment, to: Moment, whose: Side) -> Statement {
  Statement { from, to, whose: @holder(whose), reason: "The stove was late" }
}

// The painters do this.
pub fn Property.contest(self, id: Str, from: Moment, to: Moment, whose: Side) {
  @pat.send(Server.contests.raise(id, @statement(from, to, whose)))
}

pub fn Property.rule(self, id: Str, number: Int, from: Moment, to: Moment, whose: Side) {
  @manager.send(Server.contests.rule(id, number, @statement(from, to, whose)))
}

pub fn Property.reassign(self, id: Str, from: Moment, to: Moment, whose: Side) {
  @manager.send(Server.contests.reassign(id, @statement(from, to, whose)))
}

// How many mails the manager, the office, the painter and the cleaner have each had.
pub fn mail_counts(since: Checkpoint) -> List<Int> {
  ["manager", "olive", "pat", "cleo"].map(
    name => Int(since.outgoing_calls("MAIL {name}@example.com").size)
  )
}

// ## Vacancies that several files start from

// The tenant moved out on Tuesday at 9:00, and the painters got the keys at 12:00. It's now 15:00.
pub fn painted_on_tuesday(property: Property) -> Text {
  wait_until(2, "09:00")
  id = property.move_out("Maple 1")
  wait_until(2, "12:00")
  property.pass(id, :office, :painters)
  wait_until(2, "15:00")
  id
}

// The painters take Maple 1 on Friday the 5th at 8:00, and offer it to the cleaners at `offered`.
pub fn painted_on_friday(property: Property, offered: Str = "16:00") -> Text {
  wait_until(5, "08:00")
  id = property.move_out("Maple 1")
  property.pass(id, :office, :painters)
  wait_until(5, offered)
  property.offer(id, :painters, :cleaners)
  id
}

// Oak 2, at $3 an hour: office 4h, painters 12h, cleaners 3h, and then a move-in.
// Maple 1, at $2 an hour: office 5h, painters 3h and counting. Its keys have been on offer for 2h.
// This returns at 7:00 on March 2.
pub fn two_turnovers() -> Property {
  property = new_property()
  oak = property.move_out("Oak 2", ago: 4h)
  property.pass(oak, :office, :painters)
  wait(12h)
  property.pass(oak, :painters, :cleaners)
  wait(3h)
  property.move_in(oak, Clock.now())

  wait(3h)
  maple = property.move_out("Maple 1", ago: 5h, rent: 1_440)
  property.pass(maple, :office, :painters)
  wait(1h)
  property.offer(maple, :painters, :cleaners)
  wait(2h)
  property
}
