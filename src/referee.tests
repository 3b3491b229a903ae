import random
import time
import ../share/history { Attribution, Event, History, Job }
import ../share/minutes { Minute, Span }
import ../share/scores
import ../share/working_hours { Amendment, Change, Week }
import ./rules
import ../share/calendar { Calendar, open_between }

const painters = Holder.crew("painters")
const cleaners = Holder.crew("cleaners")

fn new_ledger() -> Ledger {
  Ledger {
    moved_out: 0,
    jobs: [
      Job { crew_id: "painters", work: "Paint", allowance: 24 },
      Job { crew_id: "cleaners", work: "Clean", allowance: 8 },
    ],
  }
}

// Adds the entry if it's allowed, and returns "ok" or the refusal.
fn attempt(edit ledger: Ledger, at: Minute, side: Holder, event: Event) -> Text {
  entry = Entry { at, by: "Someone", side, event }
  if refusal(ledger, entry) is some(reason) { return reason }
  ledger.apply(entry)
  "ok"
}

fn offer(to: Holder) -> Event { :offered(to, "", 2) }

// The painters have had the keys since minute 10.
fn ledger_with_painters() -> Ledger {
  var ledger = new_ledger()
  expect attempt(edit ledger, 5, :office, offer(painters)) == "ok"
  expect attempt(edit ledger, 10, painters, :accepted) == "ok"
  ledger
}

test "the sender is charged until the receiver accepts" {
  var ledger = ledger_with_painters()
  expect attempt(edit ledger, 40, painters, offer(cleaners)) == "ok"
  expect ledger.shares(60).values() == [10, 50]
  expect attempt(edit ledger, 70, cleaners, :accepted) == "ok"
  expect ledger.shares(100).values() == [10, 60, 30]
}

test "keys that are sent back or withdrawn never left the sender" {
  var ledger = ledger_with_painters()
  (side, event) = each((cleaners, Event.sent_back("Wet paint")), (painters, Event.withdrawn))
  expect attempt(edit ledger, 40, painters, offer(cleaners)) == "ok"
  expect attempt(edit ledger, 50, side, event) == "ok"
  expect attempt(edit ledger, 60, cleaners, :accepted) == no_offer
  expect ledger.shares(100).values() == [10, 90]
}

test "keys are offered once, by their holder, to someone else who has a job there" {
  var ledger = ledger_with_painters()
  expect attempt(edit ledger, 20, :office, offer(cleaners)) == "You don't have these keys."
  expect attempt(edit ledger, 20, painters, offer(painters)) == "You already have these keys."
  expect attempt(edit ledger, 20, painters, offer(:crew("roofers"))) == no_job
  expect attempt(edit ledger, 20, painters, offer(:office)) == "ok"
  expect attempt(edit ledger, 20, painters, offer(cleaners)) == "These keys are already on offer."
}

test "a recall ends an offer, and starts the office's clock" {
  var ledger = ledger_with_painters()
  expect attempt(edit ledger, 20, painters, offer(cleaners)) == "ok"
  expect attempt(edit ledger, 30, :office, :recalled("Leak")) == "ok"
  expect ledger.handoff is none and ledger.shares(100).values() == [80, 20]
  expect attempt(edit ledger, 40, :office, :recalled("Leak"))
    == "The office already has these keys."
}

test "an older history, which has `:reopened` after a strike-out, still has its clock running" {
  var ledger = ledger_with_painters()
  for event in [Event.moved_in(20), Event.voided("Oops"), Event.reopened("No mistake")] {
    ledger.apply(Entry { at: 30, by: "Manager", side: :office, event })
  }

  expect ledger.status is :empty and ledger.shares(100).values() == [10, 90]
}

test "if an older history dropped a crew that a contest names, its job can be added back" {
  var ledger = ledger_with_painters()
  plea = Attribution { span: Span { from: 10, to: 20 }, whose: cleaners, reason: "Their mess" }
  expect attempt(edit ledger, 30, painters, :contested(plea)) == "ok"
  ledger.apply(Entry { at: 40, by: "Olive", side: :office, event: :job_dropped("cleaners") })
  expect attempt(edit ledger, 50, :office, :ruled(0, plea)) == no_job
  expect attempt(edit ledger, 50, :office, :job_added(new_ledger().jobs[1])) == "ok"
  expect attempt(edit ledger, 50, :office, :ruled(0, plea)) == "ok"
  expect ledger.share_rows(60) == [40, 10, 10]
}

// ## Random histories

// Returns an event of each kind, about the last few minutes before `now`.
fn possible_events(edit dice: random.Rng, ledger: Ledger, now: Minute) -> List<Event> {
  from = now - 1 - dice.below(10)
  other = copy sides[dice.below(sides.size)]
  span = Span { from, to: from + 1 + dice.below(3) }
  stated = Attribution { span, whose: other, reason: "Because" }
  number = ledger.contests.size - 1 - dice.below(2)
  contested = ledger.contests.get(number)?.plea.span else span
  ruled_on = Span.between(contested.from + dice.below(2), contested.to) else span
  crew_id = crew_ids[dice.below(crew_ids.size)]
  job = Job { crew_id, work: "Mend", allowance: 1 + dice.below(9) }
  [
    offer(other),
    :accepted,
    :sent_back("Because"),
    :withdrawn,
    :recalled("Because"),
    :moved_in(span.to),
    :voided("Because"),
    :reopened("Because"),
    :job_added(job),
    :job_dropped(crew_id),
    :allowance_changed(ledger.job_of(:crew(crew_id)) else job, job.allowance, "Because"),
    :contested(stated),
    :contest_dropped(number),
    :ruled(number, Attribution { ..stated, span: ruled_on }),
    :reassigned(stated),
    :restored("Because"),
    :move_out_corrected(ledger.moved_out, dice.below(16), "Because"),
  ]
}

const kinds_of_event = 17
const crew_ids: List<Text> = ["painters", "cleaners", "roofers"]
const sides: List<Holder> = [:office, painters, cleaners, :crew("roofers")]

// The model writes down whose each minute is as it passes, as someone with a chess clock would. It
// keeps writing after it's stopped, in case the vacancy is put back.
type ChessClock {
  holder: Holder = :office,
  held: List<Holder> = [],
  charged: List<Holder> = [],
  moved_out: Int = 0,
  moved_in: Int? = none,
  struck_out: Int? = none,
  allowances: Map<Text, Int> = Map(),
  changed_by_manager: Set<Text> = Set(),
  first_accepted: Int? = none,
  ever_offered: Set<Holder> = Set(),
  ever_given_time: Set<Holder> = Set(),
  named: List<Holder?> = [],  // whom each contest names, until it's settled
  contested: List<Span> = [],
  ruled_on: Set<Int> = Set(),
}

fn ChessClock.tick(edit self, count: Int) {
  @held.grow_by(count, @holder)
  @charged.grow_by(count, @holder)
}

fn ChessClock.note(edit self, side: Holder, event: Event) {
  match event {
    :offered(to, _, _) => _ = @ever_offered.add(to)
    :accepted => {
      @holder = side
      @first_accepted = @first_accepted else @held.size
    }
    :recalled(_) => @holder = :office
    :moved_in(at) => @moved_in = at
    :move_out_corrected(_, to, _) => @moved_out = to
    :reopened(_) => @moved_in = none
    :voided(_) => @struck_out = @charged.size
    :restored(_) => @struck_out = none
    :job_added(job) => @allowances[job.crew_id] = job.allowance
    :job_dropped(crew_id) => {
      _ = @allowances.swap_remove(crew_id)
      _ = @changed_by_manager.swap_remove(crew_id)
    }
    :allowance_changed(job, hours, _) => {
      @allowances[job.crew_id] = hours
      _ = @changed_by_manager.add(job.crew_id)
    }
    :contested(plea) => {
      @named.push(plea.whose)
      @contested.push(plea.span)
    }
    :contest_dropped(number) => @named[number] = none
    :ruled(number, ruling) => {
      @named[number] = none
      for minute in @contested[number].from..@contested[number].to { _ = @ruled_on.add(minute) }
      @give(ruling)
    }
    :reassigned(ruling) => @give(ruling)
    :sent_back(_) | :withdrawn => {}
  }
}

fn ChessClock.give(edit self, ruling: Attribution) {
  _ = @ever_given_time.add(ruling.whose)
  for minute in ruling.span.from..ruling.span.to {
    @charged[minute] = ruling.whose
    _ = @ruled_on.add(minute)
  }
}

fn ChessClock.allows_drop(self, crew_id: Text) -> Bool {
  owner = Holder.crew(crew_id)
  if @moved_in is not none or @struck_out is not none { return false }
  if @ever_offered.has(owner) or @ever_given_time.has(owner) { return false }
  @allowances.has(crew_id) and not @named.has(some(owner))
}

fn ChessClock.allows_correction(self, side: Holder, to: Int) -> Bool {
  if side is not :office or @struck_out is not none or to == @moved_out { return false }
  to <= (@moved_in else @held.size)
    and to <= (@first_accepted else to)
    and every number, span in @contested { @named[number] is none or to <= span.from }
}

// A random history lasts for the first few hours of 1970, and the hours change four times in those.
fn changing_hours() -> Calendar {
  today = time.date(Moment.epoch())
  changes: List<(Minute, Change)> = [
    (15, :week_set(Week { zone: "UTC", days: List.filled(7, open_between(30, 70)) })),
    (90, :week_set(Week { zone: "Asia/Tokyo", days: List.filled(7, open_between(640, 720)) })),
    (130, :date_closed(today)),
    (150, :date_opened(today)),
  ]

  Calendar.of(changes.map(((at, change)) => Amendment { at, by: "Someone", change }))
}

fn is_in_those_hours(minute: Int) -> Bool { minute is 0..=14 | 30..=69 | 100..=129 | 150..=179 }

fn ChessClock.expect_to_match(self, ledger: Ledger, hours: Calendar) {
  now = @charged.size
  (start, end) = (@moved_out, (@moved_in else @struck_out) else now)
  stretches = ledger.stretches(now)
  expect stretches.flat_map(it => List.filled(it.span.length(), it.held_by)) == @held[start..end]
  expect stretches.flat_map(it => List.filled(it.span.length(), it.charged_to))
    == @charged[start..end]

  rows = ledger.share_rows(now)
  expect rows == ledger.parties().map(party => Int(@charged[start..end].count(it => it == party)))
  expect rows.sum() == end - start

  for score in scores.of_jobs(ledger, hours, now) {
    var counted = 0
    for minute in start..end {
      if @charged[minute] == :crew(score.job.crew_id) and is_in_those_hours(minute) { counted += 1 }
    }

    expect score.used == counted
  }

  expect ledger.holder() == @holder
  expect Map.of(ledger.jobs, job => (job.crew_id, Int(job.allowance))) == @allowances
  for receiver in @ever_offered { expect ledger.parties().has(receiver) }
  for contest in ledger.open_contests() {
    span = contest.plea.span
    expect start <= span.from and span.to <= end
    expect @charged[span.from..span.to].all(it => it == contest.by)
  }
}

// However late a move-in is recorded, each job ends as it would have if that had been done on time.
fn expect_lateness_to_change_no_job(past: History, moved_in: Minute) {
  var prompt = past.recorded_by(moved_in)
  prompt.entries.push(Entry {
    at: moved_in,
    by: "Someone",
    side: :office,
    event: :moved_in(moved_in),
  })

  expected = scores.of_jobs(Ledger.of(prompt), changing_hours(), moved_in)
  for score in scores.of_jobs(Ledger.of(past), changing_hours(), past.latest()) {
    same_job = expected.first_where(it => it.job.crew_id == score.job.crew_id)
    expect score.stage == (same_job?.stage else :waiting)
  }
}

// Has anyone try anything, and checks each entry that the referee lets in. Returns their kinds.
fn play_random_history(seed: u32) -> Set<Int> {
  var dice = random.new(seed), ledger = new_ledger(), model = ChessClock {}, kinds = Set<Int>()
  var past = History { moved_out: 0, jobs: ledger.jobs }
  for job in past.jobs { model.allowances[job.crew_id] = job.allowance }
  model.tick(12)
  hours = changing_hours()
  for _ in 0..1_000 {
    if dice.below(5) == 0 { model.tick(1) }
    (now, kind) = (model.charged.size, dice.below(kinds_of_event))
    event = copy possible_events(edit dice, ledger, now)[kind]

    // These are nearly always allowed, and would crowd out the rest.
    if event is :moved_in(_) | :voided(_) | :recalled(_) and dice.below(8) > 0 { continue }
    likely = copy if event is :accepted { ledger.handoff?.to else :office } else { model.holder }
    side = copy if dice.below(2) == 0 { likely } else { sides[dice.below(sides.size)] }
    entry = Entry { at: now, by: "Someone", side, event }
    if event is :job_dropped(crew_id) {
      expect (refusal(ledger, entry) is none) == model.allows_drop(crew_id)
      expect rules.takes_the_manager(ledger, entry) == model.changed_by_manager.has(crew_id)
    }

    if event is :move_out_corrected(was, to, _) {
      expect (refusal(ledger, entry) is none) == model.allows_correction(side, to)
      expect rules.takes_the_manager(ledger, entry)
        == any minute in min(was, to)..max(was, to) { model.ruled_on.has(minute) }
    }

    if refusal(ledger, entry) is not none { continue }

    past.entries.push(entry)
    ledger = Ledger.of(past)
    model.note(entry.side, event)
    model.expect_to_match(ledger, hours)
    if event is :moved_in(at) { expect_lateness_to_change_no_job(past, at) }
    _ = kinds.add(kind)
  }

  kinds
}

test "whatever anyone tries, the strip and the shares table match a chess clock" (seed: u32) {
  _ = play_random_history(seed)
}

test "every kind of event comes up in most random histories" {
  played = List.filled_by(20, seed => play_random_history(u32(seed)))
  for kind in 0..kinds_of_event { expect played.count(kinds => kinds.has(kind)) > 10 }
}
