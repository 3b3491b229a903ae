import random
import ../share/history { Attribution, Event, Job }
import ../share/minutes { Minute, Span }

const painters = Holder.crew("painters")
const cleaners = Holder.crew("cleaners")

fn new_ledger() -> Ledger {
  Ledger {
    moved_out: 0,
    jobs: [
      Job { crew_id: "painters", work: "Paint", allowance: 24 },
      Job { crew_id: "cleaners", work: "Clean", allowance: 8 },
    ],
  }
}

// Adds the entry if it's allowed, and returns "ok" or the refusal.
fn attempt(edit ledger: Ledger, at: Minute, side: Holder, event: Event) -> Text {
  entry = Entry { at, by: "Someone", side, event }
  if refusal(ledger, entry) is some(reason) { return reason }
  ledger.apply(entry)
  "ok"
}

fn offer(to: Holder) -> Event { :offered(to, "", 2) }

// The painters have had the keys since minute 10.
fn being_painted() -> Ledger {
  var ledger = new_ledger()
  expect attempt(edit ledger, 5, :office, offer(painters)) == "ok"
  expect attempt(edit ledger, 10, painters, :accepted) == "ok"
  ledger
}

test "the sender is charged until the receiver accepts" {
  var ledger = being_painted()
  expect attempt(edit ledger, 40, painters, offer(cleaners)) == "ok"
  expect ledger.shares(60).values() == [10, 50]
  expect attempt(edit ledger, 70, cleaners, :accepted) == "ok"
  expect ledger.shares(100).values() == [10, 60, 30]
}

test "keys that are sent back or withdrawn never left the sender" {
  var ledger = being_painted()
  (side, event) = each((cleaners, Event.sent_back("Wet paint")), (painters, Event.withdrawn))
  expect attempt(edit ledger, 40, painters, offer(cleaners)) == "ok"
  expect attempt(edit ledger, 50, side, event) == "ok"
  expect attempt(edit ledger, 60, cleaners, :accepted) == no_offer
  expect ledger.shares(100).values() == [10, 90]
}

test "keys are offered once, by their holder, to someone else who has a job there" {
  var ledger = being_painted()
  expect attempt(edit ledger, 20, :office, offer(cleaners)) == "You don't have these keys."
  expect attempt(edit ledger, 20, painters, offer(painters)) == "You already have these keys."
  expect attempt(edit ledger, 20, painters, offer(:crew("roofers"))) == no_job
  expect attempt(edit ledger, 20, painters, offer(:office)) == "ok"
  expect attempt(edit ledger, 20, painters, offer(cleaners)) == "These keys are already on offer."
}

test "a recall ends an offer, and starts the office's clock" {
  var ledger = being_painted()
  expect attempt(edit ledger, 20, painters, offer(cleaners)) == "ok"
  expect attempt(edit ledger, 30, :office, :recalled("Leak")) == "ok"
  expect ledger.handoff is none and ledger.shares(100).values() == [80, 20]
  expect attempt(edit ledger, 40, :office, :recalled("Leak"))
    == "The office already has these keys."
}

type Deed =
  | offer
  | accept
  | send_back
  | withdraw
  | recall
  | contest
  | drop_contest
  | rule
  | reassign
  | drop_job

fn event_for(deed: Deed, other: Holder, span: Span, contest: Int) -> Event {
  stated = Attribution { span, whose: other, reason: "Because" }
  match deed {
    :offer => offer(other)
    :accept => :accepted
    :send_back => :sent_back("Because")
    :withdraw => :withdrawn
    :recall => :recalled("Because")
    :contest => :contested(stated)
    :drop_contest => :contest_dropped(contest)
    :rule => :ruled(contest, stated)
    :reassign => :reassigned(stated)
    :drop_job => :job_dropped("cleaners")
  }
}

// The model writes down whose each minute is as it passes, as someone with a chess clock would.
test "whatever anyone tries, the rows of the shares table match a chess clock" (seed: u32) {
  sides = [Holder.office, painters, cleaners]
  var dice = random.new(seed), ledger = new_ledger()
  var holder = Holder.office, charged = List.filled(12, Holder.office)
  for _ in 0..150 {
    charged.grow_by(dice.below(2), holder)
    from = charged.size - 1 - dice.below(10)
    span = Span { from, to: from + 1 + dice.below(3) }
    (side, other) = (copy sides[dice.below(3)], copy sides[dice.below(3)])
    event = event_for(Deed.all[dice.below(Deed.all.size)], other, span, ledger.contests.size - 1)
    if attempt(edit ledger, charged.size, side, event) != "ok" { continue }
    match event {
      :accepted => holder = side
      :recalled(_) => holder = :office
      :ruled(..) | :reassigned(_) => for minute in span.from..span.to { charged[minute] = other }
      else => {}
    }
  }

  shares = ledger.shares(charged.size)
  rows = ledger.parties().map(party => shares.get(party) else 0)
  expect rows == ledger.parties().map(party => Int(charged.count(it => it == party)))
  expect rows.sum() == charged.size
  for contest in ledger.open_contests() {
    expect charged[contest.plea.span.from..contest.plea.span.to].all(it => it == contest.by)
  }
}
