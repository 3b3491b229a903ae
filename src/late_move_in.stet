// A move-in that's recorded late takes every later minute off the clock. The office may do that to
// its own time, but taking much of a crew's would be as good as reassigning it.
import ../share/ledger { Ledger }
import ../share/minutes { Minute }

// This is time enough to show a tenant in, and get back to the desk.
const grace_minutes = 60

// Returns why it takes the manager to date a move-in `at` that minute, or none if the office may.
pub fn needs_manager(ledger: Ledger, at: Minute, now: Minute) -> Text? {
  claim if result is none { is_harmless(ledger, at, now) }

  // Where nothing has been disputed, the office may go back to when it got the keys, or by an hour
  // within a crew's turn.
  claim if ledger.contests.is_empty() and ledger.timeline.reassignments.is_empty() {
    (result is none)
      == (at >= ledger.held_since() and (ledger.holder() is :office or now - at <= 60))
  }

  if at < ledger.held_since() {
    return "The keys changed hands after that, so only the manager can record it."
  }

  if ledger.timeline.reassignments.any(moved => moved.span.to > at)
      or ledger.contests.any(it => it.outcome is :ruled(_) and it.plea.span.to > at) {
    return "Some of the time after that has been ruled on, so only the manager can record it."
  }

  if ledger.holder() is not :office and now - at > grace_minutes {
    return "That takes over an hour off a crew's clock, so only the manager can record it."
  }

  none
}

// Of the minutes that are taken away, the manager has ruled on none, and only those of the last
// hour can be a crew's.
pub spec fn is_harmless(ledger: Ledger, at: Minute, now: Minute) -> Bool {
  every minute in at..now {
    (ledger.timeline.charged_at(minute) is :office or minute >= now - 60)
      and not ledger.timeline.reassignments.any(moved => moved.span.has(minute))
      and not ledger.contests.any(it => it.outcome is :ruled(_) and it.plea.span.has(minute))
  }
}
