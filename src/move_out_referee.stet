// Correcting a move-out puts the minutes between the two times on the clock, or takes them off. The
// office may do that to its own time, but not to any that the manager has ruled on.
import ../share/crew { Holder }
import ../share/ledger { Ledger }
import ../share/minutes { Minute, Span }

// Returns why the move-out can't go from `was` to `to`, or none if it can.
pub fn correction_refusal(
  ledger: Ledger,
  side: Holder,
  was: Minute,
  to: Minute,
  now: Minute,
) -> Text? {
  if side is not :office { return "Only the office can correct a move-out." }
  if was != ledger.moved_out { return "That isn't the move-out as it stands." }
  if to == was { return "The move-out already has that time." }
  if to > now { return "The move-out can't be in the future." }
  if to > (ledger.ended() else now) { return "The move-out can't be after the move-in." }
  if ledger.timeline.turns.any(turn => turn.since < to) {
    return "A crew had accepted the keys before that, and the clock has to start with them in the office."
  }

  if ledger.open_contests().any(contest => contest.plea.span.from < to) {
    return "Some of the time before that is contested. The manager has to rule on it first."
  }

  none
}

// Whether the manager has ruled on any time between the move-out and `to`.
pub fn crosses_a_ruling(ledger: Ledger, to: Minute) -> Bool {
  crossed = Span.between(min(ledger.moved_out, to), max(ledger.moved_out, to)) else return false
  ledger.timeline.reassignments.any(moved => moved.span.overlaps(crossed))
    or ledger.contests.any(it => it.outcome is :ruled(_) and it.plea.span.overlaps(crossed))
}
