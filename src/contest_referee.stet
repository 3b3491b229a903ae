// The referee's decisions on contests and rulings. Each returns why not, or none if it's allowed.
import ../share/crew { Holder }
import ../share/history { Attribution }
import ../share/ledger { Ledger }
import ../share/minutes { Minute, Span }
import ./referee { no_job }

const settled = "That contest has already been settled."

pub fn contest_refusal(ledger: Ledger, side: Holder, plea: Attribution, now: Minute) -> Text? {
  claim if result is none {
    every minute in plea.span.from..plea.span.to { ledger.timeline.charged_at(minute) == side }
  }

  if side is :office { return "Only a crew can contest time." }
  if misfit(ledger, plea, now) is some(reason) { return reason }
  if not ledger.timeline.charges_all(plea.span, side) {
    return "You can only contest time that's charged to your crew."
  }

  if plea.whose == side { return "Say who else the time belongs to." }
  if ledger.contests.any(
    it => it.by == side and it.outcome is not :dropped and it.plea.span.overlaps(plea.span)
  ) {
    return "Your crew has already contested some of that time."
  }

  none
}

pub fn drop_refusal(ledger: Ledger, side: Holder, number: Int) -> Text? {
  contest = ledger.open_contest(number) else return settled
  if contest.by != side { return "Only the crew that raised a contest can drop it." }
  none
}

pub fn ruling_refusal(ledger: Ledger, number: Int, ruling: Attribution, now: Minute) -> Text? {
  claim if result is none {
    ledger.contests.get(number) is some(it)
      and it.outcome is :open
      and it.plea.span.contains(ruling.span)
  }

  contest = ledger.open_contest(number) else return settled
  if not contest.plea.span.contains(ruling.span) {
    return "A ruling has to stay within the time that was contested."
  }

  misfit(ledger, ruling, now)
}

pub fn reassignment_refusal(ledger: Ledger, ruling: Attribution, now: Minute) -> Text? {
  if misfit(ledger, ruling, now) is some(reason) { return reason }
  if ledger.is_contested(ruling.span) {
    return "Some of that time is contested. Rule on the contest first."
  }

  if ledger.timeline.charges_all(ruling.span, ruling.whose) {
    return "That time is already theirs."
  }

  none
}

fn misfit(ledger: Ledger, stated: Attribution, now: Minute) -> Text? {
  if stated.span.from < ledger.moved_out or stated.span.to > ledger.end(now) {
    return "The apartment wasn't empty for all of that time."
  }

  if not ledger.parties().has(stated.whose) { return no_job }
  none
}
