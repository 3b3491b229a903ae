// The reasons why an entry can't be added to a vacancy's history, given where that vacancy stands.
// `refusal` gives those that hold for everyone, and `needs_manager` those that don't hold for her.
// The referee sees which side an entry is for, and leaves its writer's role to access.stet.
import ../share/crew { Holder }
import ../share/history { Attribution, Entry, Job }
import ../share/ledger { Ledger }
import ../share/minutes { Minute, Span, forever }

// Returns why the entry can't be added, or none if it can.
pub fn refusal(ledger: Ledger, entry: Entry) -> Text? {
  // The receiver can always answer a handoff, and the sender can always withdraw it. Nobody else
  // can.
  claim if entry.event is :accepted | :sent_back(_) {
    (result is none) == (ledger.status is :empty and ledger.handoff?.to == entry.side)
  }

  claim if entry.event is :withdrawn {
    (result is none)
      == (ledger.status is :empty and ledger.handoff is not none and ledger.holder() == entry.side)
  }

  claim if entry.event is :offered(..) and result is none {
    ledger.holder() == entry.side and ledger.handoff is none
  }

  // A job can't be dropped once its crew has been offered the keys.
  claim if entry.event is :job_dropped(crew_id) and result is none {
    not ledger.offered_to.has(:crew(crew_id))
  }

  // The page offers a drop by the same test.
  claim if entry.event is :job_dropped(crew_id) { (result is none) == ledger.is_droppable(crew_id) }

  claim if entry.event is :restored(_) { (result is none) == (ledger.status is :void(..)) }

  // `State.side_of` gives that side only to the office and the manager.
  claim if entry.event is :move_out_corrected(..) and result is none { entry.side is :office }

  match entry.event {
    :restored(_) => if ledger.is_struck_out() { none } else { "This vacancy isn't struck out." }
    _ if ledger.is_struck_out() => "This vacancy was struck out as a mistake."
    :reopened(_) => if ledger.status is :empty {
      "This apartment is already on the clock."
    } else {
      none
    }
    :voided(_) => none
    :allowance_changed(was, hours, _) => allowance_refusal(ledger, was, hours)
    :contested(plea) => contest_refusal(ledger, entry.side, plea, entry.at)
    :contest_dropped(number) => dropped_contest_refusal(ledger, entry.side, number)
    :ruled(number, ruling) => ruling_refusal(ledger, number, ruling, entry.at)
    :reassigned(ruling) => reassignment_refusal(ledger, ruling, entry.at)
    :move_out_corrected(was, to, _) => correction_refusal(ledger, entry.side, was, to, entry.at)
    _ if ledger.status is :occupied(_) => "The new tenant has already moved in."
    :moved_in(at) => move_in_refusal(ledger, at, entry.at)
    :job_added(job) => new_job_refusal(ledger, job)
    :job_dropped(crew_id) => dropped_job_refusal(ledger, :crew(crew_id))
    :offered(to, _, _) => offer_refusal(ledger, entry.side, to)
    :accepted | :sent_back(_) => answer_refusal(ledger, entry.side)
    :withdrawn => withdrawal_refusal(ledger, entry.side)
    :recalled(_) => if ledger.holder() is :office {
      "The office already has these keys."
    } else {
      none
    }
  }
}

// Returns why the office has to leave this entry to the manager, or none if it needn't. The kinds
// of entry that are always hers are listed in access.stet.
pub fn needs_manager(ledger: Ledger, entry: Entry) -> Text? {
  match entry.event {
    :moved_in(at) => move_in_needs_manager(ledger, at, entry.at)
    :move_out_corrected(_, to, _) => correction_needs_manager(ledger, to)
    :job_dropped(crew_id) => dropped_job_needs_manager(ledger, crew_id)
    else => none
  }
}

const no_job = "That crew has no job in this apartment."

// ## The keys

const no_offer = "These keys are no longer on offer."

fn offer_refusal(ledger: Ledger, side: Holder, to: Holder) -> Text? {
  if ledger.holder() != side { return "You don't have these keys." }
  if ledger.handoff is not none { return "These keys are already on offer." }
  if to == side { return "You already have these keys." }
  if not ledger.parties().has(to) { return no_job }
  none
}

fn answer_refusal(ledger: Ledger, side: Holder) -> Text? {
  handoff = ledger.handoff else return no_offer
  if handoff.to != side { return "These keys weren't offered to you." }
  none
}

fn withdrawal_refusal(ledger: Ledger, side: Holder) -> Text? {
  if ledger.handoff is none { return no_offer }
  if ledger.holder() != side { return "Only those who offered the keys can withdraw them." }
  none
}

// ## The two ends of a vacancy

// A move-in that's recorded late takes every later minute off the clock. Correcting a move-out puts
// the minutes between the two times on the clock, or takes them off. The office may do either to
// its own time. To change much of a crew's, or any that was ruled on, takes the manager.

fn move_in_refusal(ledger: Ledger, at: Minute, now: Minute) -> Text? {
  if not (ledger.moved_out <= at <= now) {
    return "The move-in has to be between the move-out and now."
  }

  if ledger.open_contests().any(contest => contest.plea.span.to > at) {
    return "Some of the time after that is contested. The manager has to rule on it first."
  }

  none
}

// This is time enough to show a tenant in, and get back to the desk.
const grace_minutes = 60

pub fn move_in_needs_manager(ledger: Ledger, at: Minute, now: Minute) -> Text? {
  claim if result is none { is_harmless(ledger, at, now) }

  // Where nothing has been disputed, the office may go back to when it got the keys, or by an hour
  // within a crew's turn.
  claim if ledger.contests.is_empty() and ledger.timeline.reassignments.is_empty() {
    (result is none)
      == (at >= ledger.held_since() and (ledger.holder() is :office or now - at <= 60))
  }

  if at < ledger.held_since() {
    return "The keys changed hands after that, so only the manager can record it."
  }

  if is_ruled_on(ledger, at, forever) {
    return "Some of the time after that has been ruled on, so only the manager can record it."
  }

  if ledger.holder() is not :office and now - at > grace_minutes {
    return "That takes over an hour off a crew's clock, so only the manager can record it."
  }

  none
}

// Of the minutes that are taken away, the manager has ruled on none, and only those of the last
// hour can be a crew's.
spec fn is_harmless(ledger: Ledger, at: Minute, now: Minute) -> Bool {
  every minute in at..now {
    (ledger.timeline.charged_at(minute) is :office or minute >= now - 60)
      and not ledger.timeline.reassignments.any(moved => moved.span.has(minute))
      and not ledger.contests.any(it => it.outcome is :ruled(_) and it.plea.span.has(minute))
  }
}

fn correction_refusal(ledger: Ledger, side: Holder, was: Minute, to: Minute, now: Minute) -> Text? {
  // access.stet has refused any other role by now. With this test of the side, `State.rules` proves
  // that no route can get around that.
  if side is not :office { return "Only the office can correct a move-out." }

  if was != ledger.moved_out { return "That isn't the move-out as it stands." }
  if to == was { return "The move-out already has that time." }
  if to > now { return "The move-out can't be in the future." }
  if to > (ledger.ended() else now) { return "The move-out can't be after the move-in." }
  if ledger.timeline.turns.any(turn => turn.since < to) {
    return "A crew had accepted the keys before that, and the clock has to start with them in the office."
  }

  if ledger.open_contests().any(contest => contest.plea.span.from < to) {
    return "Some of the time before that is contested. The manager has to rule on it first."
  }

  none
}

pub fn correction_needs_manager(ledger: Ledger, to: Minute) -> Text? {
  if not is_ruled_on(ledger, min(ledger.moved_out, to), max(ledger.moved_out, to)) { return none }
  "Some of the time in between has been ruled on, so only the manager can correct it."
}

// Whether the manager has reassigned any of that time, or ruled on a contest of it.
fn is_ruled_on(ledger: Ledger, from: Minute, to: Minute) -> Bool {
  span = Span.between(from, to) else return false
  ledger.timeline.reassignments.any(moved => moved.span.overlaps(span))
    or ledger.contests.any(it => it.outcome is :ruled(_) and it.plea.span.overlaps(span))
}

// ## The jobs

fn new_job_refusal(ledger: Ledger, job: Job) -> Text? {
  if ledger.job_of(:crew(job.crew_id)) is none { return none }
  "That crew already has a job in this apartment."
}

fn dropped_job_refusal(ledger: Ledger, owner: Holder) -> Text? {
  if ledger.job_of(owner) is none { return no_job }
  if ledger.is_involved(owner) {
    return "That crew has been offered the keys or charged time, so its job has to stay."
  }

  if ledger.is_blamed(owner) {
    return "An open contest names that crew, so its job has to stay until that's settled."
  }

  none
}

fn dropped_job_needs_manager(ledger: Ledger, crew_id: Text) -> Text? {
  if not ledger.adjusted_jobs.has(crew_id) { return none }
  "The manager has changed that job's allowance, so only she can drop it."
}

fn allowance_refusal(ledger: Ledger, was: Job, hours: Int) -> Text? {
  if not ledger.jobs.has(was) { return no_job }
  if hours == was.allowance { return "The allowance is already {hours}h." }
  none
}

// ## Contests and rulings

const settled = "That contest has already been settled."

fn contest_refusal(ledger: Ledger, side: Holder, plea: Attribution, now: Minute) -> Text? {
  claim if result is none {
    every minute in plea.span.from..plea.span.to { ledger.timeline.charged_at(minute) == side }
  }

  if side is :office { return "Only a crew can contest time." }
  if misfit(ledger, plea, now) is some(reason) { return reason }
  if not ledger.timeline.charges_all(plea.span, side) {
    return "You can only contest time that's charged to your crew."
  }

  if plea.whose == side { return "Say who else the time belongs to." }
  if ledger.contests.any(
    it => it.by == side and it.outcome is not :dropped and it.plea.span.overlaps(plea.span)
  ) {
    return "Your crew has already contested some of that time."
  }

  none
}

fn dropped_contest_refusal(ledger: Ledger, side: Holder, number: Int) -> Text? {
  contest = ledger.open_contest(number) else return settled
  if contest.by != side { return "Only the crew that raised a contest can drop it." }
  none
}

fn ruling_refusal(ledger: Ledger, number: Int, ruling: Attribution, now: Minute) -> Text? {
  claim if result is none {
    ledger.contests.get(number) is some(it)
      and it.outcome is :open
      and it.plea.span.contains(ruling.span)
  }

  contest = ledger.open_contest(number) else return settled
  if not contest.plea.span.contains(ruling.span) {
    return "A ruling has to stay within the time that was contested."
  }

  misfit(ledger, ruling, now)
}

fn reassignment_refusal(ledger: Ledger, ruling: Attribution, now: Minute) -> Text? {
  if misfit(ledger, ruling, now) is some(reason) { return reason }
  if ledger.is_contested(ruling.span) {
    return "Some of that time is contested. Rule on the contest first."
  }

  if ledger.timeline.charges_all(ruling.span, ruling.whose) {
    return "That time is already theirs."
  }

  none
}

fn misfit(ledger: Ledger, stated: Attribution, now: Minute) -> Text? {
  if stated.span.from < ledger.moved_out or stated.span.to > ledger.end(now) {
    return "The apartment wasn't empty for all of that time."
  }

  if not ledger.parties().has(stated.whose) { return no_job }
  none
}
