// Decides what may be added to a vacancy's history, given where that vacancy stands. What takes a
// certain role is in access.stet.
import ../share/crew { Holder }
import ../share/history { Entry, Job }
import ../share/ledger { Ledger }
import ../share/minutes { Minute }
import ./contest_referee { contest_refusal, drop_refusal, reassignment_refusal, ruling_refusal }
import ./move_out_referee { correction_refusal }

// Returns why the entry can't be added, or none if it can.
pub fn refusal(ledger: Ledger, entry: Entry) -> Text? {
  // The receiver can always answer a handoff, and the sender can always withdraw it. Nobody else
  // can.
  claim if entry.event is :accepted | :sent_back(_) {
    (result is none) == (ledger.status is :empty and ledger.handoff?.to == entry.side)
  }

  claim if entry.event is :withdrawn {
    (result is none)
      == (ledger.status is :empty and ledger.handoff is not none and ledger.holder() == entry.side)
  }

  claim if entry.event is :offered(..) and result is none {
    ledger.holder() == entry.side and ledger.handoff is none
  }

  // A job can't be dropped once its crew has been offered the keys.
  claim if entry.event is :job_dropped(crew_id) and result is none {
    not ledger.offered_to.has(:crew(crew_id))
  }

  // The page offers a drop by the same test.
  claim if entry.event is :job_dropped(crew_id) { (result is none) == ledger.is_droppable(crew_id) }

  claim if entry.event is :restored(_) { (result is none) == (ledger.status is :void(..)) }

  // `State.side_of` gives that side only to the office and the manager.
  claim if entry.event is :move_out_corrected(..) and result is none { entry.side is :office }

  match entry.event {
    :restored(_) => if ledger.status is :void(..) { none } else { "This vacancy isn't struck out." }
    _ if ledger.status is :void(..) => "This vacancy was struck out as a mistake."
    :reopened(_) => if ledger.status is :empty {
      "This apartment is already on the clock."
    } else {
      none
    }
    :voided(_) => none
    :allowance_changed(was, hours, _) => allowance_refusal(ledger, was, hours)
    :contested(plea) => contest_refusal(ledger, entry.side, plea, entry.at)
    :contest_dropped(number) => drop_refusal(ledger, entry.side, number)
    :ruled(number, ruling) => ruling_refusal(ledger, number, ruling, entry.at)
    :reassigned(ruling) => reassignment_refusal(ledger, ruling, entry.at)
    :move_out_corrected(was, to, _) => correction_refusal(ledger, entry.side, was, to, entry.at)
    _ if ledger.status is :occupied(_) => "The new tenant has already moved in."
    :moved_in(at) => move_in_refusal(ledger, at, entry.at)
    :job_added(job) => new_job_refusal(ledger, job)
    :job_dropped(crew_id) => dropped_job_refusal(ledger, :crew(crew_id))
    :offered(to, _, _) => offer_refusal(ledger, entry.side, to)
    :accepted | :sent_back(_) => answer_refusal(ledger, entry.side)
    :withdrawn => withdrawal_refusal(ledger, entry.side)
    :recalled(_) => if ledger.holder() is :office {
      "The office already has these keys."
    } else {
      none
    }
  }
}

pub const no_job = "That crew has no job in this apartment."
const no_offer = "These keys are no longer on offer."

fn offer_refusal(ledger: Ledger, side: Holder, to: Holder) -> Text? {
  if ledger.holder() != side { return "You don't have these keys." }
  if ledger.handoff is not none { return "These keys are already on offer." }
  if to == side { return "You already have these keys." }
  if not ledger.parties().has(to) { return no_job }
  none
}

fn answer_refusal(ledger: Ledger, side: Holder) -> Text? {
  handoff = ledger.handoff else return no_offer
  if handoff.to != side { return "These keys weren't offered to you." }
  none
}

fn withdrawal_refusal(ledger: Ledger, side: Holder) -> Text? {
  if ledger.handoff is none { return no_offer }
  if ledger.holder() != side { return "Only those who offered the keys can withdraw them." }
  none
}

fn move_in_refusal(ledger: Ledger, at: Minute, now: Minute) -> Text? {
  if not (ledger.moved_out <= at <= now) {
    return "The move-in has to be between the move-out and now."
  }

  if ledger.open_contests().any(contest => contest.plea.span.to > at) {
    return "Some of the time after that is contested. The manager has to rule on it first."
  }

  none
}

fn new_job_refusal(ledger: Ledger, job: Job) -> Text? {
  if ledger.job_of(:crew(job.crew_id)) is none { return none }
  "That crew already has a job in this apartment."
}

fn dropped_job_refusal(ledger: Ledger, owner: Holder) -> Text? {
  if ledger.job_of(owner) is none { return no_job }
  if ledger.is_involved(owner) {
    return "That crew has been offered the keys or charged time, so its job has to stay."
  }

  if ledger.is_blamed(owner) {
    return "An open contest names that crew, so its job has to stay until that's settled."
  }

  none
}

fn allowance_refusal(ledger: Ledger, was: Job, hours: Int) -> Text? {
  if not ledger.jobs.has(was) { return no_job }
  if hours == was.allowance { return "The allowance is already {hours}h." }
  none
}
