// What the crews and the manager can count on, each time that an entry is saved or the hours
// change. Nothing calls this file, and main.stet imports it so that it's proved.
import ../share/calendar { Calendar }
import ../share/crew { Holder }
import ../share/history { Entry, History }
import ../share/ledger { Handoff, Ledger, played }
import ../share/minutes { Minute }
import ../share/scores { minutes_counted }
import ../share/timeline { Timeline }
import ./referee
import ./rules
import ./soundness { is_sound_at, leads_to }

// In each of these, `entry` takes a vacancy from `ledger` to `next`. `State.rules` and
// soundness.stet prove that every saved entry meets their requirements.

pub proof fn each_minute_goes_where_it_should(
  ledger: Ledger,
  latest: Minute,
  entry: Entry,
  next: Ledger,
) {
  require is_sound_at(ledger, latest) and latest <= entry.at
  require referee.refusal(ledger, entry) is none and leads_to(ledger, entry, next)

  // The minutes that the manager names go to whom she names, even if that's the contesting crew.
  claim if entry.event is :ruled(_, ruling) | :reassigned(ruling) {
    every minute in ruling.span.from..ruling.span.to {
      next.timeline.charged_at(minute) == ruling.whose and is_on_the_clock(next, minute, entry.at)
    }
  }

  // The keys go to those who accept them, or back to the office, and otherwise stay put.
  claim next.holder() == match entry.event {
    :accepted => entry.side
    :recalled(_) => Holder.office
    else => ledger.holder()
  }

  // An offer is to whom it names, and lasts until it's answered or called off.
  claim next.handoff?.to == match entry.event {
    :offered(to, _, _) => some(to)
    :accepted | :sent_back(_) | :withdrawn | :recalled(_) | :moved_in(_) | :voided(_) => none
    else => ledger.handoff?.to
  }

  // Until the next entry, the clock runs for whoever has them.
  claim every minute: Int {
    if minute >= entry.at { next.timeline.charged_at(minute) == next.holder() }
  }
}

pub proof fn only_the_manager_takes_time_away(ledger: Ledger, entry: Entry, next: Ledger) {
  require referee.refusal(ledger, entry) is none and leads_to(ledger, entry, next)
  require not rules.takes_the_manager(ledger, entry)

  // No minute changes hands, and only a corrected move-out adds any. The next promise says which.
  claim every minute in 0..entry.at {
    next.timeline.charged_at(minute) == ledger.timeline.charged_at(minute)
      and (is_on_the_clock(ledger, minute, entry.at)
        or not is_on_the_clock(next, minute, entry.at)
        or entry.event is :move_out_corrected(..))
  }

  // One that goes was never ruled on, and was the office's own unless it's from the last hour.
  claim every minute in 0..entry.at {
    if is_on_the_clock(ledger, minute, entry.at) and not is_on_the_clock(next, minute, entry.at) {
      ((entry.event is :moved_in(at) and minute >= at)
          or (entry.event is :move_out_corrected(_, to, _) and minute < to))
        and not was_ruled_on(ledger, minute)
        and (ledger.timeline.charged_at(minute) is :office or minute >= entry.at - 60)
    }
  }
}

pub proof fn a_correction_harms_no_crew(
  ledger: Ledger,
  latest: Minute,
  entry: Entry,
  next: Ledger,
) {
  require entry.event is :move_out_corrected(..)
  require is_sound_at(ledger, latest) and latest <= entry.at
  require referee.refusal(ledger, entry) is none and leads_to(ledger, entry, next)

  // Whoever makes it, the office had the keys in each minute that comes or goes. Unless it takes
  // the manager, that minute is charged to the office too, and was never ruled on.
  claim every minute in 0..entry.at {
    if is_on_the_clock(ledger, minute, entry.at) != is_on_the_clock(next, minute, entry.at) {
      ledger.timeline.held_at(minute) is :office
        and (rules.takes_the_manager(ledger, entry)
          or (ledger.timeline.charged_at(minute) is :office and not was_ruled_on(ledger, minute)))
    }
  }
}

pub proof fn a_correction_changes_only_the_start(
  ledger: Ledger,
  entry: Entry,
  next: Ledger,
  now: Minute,
) {
  require referee.refusal(ledger, entry) is none and leads_to(ledger, entry, next)
  require entry.at <= now

  // The keys, any offer, the jobs and the contests all stay, and the entry has the true old time.
  claim if entry.event is :move_out_corrected(was, to, _) {
    identical(next, Ledger { ..ledger, moved_out: to }) and was == ledger.moved_out
  }

  // The vacancy runs from the new time to where it ended before.
  claim if entry.event is :move_out_corrected(_, to, _) {
    next.length(now) == (ledger.ended() else now) - to
  }
}

// Each figure is worked out from a ledger, and so from the time in the latest correction.
pub proof fn a_ledger_starts_at_the_latest_move_out(history: History, count: Int) {
  claim if played(history, count) is some(ledger) {
    ledger.moved_out == latest_move_out(history, count)
  }

  if count > 0 { a_ledger_starts_at_the_latest_move_out(history, count - 1) }
}

// This holds for the manager's move-in too.
pub proof fn a_move_in_takes_only_what_comes_after(ledger: Ledger, entry: Entry, next: Ledger) {
  require referee.refusal(ledger, entry) is none and leads_to(ledger, entry, next)
  claim if entry.event is :moved_in(at) {
    every minute in 0..entry.at {
      is_on_the_clock(next, minute, entry.at) == (ledger.moved_out <= minute < at)
    }
  }
}

pub proof fn what_is_settled_stays_so(ledger: Ledger, latest: Minute, entry: Entry, next: Ledger) {
  require is_sound_at(ledger, latest)
  require referee.refusal(ledger, entry) is none and leads_to(ledger, entry, next)

  // Once a crew has been offered the keys, its job stays, and only the manager changes it.
  claim every job in ledger.jobs {
    if ledger.offered_to.has(:crew(job.crew_id)) {
      next.is_party(:crew(job.crew_id))
        and (next.jobs.has(job) or rules.takes_the_manager(ledger, entry))
    }
  }

  // A contest is ruled on once.
  claim every number, contest in ledger.contests {
    contest.outcome is :open or next.contests.get(number) == contest
  }
}

// This goes by the history itself, and not by what the ledger remembers of it.
pub proof fn only_the_manager_undoes_her_allowance(
  history: History,
  ledger: Ledger,
  entry: Entry,
  next: Ledger,
) {
  require identical(played(history, history.entries.size), some(ledger))
  require referee.refusal(ledger, entry) is none and leads_to(ledger, entry, next)
  require not rules.takes_the_manager(ledger, entry)

  claim every job in ledger.jobs {
    if has_her_allowance(history, history.entries.size, job.crew_id) {
      next.job_of(:crew(job.crew_id)) == ledger.job_of(:crew(job.crew_id))
    }
  }

  remembers_her_allowances(history, history.entries.size)
}

pub proof fn an_open_contest_can_be_granted(
  ledger: Ledger,
  latest: Minute,
  entry: Entry,
  next: Ledger,
  later: Minute,
) {
  require is_sound_at(ledger, latest) and latest <= entry.at <= later
  require referee.refusal(ledger, entry) is none and leads_to(ledger, entry, next)

  // That's so when it's raised.
  claim if entry.event is :contested(_) { can_be_granted(next, ledger.contests.size, later) }

  // It stays so, whoever writes, until it's settled or the vacancy is struck out.
  claim every number in 0..ledger.contests.size {
    if can_be_granted(ledger, number, entry.at) {
      can_be_granted(next, number, later)
        or next.open_contest(number) is none
        or next.status is :void(..)
    }
  }

  // The office can do neither of those.
  claim every number, contest in ledger.contests {
    if entry.side != contest.by and not rules.takes_the_manager(ledger, entry) {
      next.contests.get(number) == contest and next.status is not :void(..)
    }
  }
}

// While a vacancy is struck out, the referee lets in nothing but what undoes that.
pub proof fn a_strike_out_loses_nothing(
  ledger: Ledger,
  strike: Entry,
  struck: Ledger,
  entry: Entry,
  next: Ledger,
) {
  require strike.event is :voided(_)
  require referee.refusal(ledger, strike) is none and leads_to(ledger, strike, struck)
  require referee.refusal(struck, entry) is none and leads_to(struck, entry, next)

  claim next.status == ledger.status
  claim next.timeline == ledger.timeline and next.recalled_turns == ledger.recalled_turns
  claim next.jobs == ledger.jobs and next.contests == ledger.contests
}

pub proof fn only_reopening_undoes_a_move_in(ledger: Ledger, entry: Entry, next: Ledger) {
  require referee.refusal(ledger, entry) is none and leads_to(ledger, entry, next)
  claim if move_in_of(ledger) is some(date) and entry.event is not :reopened(_) {
    move_in_of(next) == date
  }
}

// Working hours never count against a crew a minute that it wasn't charged. Until they're set, they
// count all of those.
pub proof fn counted_time_is_part_of_charged_time(
  timeline: Timeline,
  calendar: Calendar,
  owner: Holder,
  start: Minute,
  end: Minute,
) {
  spec counted = minutes_counted(timeline, calendar, owner, start, end)
  claim 0 <= counted <= timeline.minutes_of(owner, start, end)
  claim if Calendar.of([]) returns unset and identical(calendar, unset) {
    counted == timeline.minutes_of(owner, start, end)
  }

  if start < end {
    counted_time_is_part_of_charged_time(timeline, calendar, owner, start, end - 1)
  }
}

// The hours go from `earlier` to `later` at `now`. calendar.stet proves that the past stays.
pub proof fn an_overdue_offer_stays_so(
  handoff: Handoff,
  earlier: Calendar,
  later: Calendar,
  now: Minute,
  then: Minute,
) {
  require now <= then
    and every minute in 0..now { later.is_working(minute) == earlier.is_working(minute) }
  claim handoff.is_overdue(later, now) == handoff.is_overdue(earlier, now)
  claim if handoff.is_overdue(earlier, now) { handoff.is_overdue(later, then) }

  prove every end in 0..=now {
    later.minutes_worked(handoff.at, end) == earlier.minutes_worked(handoff.at, end)
  }

  prove every end in now..=then {
    later.minutes_worked(handoff.at, end) >= later.minutes_worked(handoff.at, now)
  }
}

spec fn is_on_the_clock(ledger: Ledger, minute: Int, now: Minute) -> Bool {
  ledger.status is not :void(..) and ledger.moved_out <= minute < ledger.end(now)
}

spec fn move_in_of(ledger: Ledger) -> Minute? {
  if ledger.status is :occupied(since) | :void(since, true) { since } else { none }
}

spec fn was_ruled_on(ledger: Ledger, minute: Minute) -> Bool {
  ledger.timeline.reassignments.any(moved => moved.span.has(minute))
    or ledger.contests.any(it => it.outcome is :ruled(_) and it.plea.span.has(minute))
}

// Whether the referee would let in a ruling that gives that contest just what it asks for.
spec fn can_be_granted(ledger: Ledger, number: Int, now: Minute) -> Bool {
  contest = ledger.contests.get(number) else return false
  ruling = Entry { at: now, by: "Manager", side: :office, event: :ruled(number, contest.plea) }
  referee.refusal(ledger, ruling) is none
}

// Whether one of the first `count` entries changed that crew's allowance, and no later one of them
// dropped its job.
spec fn has_her_allowance(history: History, count: Int, crew_id: Text) -> Bool {
  if count <= 0 { return false }
  entry = history.entries.get(count - 1) else return false
  match entry.event {
    :allowance_changed(job, _, _) if job.crew_id == crew_id => true
    :job_dropped(dropped) if dropped == crew_id => false
    else => has_her_allowance(history, count - 1, crew_id)
  }
}

// The move-out's time, going by the first `count` entries.
spec fn latest_move_out(history: History, count: Int) -> Minute {
  if count <= 0 { return history.moved_out }
  if history.entries.get(count - 1)?.event is some(:move_out_corrected(_, to, _)) { return to }
  latest_move_out(history, count - 1)
}

proof fn remembers_her_allowances(history: History, count: Int) {
  claim if played(history, count) is some(ledger) {
    every crew_id: Text {
      ledger.adjusted_jobs.has(crew_id) == has_her_allowance(history, count, crew_id)
    }
  }

  if count > 0 { remembers_her_allowances(history, count - 1) }
}
