// What stays true of a history, whatever the referee lets into it.
import ../share/history { Entry, History }
import ../share/ledger { Contest, Ledger, played }
import ../share/minutes { Minute }
import ./referee

pub fn is_sound(history: History) -> Bool {
  ledger = Ledger.of(history)
  is_in_order(history) and is_sound_at(ledger, history.latest())
}

fn is_in_order(history: History) -> Bool {
  every i in 1..history.entries.size { history.entries[i - 1].at <= history.entries[i].at }
}

// `latest` is the time of the history's last entry.
pub fn is_sound_at(ledger: Ledger, latest: Minute) -> Bool {
  ledger.has_a_row_for_everyone()
    and starts_in_the_office(ledger)
    and is_all_past(ledger, latest)
    and open_contests_stand(ledger)
}

fn starts_in_the_office(ledger: Ledger) -> Bool {
  ledger.timeline.turns.all(turn => turn.since >= ledger.moved_out)
}

fn is_all_past(ledger: Ledger, latest: Minute) -> Bool {
  ledger.end(latest) <= latest
    and ledger.timeline.turns.all(turn => turn.since <= latest)
    and ledger.timeline.reassignments.all(moved => moved.span.to <= latest)
    and ledger.contests.all(contest => contest.plea.span.to <= latest)
}

// Each open contest's time is still charged to its crew, and no two of them overlap.
fn open_contests_stand(ledger: Ledger) -> Bool {
  every i, contest in ledger.contests {
    (contest.outcome is not :open or ledger.timeline.charges_all(contest.plea.span, contest.by))
      and every j, other in ledger.contests { i == j or not clash(contest, other) }
  }
}

fn clash(one: Contest, other: Contest) -> Bool {
  one.outcome is :open and other.outcome is :open and one.plea.span.overlaps(other.plea.span)
}

// ## Lemmas

pub spec fn adds(earlier: History, entry: Entry, later: History) -> Bool {
  later.moved_out == earlier.moved_out
    and later.jobs == earlier.jobs
    and later.entries == earlier.entries + [entry]
}

pub spec fn leads_to(ledger: Ledger, entry: Entry, next: Ledger) -> Bool {
  ledger.after(entry) is some(found) and identical(found, next)
}

pub proof fn plays_in_order(earlier: History, entry: Entry, later: History) {
  require adds(earlier, entry, later)
  claim if Ledger.of(earlier) returns ledger and Ledger.of(later) returns next {
    leads_to(ledger, entry, next)
  }

  prove every n in 0..=earlier.entries.size { identical(played(later, n), played(earlier, n)) }
}

pub proof fn stays_sound(earlier: History, entry: Entry, later: History) {
  require adds(earlier, entry, later) and entry.at >= earlier.latest()
  claim if is_in_order(earlier) { is_in_order(later) }
  claim if Ledger.of(earlier) returns ledger and Ledger.of(later) returns next {
    if is_sound_at(ledger, earlier.latest()) returns true
        and referee.refusal(ledger, entry) returns none {
      is_sound_at(next, entry.at)
    }
  }

  plays_in_order(earlier, entry, later)
  if Ledger.of(earlier) returns ledger and Ledger.of(later) returns next {
    if is_sound_at(ledger, earlier.latest()) returns true
        and referee.refusal(ledger, entry) returns none {
      ledger_stays_sound(ledger, earlier.latest(), entry, next)
    }
  }
}

proof fn ledger_stays_sound(ledger: Ledger, latest: Minute, entry: Entry, next: Ledger) {
  require is_sound_at(ledger, latest) and latest <= entry.at
  require referee.refusal(ledger, entry) is none and leads_to(ledger, entry, next)
  claim next.has_a_row_for_everyone()
  claim starts_in_the_office(next)
  claim is_all_past(next, entry.at)
  claim open_contests_stand(next)

  // No entry moves the time of a contest that it leaves open.
  prove every contest in next.contests {
    if contest.outcome is :open {
      every minute in contest.plea.span.from..contest.plea.span.to {
        next.timeline.charged_at(minute) == contest.by
      }
    }
  } by {
    cases entry.event
  }
}
