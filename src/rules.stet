// The tests behind `State.rules` that concern a vacancy. Each is given the row as it `was` before a
// change and as it is `now`, which are none before it's added and after it's removed.
import ../share/history { Entry }
import ../share/ledger { Ledger }
import ../share/minutes { Minute, Span }
import ./referee
import ./soundness { is_sound }
import ./state { SavedVacancy, State, apartment_key }

// A history starts with no entries, and a change may add one to its end.
pub fn only_grows(was: SavedVacancy?, now: SavedVacancy?) -> Bool {
  later = now?.history else return false
  earlier = was?.history else return later.entries.is_empty()
  kept = earlier.entries.size
  now?.is_sample == was?.is_sample
    and later.moved_out == earlier.moved_out
    and later.jobs == earlier.jobs
    and kept <= later.entries.size <= kept + 1
    and later.entries[..kept] == earlier.entries
}

pub fn adds_or_clears_sample(was: SavedVacancy?, now: SavedVacancy?) -> Bool {
  match (was, now) {
    (none, some(vacancy)) | (some(vacancy), none) => vacancy.is_sample
    else => false
  }
}

// Returns the entry that the change added, if it added one.
pub fn new_entry(was: SavedVacancy?, now: SavedVacancy?) -> Entry? {
  (try now).history.entries.get((try was).history.entries.size)
}

// An entry has the time at which it's saved, or the last entry's if the clock has been set back.
pub fn is_dated(was: SavedVacancy?, now: SavedVacancy?, minute: Minute) -> Bool {
  earlier = was else return true
  entry = new_entry(was, now) else return true
  entry.at == max(minute, earlier.history.latest())
}

// `State.invariants` checks the sample's histories, which aren't written an entry at a time.
pub fn stays_sound(was: SavedVacancy?, now: SavedVacancy?) -> Bool {
  later = now else return true
  if later.is_sample { return true }
  earlier = was else return is_sound(later.history)
  is_sound(later.history) or not is_sound(earlier.history)
}

pub fn passes_referee(was: SavedVacancy?, now: SavedVacancy?) -> Bool {
  earlier = was else return true
  entry = new_entry(was, now) else return true
  referee.refusal(Ledger.of(earlier.history), entry) is none
}

pub fn overrules(was: SavedVacancy?, now: SavedVacancy?) -> Bool {
  earlier = was else return false
  entry = new_entry(was, now) else return false
  takes_the_manager(Ledger.of(earlier.history), entry)
}

// This is a separate check on `access.acting_side` and `access.check_entry`. It lists the manager's
// entries again on purpose, so that a proof fails if they leave one out. Keep it apart from them.
pub fn takes_the_manager(ledger: Ledger, entry: Entry) -> Bool {
  if entry.event is :moved_in(at) {
    return referee.move_in_needs_manager(ledger, at, entry.at) is not none
  }

  if entry.event is :job_dropped(crew_id) { return ledger.adjusted_jobs.has(crew_id) }
  if entry.event is :move_out_corrected(_, to, _) {
    return referee.correction_needs_manager(ledger, to) is not none
  }

  entry.event is :ruled(..)
    | :reassigned(_)
    | :allowance_changed(..)
    | :recalled(_)
    | :voided(_)
    | :reopened(_)
    | :restored(_)
}

pub fn doubles_a_clock(db: State, id: Str, was: SavedVacancy?, now: SavedVacancy?) -> Bool {
  vacancy = now else return false
  var span = Ledger.of(vacancy.history).span() else return false
  apartment = apartment_key(vacancy.unit)

  // An earlier release may have saved a pair that overlaps. Both have to keep working, so a change
  // passes if it gives that apartment no time that this vacancy didn't already give it.
  if was is some(earlier) and apartment_key(earlier.unit) == apartment {
    if Ledger.of(earlier.history).span() is some(had) {
      if had.contains(span) { return false }

      // For the same reason, an earlier move-out is judged by just the time that it adds.
      if had.to == span.to { span = Span { from: span.from, to: had.from } }
    }
  }

  for row in db.vacancies.all_with_key(it => it.unit, apartment) {
    other = Ledger.of(row.value().history).span() else continue
    if row.key() != id and other.overlaps(span) { return true }
  }

  false
}
