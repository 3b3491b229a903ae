// The parts of `State.rules` that concern the working hours and the vacancies. Each section has its
// rules, and then their tests. A test of one row is given it as it `was` before the change and as
// it is `now`, which are none before it's added and after it's removed.
import server/saved_state { Tx }
import ../share/history { Entry }
import ../share/ledger { Ledger }
import ../share/minutes { Minute, Span, minute_of }
import ../share/working_hours { Amendment }
import ./hours_referee
import ./referee
import ./roles { Role }
import ./soundness { is_sound }
import ./state { SavedVacancy, State, apartment_key }

fn is_manager(tx: Tx) -> Bool { tx.role >= Role.manager.rank }

// ## The working hours

pub fn about_hours(before: State, after: State, edit tx: Tx) {
  only_grow = after.hours.all_changes(before.hours, (number, was, now) => {
    is_manager(tx) and was is none and is_next_amendment(before, number, now, minute_of(tx.now))
  })

  kept_hours = tx.keeps_rule("only the manager changes the hours, and only from now on", only_grow)
  proved require kept_hours

  are_fair = after.hours.all_changes(before.hours, (_, _, now) => passes_hours_referee(before, now))
  kept_fair = tx.keeps_rule("the referee allows every change to the hours", are_fair)
  proved require kept_fair

  are_apart = has_same_hours(before, after) or has_same_charges(before, after)
  kept_charges = tx.keeps_rule("a change to the hours touches no history or rent", are_apart)
  proved require kept_charges
}

// It goes at the end of the list, and isn't dated before the minute in which it's saved.
fn is_next_amendment(before: State, number: Int, now: Amendment?, minute: Minute) -> Bool {
  number == before.next_amendment_number() and now is some(added) and added.at >= minute
}

fn passes_hours_referee(before: State, now: Amendment?) -> Bool {
  added = now else return true
  hours_referee.refusal(before.calendar(), added) is none
}

fn has_same_hours(before: State, after: State) -> Bool {
  after.hours.all_changes(before.hours, (_, _, _) => false)
}

fn has_same_charges(before: State, after: State) -> Bool {
  after.vacancies.all_changes(before.vacancies, (_, was, now) => was?.history == now?.history)
    and after.rents.all_changes(before.rents, (_, _, _) => false)
}

// ## A vacancy's history

pub fn about_histories(before: State, after: State, edit tx: Tx) {
  only_grow = after.vacancies.all_changes(before.vacancies, (_, was, now) => {
    only_grows(was, now) or (is_manager(tx) and adds_or_clears_sample(was, now))
  })

  kept_history = tx.keeps_rule("a history is only added to", only_grow)
  proved require kept_history

  are_honest = after.vacancies.all_changes(before.vacancies, (_, was, now) => {
    entry = new_entry(was, now) else return true
    entry.side == before.side_of(tx.user_id, tx.role) and is_dated(was, now, minute_of(tx.now))
  })

  kept_honest = tx.keeps_rule("nobody writes for another side, or with a false time", are_honest)
  proved require kept_honest

  are_fair =
    after.vacancies.all_changes(before.vacancies, (_, was, now) => passes_referee(was, now))
  kept_fair = tx.keeps_rule("the referee allows every entry", are_fair)
  proved require kept_fair

  are_sound = after.vacancies.all_changes(before.vacancies, (_, was, now) => stays_sound(was, now))
  kept_sound = tx.keeps_rule("a history starts out sound, and stays so", are_sound)
  proved require kept_sound

  manager_decides = after.vacancies.all_changes(before.vacancies, (_, was, now) => {
    is_manager(tx) or not overrules(was, now)
  })

  kept_authority = tx.keeps_rule("only the manager overrules the clock", manager_decides)
  proved require kept_authority
}

// A history starts with no entries, and a change may add one to its end.
fn only_grows(was: SavedVacancy?, now: SavedVacancy?) -> Bool {
  later = now?.history else return false
  earlier = was?.history else return later.entries.is_empty()
  kept = earlier.entries.size
  now?.is_sample == was?.is_sample
    and later.moved_out == earlier.moved_out
    and later.jobs == earlier.jobs
    and kept <= later.entries.size <= kept + 1
    and later.entries[..kept] == earlier.entries
}

fn adds_or_clears_sample(was: SavedVacancy?, now: SavedVacancy?) -> Bool {
  match (was, now) {
    (none, some(vacancy)) | (some(vacancy), none) => vacancy.is_sample
    else => false
  }
}

// Returns the entry that the change added, if it added one.
fn new_entry(was: SavedVacancy?, now: SavedVacancy?) -> Entry? {
  (try now).history.entries.get((try was).history.entries.size)
}

// An entry has the time at which it's saved, or the last entry's if the clock has been set back.
fn is_dated(was: SavedVacancy?, now: SavedVacancy?, minute: Minute) -> Bool {
  earlier = was else return true
  entry = new_entry(was, now) else return true
  entry.at == max(minute, earlier.history.latest())
}

// `State.invariants` checks the sample's histories, which aren't written an entry at a time.
fn stays_sound(was: SavedVacancy?, now: SavedVacancy?) -> Bool {
  later = now else return true
  if later.is_sample { return true }
  earlier = was else return is_sound(later.history)
  is_sound(later.history) or not is_sound(earlier.history)
}

fn passes_referee(was: SavedVacancy?, now: SavedVacancy?) -> Bool {
  earlier = was else return true
  entry = new_entry(was, now) else return true
  referee.refusal(Ledger.of(earlier.history), entry) is none
}

fn overrules(was: SavedVacancy?, now: SavedVacancy?) -> Bool {
  earlier = was else return false
  entry = new_entry(was, now) else return false
  takes_the_manager(Ledger.of(earlier.history), entry)
}

// This is a separate check on `access.acting_side` and `access.check_entry`. It lists the manager's
// entries again on purpose, so that a proof fails if they leave one out. Keep it apart from them.
pub fn takes_the_manager(ledger: Ledger, entry: Entry) -> Bool {
  if entry.event is :moved_in(at) {
    return referee.move_in_needs_manager(ledger, at, entry.at) is not none
  }

  if entry.event is :job_dropped(crew_id) { return ledger.adjusted_jobs.has(crew_id) }
  if entry.event is :move_out_corrected(_, to, _) {
    return referee.correction_needs_manager(ledger, to) is not none
  }

  entry.event is :ruled(..)
    | :reassigned(_)
    | :allowance_changed(..)
    | :recalled(_)
    | :voided(_)
    | :reopened(_)
    | :restored(_)
}

// ## One clock for each apartment

pub fn about_overlaps(before: State, after: State, edit tx: Tx) {
  has_one_clock = after.vacancies.all_changes(before.vacancies, (id, was, now) => {
    not doubles_a_clock(after, id, was, now)
  })

  tx.guard_rule(
    "an apartment is never put on the clock twice for the same time",
    has_one_clock,
    message: "That apartment is already on the clock for some of that time.",
  )
}

// Whether another vacancy of the same apartment has any of the time that the change claims.
fn doubles_a_clock(db: State, id: Str, was: SavedVacancy?, now: SavedVacancy?) -> Bool {
  vacancy = now else return false
  claimed = time_claimed(was, vacancy) else return false
  for row in db.vacancies.all_with_key(it => it.unit, apartment_key(vacancy.unit)) {
    other = time_of(row.value()) else continue
    if row.key() != id and other.overlaps(claimed) { return true }
  }

  false
}

// That would be all of the vacancy's time, but an earlier release may have saved a pair that
// overlaps, and both have to keep working. So a change claims nothing if it adds no time, and an
// earlier move-out claims just the time that it adds.
fn time_claimed(was: SavedVacancy?, now: SavedVacancy) -> Span? {
  span = try time_of(now)
  earlier = was else return span
  if apartment_key(earlier.unit) != apartment_key(now.unit) { return span }
  had = time_of(earlier) else return span
  if had.contains(span) { return none }
  if had.to == span.to { Span { from: span.from, to: had.from } } else { span }
}

fn time_of(vacancy: SavedVacancy) -> Span? { Ledger.of(vacancy.history).span() }
