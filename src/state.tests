// These tests break each rule in `State.rules` on purpose. The mutations never do, so nothing else
// would notice if a rule were weakened or removed.
import ../share/calendar { usual_week }
import ../share/history { Attribution, Entry, Event, Job }
import ../share/minutes { Span }

const painters = Profile { name: "Painters", color: :pink, work: "Paint", allowance: 24 }

// The office has offered the keys to the painters, who are Pat's crew.
const on_offer = SavedVacancy {
  unit: "Maple 1",
  history: History {
    moved_out: 10,
    jobs: [Job { crew_id: "painters", work: "Paint", allowance: 24 }],
    entries: [
      Entry { at: 20, by: "Olive", side: :office, event: :offered(:crew("painters"), "", 2) },
    ],
  },
}

fn just_opened(unit: Unit) -> SavedVacancy {
  SavedVacancy { unit, history: History { moved_out: 50, jobs: [] } }
}

fn starting_state() -> State {
  var db = State {}
  db.crews.insert("painters", SavedCrew { profile: painters })
  db.memberships.insert("pat", "painters")
  db.vacancies.insert("maple", on_offer)
  db
}

// Returns whether the rules let Pat, in this role, make the edit.
fn is_allowed(role: Role, make_edit: fn(edit State)) -> Bool {
  is_allowed_from(starting_state(), role, make_edit)
}

pub fn is_allowed_from(before: State, role: Role, make_edit: fn(edit State)) -> Bool {
  var after = copy before, tx = saved_state.fake_tx("pat", Moment.epoch() + 100m, role.rank)
  make_edit(edit after)
  saved_state.run_rules(before, after, edit tx)
  tx.broken_rule is none
}

test "only the office sets someone else's name" {
  expect is_allowed(:crew, db => db.names.put("pat", "Patricia"))
  expect not is_allowed(each(Role.crew, Role.display), db => db.names.put("cleo", "Cleo"))
  expect is_allowed(:office, db => db.names.put("cleo", "Cleo"))
}

test "only the manager changes a crew, and none is removed" {
  generous = SavedCrew { profile: Profile { ..painters, allowance: 99 } }
  expect is_allowed(:manager, db => db.crews.put("painters", generous))
  expect not is_allowed(:office, db => db.crews.put("painters", generous))
  expect not is_allowed(:manager, db => db.crews.remove("painters"))
}

test "only the office puts someone on a crew" {
  expect is_allowed(:office, db => db.memberships.put("cleo", "painters"))
  expect not is_allowed(:crew, db => db.memberships.put("cleo", "painters"))
}

test "only the office sets a rent or opens a vacancy" {
  role = each(Role.crew, Role.display, Role.office)
  expect is_allowed(role, db => db.set_rent("maple", 900)) == (role is :office)
  expect is_allowed(role, db => db.vacancies.put("oak", just_opened("Oak 2"))) == (role is :office)
}

test "an apartment is never put on the clock twice for the same time" {
  expect not is_allowed(:manager, db => db.vacancies.put("again", just_opened("MAPLE 1")))
}

test "how an accent was typed makes no other apartment, but any other difference does" {
  expect apartment_key("Caf\u{e9}  1") == apartment_key("Cafe\u{301} 1")
  expect apartment_key("Caf\u{e9} 1") != apartment_key(each("Cafe 1", "Caf\u{e9} \u{200b}1"))
}

test "not even the manager can rewrite a history" {
  var rewritten = on_offer
  match each(0..4) {
    0 => rewritten.history.entries.clear()
    1 => rewritten.history.entries[0].at = 15
    2 => rewritten.history.moved_out = 5
    else => rewritten.history.jobs[0].allowance = 1
  }

  expect not is_allowed(:manager, db => db.vacancies.put("maple", rewritten))
  expect not is_allowed(:manager, db => db.vacancies.remove("maple"))
  expect not is_allowed(:manager, db => db.vacancies.put("oak", SavedVacancy {
    ..on_offer,
    unit: "Oak 2",
  }))
}

fn may_add(role: Role, side: Holder, event: Event, at: Int = 100) -> Bool {
  var added = on_offer
  added.history.entries.push(Entry { at, by: "Pat", side, event })
  is_allowed(role, db => db.vacancies.put("maple", added))
}

test "nobody writes for another side, or with a false time" {
  expect may_add(:crew, :crew("painters"), :accepted)
  expect not may_add(:crew, :crew("painters"), :accepted, at: each(99, 101))
  expect not may_add(each(Role.display, Role.manager), :crew("painters"), :accepted)
  expect not may_add(:crew, :office, :withdrawn)
}

test "the referee allows every entry" {
  expect may_add(:office, :office, :withdrawn)
  expect not may_add(:office, :office, :accepted)
}

test "only the manager overrules the clock" {
  event = each(
    Event.reassigned(Attribution {
      span: Span { from: 10, to: 20 },
      whose: :crew("painters"),
      reason: "Late",
    }),
    Event.voided("Oops"),
    Event.allowance_changed(on_offer.history.jobs[0], 30, "Smoke"),
  )
  expect may_add(:manager, :office, event)
  expect not may_add(:office, :office, event)
}

test "only the manager undoes a strike-out" {
  var before = starting_state(), saved = on_offer
  saved.history.entries.push(entry_by(:office, :voided("Oops")))
  before.vacancies.put("maple", saved)

  role = each(Role.office, Role.manager)
  saved.history.entries.push(entry_by(:office, :restored("No mistake"), at: 100))
  expect is_allowed_from(before, role, db => db.vacancies.put("maple", saved)) == (role is :manager)
}

test "only the manager drops a job whose allowance she has changed" {
  var before = starting_state(), saved = on_offer
  (role, is_changed) = (each(Role.office, Role.manager), each(false, true))
  saved.history.entries.clear()
  if is_changed {
    cut = Event.allowance_changed(saved.history.jobs[0], 4, "One wall")
    saved.history.entries.push(entry_by(:office, cut))
  }

  before.vacancies.put("maple", saved)
  saved.history.entries.push(entry_by(:office, :job_dropped("painters"), at: 100))
  expect is_allowed_from(before, role, db => db.vacancies.put("maple", saved))
    == (role is :manager or not is_changed)
}

test "only the manager's move-in takes over an hour from a crew" {
  var before = starting_state(), saved = on_offer
  saved.history.entries.push(Entry { at: 30, by: "Pat", side: :crew("painters"), event: :accepted })
  before.vacancies.put("maple", saved)

  (role, date) = (each(Role.office, Role.manager), each(39, 40))
  saved.history.entries.push(Entry { at: 100, by: "Pat", side: :office, event: :moved_in(date) })
  expect is_allowed_from(before, role, db => db.vacancies.put("maple", saved))
    == (role is :manager or date == 40)
}

test "only the office corrects a move-out, from the time that it had to one that has passed" {
  role = each(Role.crew, Role.display, Role.office, Role.manager)
  side = each(Holder.office, Holder.crew("painters"))
  expect may_add(role, side, :move_out_corrected(10, 100, "A typo"))
    == (role is :office | :manager and side is :office)
  expect not may_add(role, side, :move_out_corrected(9, 100, "A typo"))
  expect not may_add(role, side, :move_out_corrected(10, 101, "A typo"))
}

test "only the manager corrects a move-out across time that she has ruled on" {
  var before = starting_state(), saved = on_offer
  late = Attribution { span: Span { from: 15, to: 20 }, whose: :crew("painters"), reason: "Late" }
  saved.history.entries.push(entry_by(:office, :reassigned(late)))
  before.vacancies.put("maple", saved)

  (role, to) = (each(Role.office, Role.manager), each(15, 16))
  saved.history.entries.push(entry_by(:office, :move_out_corrected(10, to, "A typo"), at: 100))
  expect is_allowed_from(before, role, db => db.vacancies.put("maple", saved))
    == (role is :manager or to == 15)
}

test "only the manager changes the settings" {
  role = each(Role.office, Role.manager)
  expect is_allowed(role, db => db.answer_hours = 9) == (role is :manager)
  expect is_allowed(role, db => db.seasons.put(90, "Spring")) == (role is :manager)
}

fn week_from(at: Minute, zone: Str = "UTC") -> Amendment {
  Amendment { at, by: "Pat", change: :week_set(usual_week(zone)) }
}

test "only the manager changes the hours, and only from now on" {
  var before = starting_state()
  before.hours.insert(0, week_from(50))
  role = each(Role.crew, Role.display, Role.office, Role.manager)
  expect is_allowed_from(before, role, db => db.hours.put(1, week_from(100))) == (role is :manager)
  expect not is_allowed_from(before, role, db => db.hours.put(1, week_from(99)))
  expect not is_allowed_from(before, role, db => db.hours.put(each(-1, 0, 2), week_from(100)))
  expect not is_allowed_from(before, role, db => db.hours.remove(0))
}

test "the referee allows every change to the hours" {
  expect not is_allowed(:manager, db => db.hours.put(0, week_from(100, zone: "Mars/Olympus")))
}

test "a change to the hours touches no history or rent" {
  var withdrawn = on_offer
  withdrawn.history.entries.push(entry_by(:office, :withdrawn, at: 100))
  (sets_hours, sets_rent) = (each(false, true), each(false, true))
  is_taken = is_allowed(:manager, db => {
    if sets_hours { db.hours.put(0, week_from(100)) }
    if sets_rent { db.set_rent("maple", 900) } else { db.vacancies.put("maple", withdrawn) }
  })

  expect is_taken == not sets_hours
}

test "only the manager loads a sample, and a real vacancy can't become one" {
  made_up = SavedVacancy { ..on_offer, unit: "Oak 2", is_sample: true }
  expect is_allowed(:manager, db => db.vacancies.put("oak", made_up))
  expect not is_allowed(:office, db => db.vacancies.put("oak", made_up))
  expect not is_allowed(:manager, db => db.vacancies.put("maple", made_up))
}

test "not even a sample's history can be unsound" {
  (painted, roofed) = (Holder.crew("painters"), Holder.crew("roofers"))
  early = Attribution { span: Span { from: 10, to: 20 }, whose: painted, reason: "Late" }
  var made_up = SavedVacancy { ..on_offer, unit: "Oak 2", is_sample: true }
  made_up.history.entries.push(entry_by(:office, :reassigned(early)))
  made_up.history.entries.push(entry_by(painted, :contested(early)))
  expect is_allowed(:manager, db => db.vacancies.put("oak", made_up))

  made_up.history.entries.push(
    each(
      entry_by(:office, :withdrawn, at: 29),
      entry_by(:office, :moved_in(31)),
      entry_by(:office, :move_out_corrected(10, 31, "A typo")),
      entry_by(:office, :offered(roofed, "", 2)),
      entry_by(:office, :job_dropped("painters")),
      entry_by(:office, :job_added(on_offer.history.jobs[0])),
      entry_by(:office, :reassigned(Attribution { ..early, whose: :office })),
      entry_by(:office, :reassigned(Attribution { ..early, span: Span { from: 20, to: 31 } })),
      entry_by(painted, :contested(early)),
    )
  )
  expect not is_allowed(:manager, db => db.vacancies.put("oak", made_up))
}

test "nor can it start after a crew has accepted the keys" {
  var made_up = SavedVacancy { ..on_offer, unit: "Oak 2", is_sample: true }
  to = each(30, 31)
  made_up.history.entries.push(entry_by(:crew("painters"), :accepted))
  made_up.history.entries.push(entry_by(:office, :move_out_corrected(10, to, "A typo"), at: 40))
  expect is_allowed(:manager, db => db.vacancies.put("oak", made_up)) == (to == 30)
}

fn entry_by(side: Holder, event: Event, at: Minute = 30) -> Entry {
  Entry { at, by: "Someone", side, event }
}
