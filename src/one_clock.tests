// An apartment is never put on the clock twice for the same time.
import calls { Edit }
import random
import tasks
import server/scenarios { wait }
import ../share/history { Entry, Event, History }
import ../share/minutes { Minute }
import ./helpers { new_property }
import ./main { play }
import ./state { SavedVacancy, State, is_allowed_from }
import ./vacancies { Details }

const maple = Details { unit: "Maple 1", rent: 2_160 }

test "when two people record the same move-out at once, one is refused" with scenarios {
  play(() => {
    property = new_property()
    clerks = [copy property.olive, copy property.manager]
    units = ["Maple 1", "maple 1 "]
    replies = tasks.map_index(2, i => {
      clerks[i].post_call(
        Server.vacancies.open(Details { ..maple, unit: units[i] }, Clock.now(), [])
      )
    })

    expect replies.count(reply => reply.status() == 200) == 1
    expect replies.count(reply => reply.contains("already on the clock")) == 1
  })
}

test "an apartment's next vacancy can't overlap its last, unless that's struck out" with scenarios {
  play(() => {
    property = new_property()
    first = property.move_out("Maple 1", ago: 5h)
    property.move_in(first, Clock.now() - 2h)
    expect property.move_out("Maple 1", ago: 3h) fails e
      and e.message.contains("already on the clock")
    second = property.move_out("Maple 1", ago: 2h)

    putting_back = Server.vacancies.put_back(property.keys(first), :move_in, "They never came")
    expect property.manager.send(putting_back) fails e
      and e.message.contains("already on the clock")
    striking = Server.vacancies.strike_out(property.keys(second), "Entered twice")
    expect property.olive.send(striking) fails e and e.kind is :forbidden
    property.manager.send(striking)
    property.manager.send(putting_back)
  })
}

test "an apartment that's on the clock can't go on it again with other spaces in its name"
    with scenarios {
  play(() => {
    property = new_property()
    (_, other) = (property.move_out("Maple 1"), property.move_out("Maple 2"))
    for unit in ["Maple  1", "maple\u{a0}1"] {
      expect property.move_out(unit) fails e and e.message.contains("already on the clock")
      renaming = Edit.of(Details { ..maple, unit: "Maple 2" }, Details { ..maple, unit })
      expect property.olive.send(Server.vacancies.correct(other, renaming)) fails e
        and e.message.contains("already on the clock")
    }

    for unit in ["Maple 11", "Maple #1", "Maple1"] { _ = property.move_out(unit) }
    expect property.olive.send(Server.vacancies.still_empty()).size == 5
  })
}

test "a vacancy can't be put back over a later one whose name is spaced differently"
    with scenarios {
  play(() => {
    property = new_property()
    first = property.move_out("Maple 1")
    wait(1h)
    property.move_in(first, Clock.now())
    wait(1h)
    _ = property.move_out("Maple  1")
    expect property.put_back(first, :move_in) fails e and e.message.contains("already on the clock")
  })
}

// ## Random changes

// These are tried on `State.rules`, under random spellings of a few apartments' names. The model
// knows which apartment each spelling was made from, so it never compares names.

// Each of these is another apartment, given as the words of its name.
const apartments: List<List<Text>> = [["Maple", "1", "B"], ["Maple", "1B"], ["Maple", "#1", "B"]]

// Every character that Unicode calls white space.
const spaces = " \t\n\u{b}\u{c}\r\u{85}\u{a0}\u{1680}\u{2000}\u{2001}\u{2002}\u{2003}\u{2004}"
  + "\u{2005}\u{2006}\u{2007}\u{2008}\u{2009}\u{200a}\u{2028}\u{2029}\u{202f}\u{205f}\u{3000}"

fn gap(edit dice: random.Rng, least: Int) -> Text {
  var choices = List<Text>(), drawn = ""
  for space in spaces.chars { choices.push("{space}") }
  for _ in 0..least + dice.below(3) { drawn.add(choices[dice.below(choices.size)]) }
  drawn
}

fn spelling(edit dice: random.Rng, apartment: Int) -> Text {
  var name = ""
  for i, word in apartments[apartment] {
    name.add(gap(edit dice, min(i, 1)))
    name.add(if dice.below(2) == 0 { word.upper_ascii() } else { word.lower_ascii() })
  }

  name + gap(edit dice, 0)
}

// This is when `is_allowed_from` makes each change.
const now = 100

data Stay {
  apartment: Int,
  moved_out: Minute,
  moved_in: Minute? = none,
  is_struck_out: Bool = false,
}

fn Stay.runs_at(self, minute: Int) -> Bool {
  not @is_struck_out and @moved_out <= minute < (@moved_in else now + 1)
}

fn Stay.doubles(self, other: Stay) -> Bool {
  @apartment == other.apartment
    and any minute in 0..=now { @runs_at(minute) and other.runs_at(minute) }
}

// Whether they share a minute that this one didn't have as it `was`.
fn Stay.doubles_more(self, was: Stay, other: Stay) -> Bool {
  @apartment == other.apartment and any minute in 0..=now {
    @runs_at(minute) and other.runs_at(minute) and not was.runs_at(minute)
  }
}

type Step =
  | open
  | rename
  | move_in
  | undo_move_in
  | strike_out
  | undo_strike_out
  | chase
  | correct_move_out

// One vacancy, as it's saved and as the model has it.
data Twin { saved: SavedVacancy, stay: Stay }

fn Twin.opened(edit dice: random.Rng, apartment: Int) -> Twin {
  moved_out: Minute = now - dice.below(6)
  Twin {
    saved: SavedVacancy {
      unit: spelling(edit dice, apartment),
      history: History { moved_out, jobs: [] },
    },
    stay: Stay { apartment, moved_out },
  }
}

fn Twin.write(edit self, event: Event) {
  @saved.history.entries.push(Entry { at: now, by: "Manager", side: :office, event })
}

// Returns none if the vacancy is in no state for that step.
fn Twin.after(take self, edit dice: random.Rng, step: Step) -> Twin? {
  (is_let, is_struck_out) = (@stay.moved_in is not none, @stay.is_struck_out)
  apartment = dice.below(apartments.size)
  match step {
    :open => return Twin.opened(edit dice, apartment)
    :rename => {
      @saved.unit = spelling(edit dice, apartment)
      @stay.apartment = apartment
    }
    :chase => @saved.chased_move += 1
    :move_in if not is_let and not is_struck_out => {
      at: Minute = @stay.moved_out + dice.below(now - @stay.moved_out + 1)
      @write(:moved_in(at))
      @stay.moved_in = at
    }
    :correct_move_out if not is_struck_out => {
      to: Minute = max(0, (@stay.moved_in else now) - dice.below(12))
      if to == @stay.moved_out { return none }
      @write(:move_out_corrected(@stay.moved_out, to, "Because"))
      @stay.moved_out = to
    }
    :undo_move_in if is_let and not is_struck_out => {
      @write(:reopened("Because"))
      @stay.moved_in = none
    }
    :strike_out if not is_struck_out => {
      @write(:voided("Because"))
      @stay.is_struck_out = true
    }
    :undo_strike_out if is_struck_out => {
      @write(:restored("Because"))
      @stay.is_struck_out = false
    }
    else => return none
  }

  self
}

// Returns the kinds of step that were refused.
fn play_random_changes(seed: u32) -> Set<Step> {
  var dice = random.new(seed), db = State {}, twins = List<Twin>(), refused = Set<Step>()

  // If there's more than one of these, they overlap, as an earlier release's could.
  for place in 0..1 + dice.below(3) {
    twins.push(Twin.opened(edit dice, 0))
    db.vacancies.put("{place}", twins[place].saved)
  }

  for _ in 0..300 {
    (step, picked) = (Step.all[dice.below(Step.all.size)], dice.below(twins.size))
    changed = twins[picked].after(edit dice, step) else continue
    place = if step is :open { twins.size } else { picked }
    starts_a_clock = step is :open | :undo_move_in | :undo_strike_out
      or changed.stay.apartment != twins[picked].stay.apartment
    is_doubled = any i, other in twins { i != place and changed.stay.doubles(other.stay) }
    doubles_more = any i, other in twins {
      i != picked and changed.stay.doubles_more(twins[picked].stay, other.stay)
    }

    is_taken = is_allowed_from(db, :manager, next => next.vacancies.put("{place}", changed.saved))
    expect is_taken
      == not if step is :correct_move_out { doubles_more } else { starts_a_clock and is_doubled }
    if not is_taken {
      _ = refused.add(step)
      continue
    }

    db.vacancies.put("{place}", changed.saved)
    if step is :open { twins.push(changed) } else { twins[place] = changed }
  }

  refused
}

test "a change is refused just if it puts an apartment on the clock twice" (seed: u32) {
  _ = play_random_changes(seed)
}

test "each way of starting a clock is refused in most random runs" {
  played = List.filled_by(20, seed => play_random_changes(u32(seed)))
  for step in [Step.open, :rename, :undo_move_in, :undo_strike_out, :correct_move_out] {
    expect played.count(refused => refused.has(step)) > 10
  }
}
