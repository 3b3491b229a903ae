// The wall's replay.
import calls { Seen }
import random
import test_tabs { BrowserTab, css }
import server/scenarios { wait }
import ../share/stop { Stop }
import ./contests
import ./helpers {
  Property, at_hour, in_march, new_property, painted_on_tuesday, two_turnovers, wait_until,
}
import ./main { play }
import ./plans
import ./screen_helpers { strips, totals }
import ./seasons
import ./vacancies { Details }

with scenarios, test_tabs

// The slider counts minutes from the replay's start.
fn wind_to(wall: BrowserTab, after: Duration, reads: Str) {
  wall.type("Time", "{after.ms() / 60_000}")
  expect wall.texts(css("hgroup p"))[0].starts_with("Replay {reads} ")
}

test "a replay has the figures of the slider's minute, and plays on to the present" {
  play(() => {
    wall = two_turnovers().manager.open_tab("/wall")
    wall.type("Time", "900")
    expect wall.texts(css("hgroup p"))
      == ["Replay Mar 1, 9:00 PM · Scores are in working hours Oak 2: Painters accepted the keys"]
    expect strips(wall) == ["Oak 2", "15h", "$45"]
    expect wall.texts(css(".ranking .figure b")) == ["110%", "–", "27%"]

    wall.click("Replay")
    wait(15s)
    expect wall.texts(css(".lamp")) == ["Live"] and wall.is_disabled("End replay")
    expect wall.texts(css(".strips a")) == ["Maple 1", "Oak 2"]
  })
}

test "a replay has a ruling and a new allowance from the minute in which each was recorded" {
  play(() => {
    property = new_property()
    id = property.move_out("Maple 1")
    property.pass(id, :office, :painters)
    wait_until(1, "22:00")
    property.pass(id, :painters, :cleaners)
    wait_until(2, "00:00")
    property.pass(id, :cleaners, :office)
    property.contest(id, at_hour(12), at_hour(15), :office)
    wait_until(2, "09:00")
    property.rule(id, 0, at_hour(12), at_hour(15), :office)
    wait_until(2, "10:00")
    painting = Seen.of(property.usual_jobs()[0])
    property.manager.send(Server.plans.set_allowance(id, painting, 12, "Smoke"))
    wait_until(2, "12:00")

    wall = property.manager.open_tab("/wall")
    for (after, reads, score, stripes, news) in [
      (22h + 59m, "8:59 AM", "120%", 1, "Painters contested 3h"),
      (23h, "9:00 AM", "90%", 0, "The manager ruled that 3h belongs to Office"),
      (24h, "10:00 AM", "75%", 0, "The allowance for Painters went from 10h to 12h"),
    ] {
      wind_to(wall, after, "Mar 2, {reads}")
      expect wall.texts(css(".ranking .color-pink .figure b")) == [score]
      expect wall.count(css(".contested")) == stripes
      expect wall.texts(css(".news")) == ["Maple 1: {news}"]
    }
  })
}

// ## Records that were late, corrected or undone

test "a forgotten move-in and the next move-out never show an apartment as empty twice" {
  play(() => {
    property = new_property()
    id = property.move_out("Maple 1")
    wait_until(4, "10:00")
    property.move_in(id, in_march(1, "17:00"))
    _ = property.move_out("Maple 1", ago: 24h)

    wall = property.manager.open_tab("/wall")
    wind_to(wall, 60h, "Mar 3, 10:00 PM")
    expect strips(wall) == ["Maple 1", "12h", "$36", "Maple 1", "7h", "$21"]
    expect wall.count(css(".running")) == 1
    expect totals(wall)
      == "Empty 1 Moved in 1 Average vacancy 7h Losing each day $72 Rent lost this season $57"
    wind_to(wall, 26h, "Mar 2, 12:00 PM")
    expect totals(wall)
      == "Empty 0 Moved in 1 Average vacancy 7h Losing each day $0 Rent lost this season $21"
  })
}

test "a move-out that was typed a year early leaves no year in the replay" {
  play(() => {
    property = new_property()
    id = property.move_out("Maple 1", ago: 24h * 365)
    wait(5m)
    property.correct_move_out(id, in_march(1, "09:00"))
    wait_until(1, "13:15")

    wall = property.manager.open_tab("/wall")
    expect strips(wall) == ["Maple 1", "4h 15m", "$13"]
    expect wall.attribute("Time", "max") == "255"
    wind_to(wall, 0s, "Mar 1, 9:00 AM")
    wind_to(wall, 1h, "Mar 1, 10:00 AM")
    expect strips(wall) == ["Maple 1", "1h", "$3"]
  })
}

test "a replay has a corrected move-out from its start, and each handoff when it was recorded" {
  play(() => {
    property = new_property()
    property.correct_move_out(painted_on_tuesday(property), in_march(1, "18:00"))
    wait(1h)

    wall = property.manager.open_tab("/wall")
    wind_to(wall, 17h, "Mar 2, 11:00 AM")
    expect strips(wall) == ["Maple 1", "17h", "$51"]
    expect wall.texts(css(".whose .holder")) == ["Office"]
    wind_to(wall, 20h, "Mar 2, 2:00 PM")
    expect strips(wall) == ["Maple 1", "20h", "$60"]
    expect wall.texts(css(".whose .holder")) == ["Painters"]
  })
}

test "a replay tells of a correction when it was recorded, and its figures don't jump then" {
  play(() => {
    property = new_property()
    property.correct_move_out(painted_on_tuesday(property), in_march(1, "18:00"))
    wait(1h)
    wall = property.manager.open_tab("/wall")
    for (position, time, news, length, lost) in [
      ("1200", "2:00 PM", "Painters accepted the keys", "20h", "$60"),
      ("1259", "2:59 PM", "Painters accepted the keys", "20h 59m", "$63"),
      ("1260", "3:00 PM", "The move-out was corrected", "21h", "$63"),
    ] {
      wall.type("Time", position)
      expect wall.texts(css("hgroup p"))
        == ["Replay Mar 2, {time} · Scores are in working hours Maple 1: {news}"]
      expect strips(wall) == ["Maple 1", length, lost]
    }
  })
}

test "a move-in that's recorded in the next season is in the replay of its own" {
  play(() => {
    property = new_property()
    (maple, _) = (property.move_out("Maple 1"), property.move_out("Oak 2"))
    wait_until(2, "08:00")
    property.manager.send(Server.seasons.begin("Spring"))
    wait_until(2, "15:00")
    property.move_in(maple, in_march(1, "17:00"))

    wall = property.manager.open_tab("/wall")
    wind_to(wall, 4h, "Mar 2, 12:00 PM")
    expect wall.texts(css(".strips a")) == ["Oak 2"]
    expect totals(wall) == "Empty 1 Moved in 0 Losing each day $72 Rent lost this season $12"

    wall.type("Season", "Opening season")
    wind_to(wall, 10h, "Mar 1, 8:00 PM")
    expect wall.texts(css(".let a, .let .whose")) == ["Maple 1", "Moved in Mar 1, 5:00 PM"]
    expect totals(wall)
      == "Empty 1 Moved in 1 Average vacancy 7h Losing each day $72 Rent lost this season $51"
  })
}

test "a move-in that was undone doesn't stop a replay" {
  play(() => {
    property = new_property()
    id = property.move_out("Maple 1")
    property.pass(id, :office, :painters)
    wait_until(1, "15:00")
    property.pass(id, :painters, :cleaners)
    wait_until(1, "20:00")
    property.move_in(id, in_march(1, "12:00"), by: property.manager)
    wait(each(0s, 30m))
    property.put_back(id, :move_in)
    wait_until(1, "21:00")

    wall = property.manager.open_tab("/wall")
    wind_to(wall, 8h, "Mar 1, 6:00 PM")
    expect strips(wall) == ["Maple 1", "8h", "$24"] and totals(wall).starts_with("Empty 1 ")
    wind_to(wall, 10h + 20m, "Mar 1, 8:20 PM")
    expect strips(wall) == ["Maple 1", "10h 20m", "$31"] and totals(wall).starts_with("Empty 1 ")
    expect wall.texts(css(".news")) == ["Maple 1: Cleaners accepted the keys"]
  })
}

test "a replay has no waiting offer from the date of the move-in, and tells of the move-in then" {
  play(() => {
    property = new_property()
    id = property.move_out("Maple 1")
    property.offer(id, :office, :painters)
    wait_until(1, "20:00")
    property.move_in(id, in_march(1, "13:00"), by: property.manager)

    wall = property.manager.open_tab("/wall")
    wind_to(wall, 179m, "Mar 1, 12:59 PM")
    expect wall.texts(css(".overdue span")) == ["Maple 1 has waited 2h 59m for Painters"]
    wind_to(wall, 3h, "Mar 1, 1:00 PM")
    expect wall.count(css(".overdue")) == 0
    expect wall.texts(css(".news")) == ["Maple 1: The new tenant moved in on Mar 1, 1:00 PM"]
  })
}

test "a replay runs on through a stop that was undone, but not the offer that it ended" {
  stop = each(Stop.move_in, Stop.strike_out)
  play(() => {
    property = new_property()
    id = property.move_out("Maple 1")
    property.offer(id, :office, :painters)
    wait_until(1, "15:00")
    if stop is :move_in {
      property.move_in(id, in_march(1, "11:00"), by: property.manager)
    } else {
      property.strike_out(id)
    }

    wait_until(1, "17:00")
    property.put_back(id, stop)
    wait(1h)

    wall = property.manager.open_tab("/wall")
    for (hours, reads, overdue) in [(4, "2:00 PM", 1), (6, "4:00 PM", 0), (7, "5:00 PM", 0)] {
      wind_to(wall, 1h * hours, "Mar 1, {reads}")
      expect strips(wall) == ["Maple 1", "{hours}h", "${hours * 3}"]
      expect wall.count(css(".overdue")) == overdue
    }
  })
}

test "a replay stripes only the contested time that's still in the vacancy" {
  play(() => {
    property = new_property()
    id = property.move_out("Maple 1", ago: 4h)
    property.pass(id, :office, :painters)
    wait_until(1, "14:00")
    property.reassign(id, at_hour(6), at_hour(10), :painters)
    property.contest(id, at_hour(6), at_hour(14), :office)
    wait_until(1, "16:00")
    property.pat.send(Server.contests.drop(id, 0))
    property.correct_move_out(id, in_march(1, "08:00"), by: property.manager)
    property.move_in(id, in_march(1, "12:00"), by: property.manager)

    wall = property.manager.open_tab("/wall")
    wind_to(wall, 7h, "Mar 1, 3:00 PM")
    expect wall.attribute(css(".contested"), "style") == "inset-inline-start: 0%; width: 100%;"
  })
}

test "a replay that's playing through a mistyped year leaves it once that's corrected" {
  play(() => {
    property = new_property()
    id = property.move_out("Maple 1", ago: 24h * 365)
    wall = property.manager.open_tab("/wall")
    wall.click("Replay")
    wait(1s)
    property.correct_move_out(id, in_march(1, "09:00"))
    wait(10s)
    expect wall.texts(css(".lamp")) == ["Live"]
  })
}

// ## Random bookkeeping

// A vacancy as it stands, in hours from midnight on March 1.
type Stay { id: Text, moved_out: Int, moved_in: Int? = none, is_struck_out: Bool = false }

fn Stay.is_empty_at(self, hour: Int) -> Bool {
  not @is_struck_out and @moved_out <= hour and hour < (@moved_in else (hour + 1))
}

// The manager tries to change a vacancy, with a time that may be long past. Returns how it would
// stand, if the server takes that.
fn try_a_change(edit dice: random.Rng, property: Property, stay: Stay, hour: Int) -> Stay? {
  (manager, id, keys) = (copy property.manager, copy stay.id, property.keys(stay.id))
  (reply, changed) = match dice.below(6) {
    0 | 1 => (
      manager.post_call(Server.vacancies.move_in(keys, at_hour(hour))),
      Stay { ..stay, moved_in: hour },
    )
    2 => {
      was = Seen.of(property.ledger(id).moved_out)
      reply = manager.post_call(Server.vacancies.correct_move_out(id, was, at_hour(hour), "A typo"))
      (reply, Stay { ..stay, moved_out: hour })
    }
    3 => (
      manager.post_call(Server.vacancies.strike_out(keys, "A mistake")),
      Stay { ..stay, is_struck_out: true },
    )
    else => {
      stop = try Stop.of(property.ledger(id).status)
      reply = manager.post_call(Server.vacancies.put_back(keys, stop, "A mix-up"))
      moved_in = if stay.is_struck_out { stay.moved_in } else { none }
      (reply, Stay { ..stay, moved_in, is_struck_out: false })
    }
  }

  if reply.status() == 200 { changed } else { none }
}

// Something is tried each hour, until just before `last_hour`. Oak 2's hour on the first day is
// recorded last, so there's always something to replay.
fn keep_books_badly(property: Property, seed: u32, last_hour: Int) -> List<Stay> {
  var dice = random.new(seed), stays = List<Stay>()
  for now in 10..last_hour {
    (hour, place) = (now - dice.below(min(now, 15)), dice.below(stays.size + 1))
    if place < stays.size {
      if try_a_change(edit dice, property, stays[place], hour) is some(it) { stays[place] = it }
    } else {
      details = Details { unit: "Maple {dice.below(2)}", rent: 2_160 }
      id = some(property.olive.send(Server.vacancies.open(details, at_hour(hour), []))) catch _ {
        none
      }

      if id is some(opened) { stays.push(Stay { id: opened, moved_out: hour }) }
    }

    wait(1h)
  }

  oak = property.move_out("Oak 2", ago: 1h * (last_hour - 8))
  property.move_in(oak, at_hour(9), by: property.manager)
  stays + [Stay { id: oak, moved_out: 8, moved_in: 9 }]
}

test "however late or wrong the records were, a replay has just the hours that were really empty" {
  set_time_limit(3m)
  (seed, last_hour) = (each(0..10), 50)
  play(() => {
    property = new_property()
    stays = keep_books_badly(property, u32(seed), last_hour)
    wall = property.manager.open_tab("/wall")
    start = stays.filter(it => not it.is_struck_out).map(it => it.moved_out).min()
      else panic("Oak 2 counts")
    expect wall.attribute("Time", "max") == "{(last_hour - start) * 60}"

    var lost = 0
    for hour in start..last_hour {
      wall.type("Time", "{(hour - start) * 60}")
      (empty, figures) = (stays.count(it => it.is_empty_at(hour)), wall.texts(css(".totals dd")))
      expect figures[0] == "{empty}" and figures[figures.size - 2..] == ["${empty * 72}", "${lost}"]
      lost += empty * 3
    }
  })
}

// ## How a replay ends

// Nobody watches over a wall, so a replay has to end by itself.

fn reading(wall: BrowserTab) -> List<Text> { wall.texts(css(".lamp, .length, .lost")) }

test "a replay ends at the slider's right end, and five minutes after it was left" {
  play(() => {
    property = new_property()
    _ = property.move_out("Maple 1")
    wait_until(1, "15:00")
    wall = property.manager.open_tab("/wall")
    wall.type("Time", "120")
    wall.type("Time", "300")
    expect reading(wall) == ["Live", "5h", "$15"] and wall.is_disabled("End replay")

    wall.type("Time", "120")
    wait_until(1, "15:04")
    expect reading(wall) == ["Replay", "2h", "$6"]
    wait_until(1, "15:06")
    wait(1s)
    expect reading(wall) == ["Live", "5h 6m", "$15"] and wall.is_disabled("End replay")
  })
}

// What may be done at a wall that's showing the past, or behind its back.
type Step = slide | slide_to_end | play_and_pause | play_and_slide_to_end | end | strike_out

test "whatever was last done to a replay, the wall stays there for five minutes and no longer" {
  set_time_limit(3m)
  (step, is_past_season) = (Step.all[each(0..Step.all.size)], each(false, true))
  play(() => {
    property = new_property()
    id = property.move_out("Maple 1", ago: 5h)
    if is_past_season { property.manager.send(Server.seasons.begin("Spring")) }
    wall = property.manager.open_tab(if is_past_season { "/wall?season=0" } else { "/wall" })
    at_rest = if is_past_season { "Final standings" } else { "Live" }
    wall.type("Time", "60")
    wait(3m)

    right_end = wall.attribute("Time", "max") else panic("a slider has one")
    if step is :play_and_pause | :play_and_slide_to_end {
      wall.click("Replay")
      wait(1s)
    }

    match step {
      :slide => wall.type("Time", "0")
      :slide_to_end | :play_and_slide_to_end => wall.type("Time", right_end)
      :play_and_pause => wall.click("Pause")
      :end => wall.click("End replay")

      // That leaves nothing to replay, and so no slider or buttons.
      :strike_out => property.strike_out(id)
    }

    left = match step {
      :slide | :play_and_pause => 5m
      :strike_out => 2m
      :slide_to_end | :play_and_slide_to_end | :end => 0s
    }

    if left > 0s {
      wait(left - 2s)
      expect wall.texts(css(".lamp")) == ["Replay"]
      wait(4s)
    }

    for _ in 0..2 {
      expect wall.texts(css("hgroup p"))[0].starts_with(at_rest) and not wall.is_visible("Pause")
      wait(1s)
    }
  })
}
