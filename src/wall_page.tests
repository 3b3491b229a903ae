// The wall display, checked against figures that were worked out by hand.
import test_tabs { css }
import server/scenarios { wait }
import ./helpers { Property, new_property, two_turnovers, wait_until }
import ./keys
import ./main { play }
import ./screen_helpers { ranking_shown, shares_shown, strips }
import ./seasons

with scenarios, test_tabs

test "the wall ranks the crews, and shows each vacancy and what it has cost" {
  play(() => {
    wall = two_turnovers().manager.open_tab("/wall")
    expect wall.texts(css(".totals dd")) == ["1", "1", "19h", "$48", "$73"]
    expect wall.texts(css(".ranking li")) == [
      "1 Cleaners 75% of allowance 3h of 4h 1 of 1 on time",
      "2 Painters 120% of allowance 12h of 10h 0 of 1 on time",
      "Office 33% of empty time 9h, and not ranked",
    ]
    expect wall.attribute(css(".leader .gauge i"), "style") == "width: 50%;"
    expect strips(wall) == ["Maple 1", "8h", "$16", "Oak 2", "19h", "$57"]
    expect wall.attribute(css(".running"), "style") == "inset-inline-start: 26.31%; width: 15.78%;"
    expect wall.texts(css(".overdue span")) == ["Maple 1 has waited 2h for Cleaners"]

    wall.click("Hide rent")
    wall.reload()
    expect not wall.screen().contains("$")
  })
}

test "a crew sees the same ranking, with no money" {
  play(() => {
    wall = two_turnovers().pat.open_tab("/wall")
    expect wall.texts(css(".ranking .figure b")) == ["75%", "120%", "33%"]
    expect not wall.screen().contains("$") and not wall.is_visible("Hide rent")
  })
}

test "a recall undoes a job's having been finished in an earlier turn" {
  play(() => {
    property = new_property()
    id = property.move_out("Maple 1")
    property.pass(id, :office, :painters)
    wait_until(1, "15:00")
    property.pass(id, :painters, :cleaners)
    wait_until(1, "16:00")
    property.pass(id, :cleaners, :painters)
    wait_until(1, "17:00")
    property.manager.send(Server.keys.recall(property.keys(id), "A leak"))

    expect shares_shown(property, id)[0] == "Painters Paint | 10h | 6h | 6h | $18 | Keys recalled"
    expect ranking_shown(property)[..2]
      == ["1 Cleaners 25% of allowance 1h of 4h 1 of 1 on time", "Painters – No job finished yet"]
  })
}

test "a new season clears the ranking, and splits the lost rent with the old one" {
  play(() => {
    property = two_turnovers()
    property.manager.send(Server.seasons.begin("Spring"))
    wait(1h)
    wall = property.manager.open_tab("/wall")
    expect wall.texts(css("h1, .totals dd")) == ["Spring", "1", "0", "$48", "$2"]
    expect wall.texts(css(".ranking .figure b")) == ["–", "–", "0%"]

    wall.type("Season", "Opening season")
    expect wall.texts(css(".totals dd")) == ["1", "19h", "$73"]
    expect wall.texts(css(".ranking .figure b")) == ["75%", "120%", "33%"]
    wall.click("Hide rent")
    wall.type("Season", "Spring")
    expect not wall.screen().contains("$")
  })
}

test "the wall follows new move-outs, and turns its own pages" {
  play(() => {
    property = new_property()
    wall = property.manager.open_tab("/wall")
    expect wall.is_visible("No apartment has been empty this season.")
    for number in 1..=9 {
      _ = property.move_out("Elm {number}", ago: 1h * (10 - number))
    }

    wait(2s)
    expect wall.count(css(".strips li")) == 8
    wait(15s)
    expect wall.texts(css(".strips a")) == ["Elm 9"]
    wait(15s)
    expect wall.count(css(".strips li")) == 8
  })
}

// 260 apartments went to the office for 4h, the painters for 12h and the cleaners for 3h, and have
// been let. 40 more were in the office for 1h and have been with the painters for 15h. Their keys
// have been on offer for 3h, and Elm 40's for 15h.
fn busy_season() -> Property {
  property = new_property()
  let_again = List.filled_by(260, i => property.move_out("Oak {i + 1}", ago: 4h))
  stuck = List.filled_by(40, i => property.move_out("Elm {i + 1}", ago: 1h))
  for id in let_again + stuck { property.pass(id, :office, :painters) }
  property.offer(stuck[39], :painters, :cleaners)
  wait(12h)
  for id in let_again { property.pass(id, :painters, :cleaners) }
  for id in stuck[..39] { property.offer(id, :painters, :cleaners) }
  wait(3h)
  for id in let_again { property.move_in(id, Clock.now()) }

  property
}

test "a wall of 300 vacancies adds up, shows each empty one in turn, and replays" {
  set_time_limit(5m)
  play(() => {
    wall = busy_season().manager.open_tab("/wall")
    expect wall.texts(css(".totals dd")) == ["40", "260", "19h", "$2,880", "$16,740"]
    expect wall.texts(css(".ranking li")) == [
      "1 Cleaners 75% of allowance 780h of 1,040h 260 of 260 on time",
      "2 Painters 124% of allowance 3,720h of 3,000h 0 of 300 on time",
      "Office 19% of empty time 1,080h, and not ranked",
    ]

    expect wall.texts(css(".overdue span")) == [
      "Elm 40 has waited 15h for Cleaners · Elm 1 has waited 3h for Cleaners · Elm 2 has waited 3h for Cleaners · and 37 more",
    ]

    // Nobody scrolls a wall, so all eight strips have to fit on a small TV.
    wall.resize(1_280, 720)
    last_strip = wall.bounding_box(css(".strips li:last-child"))
    expect last_strip.y + last_strip.height <= wall.bounding_box(css(".wall > footer")).y

    var shown = List<Text>()
    for _ in 0..6 {
      shown.append(wall.texts(css(".strips a")))
      wait(15s + 100ms)
    }

    expect shown == List.filled_by(48, i => "Elm {i % 40 + 1}")

    wall.type("Time", "900")
    expect wall.texts(css(".totals dd")) == ["300", "0", "$21,600", "$13,140"]
    expect wall.texts(css(".ranking .figure b")) == ["110%", "–", "25%"]
  })
}
