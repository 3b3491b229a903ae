// Nobody scrolls a wall, so whatever doesn't fit on its screen is never seen. These need Chromium.
import calls { Edit }
import test_tabs { BrowserTab, css }
import server/scenarios { wait }
import ../share/calendar { usual_week }
import ../share/crew { Profile }
import ./crews
import ./helpers { Property, new_property }
import ./main { play }
import ./seasons

with scenarios, test_tabs

// There are two pages of these, and each has a handoff that's overdue.
fn crowded_wall(property: Property, building: Str) -> BrowserTab {
  for number in 1..=9 {
    id = property.move_out("{building} {number}B", ago: 5h)
    property.pass(id, :office, :painters)
    property.offer(id, :painters, :cleaners)
  }

  wait(12h)
  property.manager.open_tab("/wall")
}

test "all eight strips fit on the wall when the apartments have names of three words" {
  set_time_limit(3m)
  play(() => {
    wall = crowded_wall(new_property(), "Riverside Court")
    wall.resize(1_920, 1_080)
    last_strip = wall.bounding_box(css(".strips li:last-child"))
    expect last_strip.y + last_strip.height <= wall.bounding_box(css(".wall > footer")).y
  })
}

// With two more characters, this is as long as a name can be.
const long_name = "Montgomery and Daughters of Northwood,"

test "the whole wall is on the screen, whatever the names and the number of crews" {
  set_time_limit(5m)
  (crew_count, name) = (each(2, 6, 7, 16), each("Elm", long_name))
  play(() => {
    property = new_property()
    manager = copy property.manager
    manager.send(Server.seasons.begin(name))
    for number, known in manager.send(Server.crews.list()) {
      renamed = Profile { ..known.profile, name: "{name} {number}" }
      _ = manager.send(Server.crews.update(known.id, Edit.of(known.profile, renamed)))
    }

    for number in 2..crew_count {
      profile = Profile { name: "{name}{number}", color: :lime, work: "Mend", allowance: 4 }
      _ = manager.send(Server.crews.add(profile))
    }

    property.set_week(usual_week())
    wall = crowded_wall(property, name.first_bytes(37))
    for (width, height) in [(1_280, 720), (1_920, 1_080), (1_024, 768)] {
      wall.resize(width, height)
      expect_to_fit(wall, F64(width), F64(height))
    }
  })
}

// Each part is below the one before it, and none runs off the screen.
fn expect_to_fit(wall: BrowserTab, width: F64, height: F64) {
  var bands: List<List<Text>> = [
    [".wall > header"],
    List.filled_by(wall.count(css(".ranking li")), i => ".ranking li:nth-child({i + 1})"),
    [".overdue"],
  ]

  for row in 1..=8 {
    bands.push(["a", ".whose", ".strip", ".lost"].map(it => ".strips li:nth-child({row}) {it}"))
  }

  bands.push([".wall > footer"])
  var top = 0.0
  for band in bands {
    boxes = band.map(selector => wall.bounding_box(css(selector)))
    for box in boxes {
      expect box.y >= top and box.y + box.height <= height and box.x + box.width <= width
    }

    for box in boxes { top = max(top, box.y + box.height) }
  }

  // The names leave room for the strips.
  expect wall.bounding_box(css(".strips li:first-child .strip")).width >= width / 5.0
}
