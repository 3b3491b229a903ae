// Nobody scrolls a wall, so whatever doesn't fit on its screen is never seen. These need Chromium.
import test_tabs { BrowserTab, css }
import server/scenarios { wait }
import ./helpers { Property, new_property }
import ./main { play }

with scenarios, test_tabs

// There are two pages of these, and each has a handoff that's overdue.
fn crowded_wall(property: Property, building: Str) -> BrowserTab {
  for number in 1..=9 {
    id = property.move_out("{building} {number}B", ago: 5h)
    property.pass(id, :office, :painters)
    property.offer(id, :painters, :cleaners)
  }

  wait(12h)
  property.manager.open_tab("/wall")
}

test "all eight strips fit on the wall when the apartments have names of three words" {
  set_time_limit(3m)
  play(() => {
    wall = crowded_wall(new_property(), "Riverside Court")
    wall.resize(1_920, 1_080)
    last_strip = wall.bounding_box(css(".strips li:last-child"))
    expect last_strip.y + last_strip.height <= wall.bounding_box(css(".wall > footer")).y
  })
}
