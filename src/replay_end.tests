// Nobody watches over a wall, so a replay has to end by itself.
import test_tabs { BrowserTab, css }
import server/scenarios { wait }
import ./helpers { new_property, wait_until }
import ./main { play }

with scenarios, test_tabs

fn reading(wall: BrowserTab) -> List<Text> { wall.texts(css(".lamp, .length, .lost")) }

test "a replay ends at the slider's right end, and five minutes after it was left" {
  play(() => {
    property = new_property()
    _ = property.move_out("Maple 1")
    wait_until(1, "15:00")
    wall = property.manager.open_tab("/wall")
    wall.type("Time", "120")
    wall.type("Time", "300")
    expect reading(wall) == ["Live", "5h", "$15"] and wall.is_disabled("End replay")

    wall.type("Time", "120")
    wait_until(1, "15:04")
    expect reading(wall) == ["Replay", "2h", "$6"]
    wait_until(1, "15:06")
    wait(1s)
    expect reading(wall) == ["Live", "5h 6m", "$15"] and wall.is_disabled("End replay")
  })
}
