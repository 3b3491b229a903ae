// Nobody watches over a wall, so a replay has to end by itself.
import test_tabs { BrowserTab, css }
import server/scenarios { wait }
import ./helpers { new_property, wait_until }
import ./main { play }
import ./seasons

with scenarios, test_tabs

fn reading(wall: BrowserTab) -> List<Text> { wall.texts(css(".lamp, .length, .lost")) }

test "a replay ends at the slider's right end, and five minutes after it was left" {
  play(() => {
    property = new_property()
    _ = property.move_out("Maple 1")
    wait_until(1, "15:00")
    wall = property.manager.open_tab("/wall")
    wall.type("Time", "120")
    wall.type("Time", "300")
    expect reading(wall) == ["Live", "5h", "$15"] and wall.is_disabled("End replay")

    wall.type("Time", "120")
    wait_until(1, "15:04")
    expect reading(wall) == ["Replay", "2h", "$6"]
    wait_until(1, "15:06")
    wait(1s)
    expect reading(wall) == ["Live", "5h 6m", "$15"] and wall.is_disabled("End replay")
  })
}

// What may be done at a wall that's showing the past, or behind its back.
type Step = slide | slide_to_end | play_and_pause | play_and_slide_to_end | end | strike_out

test "whatever was last done to a replay, the wall stays there for five minutes and no longer" {
  set_time_limit(3m)
  (step, is_past_season) = (Step.all[each(0..Step.all.size)], each(false, true))
  play(() => {
    property = new_property()
    id = property.move_out("Maple 1", ago: 5h)
    if is_past_season { property.manager.send(Server.seasons.begin("Spring")) }
    wall = property.manager.open_tab(if is_past_season { "/wall?season=0" } else { "/wall" })
    at_rest = if is_past_season { "Final standings" } else { "Live" }
    wall.type("Time", "60")
    wait(3m)

    right_end = wall.attribute("Time", "max") else panic("a slider has one")
    if step is :play_and_pause | :play_and_slide_to_end {
      wall.click("Replay")
      wait(1s)
    }

    match step {
      :slide => wall.type("Time", "0")
      :slide_to_end | :play_and_slide_to_end => wall.type("Time", right_end)
      :play_and_pause => wall.click("Pause")
      :end => wall.click("End replay")

      // That leaves nothing to replay, and so no slider or buttons.
      :strike_out => property.strike_out(id)
    }

    left = match step {
      :slide | :play_and_pause => 5m
      :strike_out => 2m
      :slide_to_end | :play_and_slide_to_end | :end => 0s
    }

    if left > 0s {
      wait(left - 2s)
      expect wall.texts(css(".lamp")) == ["Replay"]
      wait(4s)
    }

    for _ in 0..2 {
      expect wall.texts(css("hgroup p"))[0].starts_with(at_rest) and not wall.is_visible("Pause")
      wait(1s)
    }
  })
}
