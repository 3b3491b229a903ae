import test_tabs { css }
import server/scenarios { wait }
import ./helpers { in_march, new_property, painted_on_tuesday, wait_until }
import ./main { play }
import ./screen_helpers { lost_this_season, strips }

with scenarios

test "a season's board has the apartments that were empty during it" {
  play(() => {
    property = new_property()
    (manager, let_early) = (copy property.manager, property.move_out("Oak 2"))
    property.strike_out(property.move_out("Typo"))
    _ = property.move_out("Maple 1")
    wait(1h)
    property.move_in(let_early, Clock.now(), by: manager)
    wait(1h)
    expect property.olive.send(Server.seasons.begin("Spring")) fails e and e.kind is :forbidden
    manager.send(Server.seasons.begin("Spring"))
    expect manager.send(Server.seasons.begin("Spring")) fails e
      and e.message == "A season has only just begun."
    _ = property.move_out("Elm 3")

    expect manager.send(Server.seasons.board(0)).vacancies.map(it => it.unit)
      == ["Oak 2", "Maple 1"]
    expect manager.send(Server.seasons.board(none)).vacancies.map(it => it.unit)
      == ["Maple 1", "Elm 3"]
    expect manager.send(Server.seasons.board(7)) fails e and e.kind is :not_found
  })
}

test "the manager starts a season, and renames the last" with test_tabs {
  play(() => {
    tab = new_property().manager.open_tab("/settings")
    tab.click("Start a new season")
    tab.type("Name", "Spring")
    tab.click("Start it now")
    tab.click("Rename Opening season")
    tab.type("Name", "Winter")
    tab.click("Save the name")
    expect tab.texts(css(".seasons a")) == ["Spring", "Winter"]
  })
}

test "an empty apartment is on both seasons' walls, and its job counts in the new one"
    with test_tabs {
  play(() => {
    property = new_property()
    property.pass(property.move_out("Maple 1"), :office, :painters)
    wait_until(1, "15:00")
    property.manager.send(Server.seasons.begin("Spring"))
    wait_until(1, "22:00")

    wall = property.manager.open_tab("/wall?season=0")
    expect strips(wall) == ["Maple 1", "12h", "$36"] and lost_this_season(wall) == "$15"
    expect wall.count(css(".rank")) == 0
    wall.type("Season", "Spring")
    expect strips(wall) == ["Maple 1", "12h", "$36"] and lost_this_season(wall) == "$21"
    expect wall.texts(css(".ranking .color-pink .figure b")) == ["120%"]
  })
}

// ## A move-out that's corrected across a season's start

test "an earlier move-out puts a vacancy on the last season's wall" with test_tabs {
  play(() => {
    property = new_property()
    wait_until(2, "08:00")
    property.manager.send(Server.seasons.begin("Spring"))
    id = painted_on_tuesday(property)
    wall = property.manager.open_tab("/wall?season=0")
    expect wall.is_visible("No apartment has been empty this season.")

    property.correct_move_out(id, in_march(1, "18:00"))
    wait(2s)
    expect wall.texts(css(".strips a")) == ["Maple 1"] and lost_this_season(wall) == "$42"
    wall.type("Season", "Spring")
    expect strips(wall) == ["Maple 1", "21h", "$63"] and lost_this_season(wall) == "$21"
  })
}

test "a later move-out takes a vacancy off the last season's wall, and out of its replay"
    with test_tabs {
  play(() => {
    property = new_property()
    wait_until(2, "08:00")
    property.manager.send(Server.seasons.begin("Spring"))
    id = property.move_out("Maple 1", ago: 24h)
    wait_until(2, "10:00")
    wall = property.manager.open_tab("/wall?season=0")
    expect lost_this_season(wall) == "$72"

    property.correct_move_out(id, in_march(2, "08:00"))
    wait(2s)
    expect strips(wall).is_empty() and lost_this_season(wall) == "$0"
    expect not wall.is_visible("Replay")
  })
}
