import test_tabs { css }
import server/scenarios { wait }
import ./helpers { new_property }
import ./main { play }

with scenarios

test "a season's board has the apartments that were empty during it" {
  play(() => {
    property = new_property()
    (manager, let_early) = (copy property.manager, property.move_out("Oak 2"))
    property.strike_out(property.move_out("Typo"))
    _ = property.move_out("Maple 1")
    wait(1h)
    property.move_in(let_early, Clock.now(), by: manager)
    wait(1h)
    expect property.olive.send(Server.seasons.begin("Spring")) fails e and e.kind is :forbidden
    manager.send(Server.seasons.begin("Spring"))
    expect manager.send(Server.seasons.begin("Spring")) fails e
      and e.message == "A season has only just begun."
    _ = property.move_out("Elm 3")

    expect manager.send(Server.seasons.board(0)).vacancies.map(it => it.unit)
      == ["Oak 2", "Maple 1"]
    expect manager.send(Server.seasons.board(none)).vacancies.map(it => it.unit)
      == ["Maple 1", "Elm 3"]
    expect manager.send(Server.seasons.board(7)) fails e and e.kind is :not_found
  })
}

test "the manager starts a season, and renames the last" with test_tabs {
  play(() => {
    tab = new_property().manager.open_tab("/settings")
    tab.click("Start a new season")
    tab.type("Name", "Spring")
    tab.click("Start it now")
    tab.click("Rename Opening season")
    tab.type("Name", "Winter")
    tab.click("Save the name")
    expect tab.texts(css(".seasons a")) == ["Spring", "Winter"]
  })
}
