// Putting a vacancy back in the scores or on the clock, and what the forms for that say.
import test_server
import test_tabs { BrowserTab, css }
import server/scenarios { wait }
import ./corrections_page { figures }
import ./helpers { new_property, rows, wait_until }
import ./main { play }
import ./people { invited }
import ./vacancies

with scenarios, test_tabs

fn open_the_form(tab: BrowserTab, item: Str) {
  tab.click("More")
  tab.click(item)
  tab.type("Reason", "A mix-up")
}

test "pressing Put it back again never undoes the move-in, whoever has put the vacancy back" {
  is_alone = each(false, true)
  play(() => {
    property = new_property()
    id = property.move_out("Maple 1")
    property.pass(id, :office, :painters)
    wait_until(1, "15:00")
    property.olive.send(Server.vacancies.move_in(property.keys(id), Clock.now()))
    property.manager.send(Server.vacancies.strike_out(property.keys(id), "Entered twice"))
    wait_until(3, "15:00")
    tab = property.manager.open_tab("/apartments/{id}")
    open_the_form(tab, "Put back in the scores")
    if is_alone {
      tab.set_network(:lost_reply(test_server.every_time))
      tab.click("Put it back")
      wait(2m)
      tab.set_network(:ok)
    } else {
      second_tab = invited("mona", :manager).0.open_tab("/apartments/{id}")
      open_the_form(second_tab, "Put back in the scores")
      second_tab.click("Put it back")
    }

    for _ in 0..3 {
      wait(2s)
      if tab.is_visible("Put it back") { tab.click("Put it back") }
    }

    tab.reload()
    expect figures(tab) == ["5h", "$15"]
    expect rows(tab, ".shares")[0] == "Painters Paint | 10h | 5h | 5h | $15 | 5h to spare"
    expect tab.texts(css(".history p"))[..2]
      == ["The manager put this vacancy back", "The manager struck out this vacancy"]
  })
}
