// Correcting a move-out's time on the apartment's screen, and the figures that follow it.
import test_tabs { css }
import server/scenarios { wait }
import ./helpers { in_march, new_property, painted_on_tuesday, wait_until }
import ./main { play }
import ./people { invited }
import ./screen_helpers { figures, open_form, rows, send_correction, strips }

with scenarios, test_tabs

test "an earlier move-out adds to the office's share, and a painter sees why" {
  play(() => {
    property = new_property()
    id = painted_on_tuesday(property)
    tab = property.olive.open_tab("/apartments/{id}")
    expect figures(tab) == ["6h", "$18"]
    open_form(tab, "Correct the move-out time")
    expect tab.value("Moved out") == "2027-03-02T09:00"
    send_correction(tab, "2027-03-01T18:00")
    expect figures(tab) == ["21h", "$63"] and tab.is_visible("Empty since Mar 1, 6:00 PM")
    expect rows(tab, ".shares") == [
      "Painters Paint | 10h | 3h | 3h | $9 | 7h left",
      "Cleaners Clean | 4h | 0m | 0m | $0 | Not started",
      "Office Between crews, and waiting for a tenant | 18h | $54",
    ]

    expect tab.attribute(css(".stretch.color-pink"), "style")
      == "inset-inline-start: 85.71%; width: 14.28%;"
    open_form(tab, "Correct the move-out time")
    expect tab.value("Moved out") == "2027-03-01T18:00" and tab.value("Reason") == ""

    phone = property.pat.open_tab("/apartments/{id}")
    expect phone.texts(css(".history li:first-child > *")) == [
      "The move-out was corrected",
      "From Mar 2, 2027, 9:00 AM to Mar 1, 2027, 6:00 PM",
      "The keys were in the drop box",
      "Mar 2, 3:00 PM · olive",
    ]

    expect phone.texts(css(".history li:last-child > *"))
      == ["The tenant moved out", "Mar 1, 6:00 PM, as corrected"]
  })
}

test "a later move-out shortens the vacancy, on a wall that's already open too" {
  play(() => {
    property = new_property()
    wait_until(2, "09:00")
    id = property.move_out("Maple 1", ago: 25h)
    wait_until(2, "10:00")
    (tab, wall) = (property.olive.open_tab("/apartments/{id}"), property.manager.open_tab("/wall"))
    expect figures(tab) == ["26h", "$78"]
    open_form(tab, "Correct the move-out time")
    send_correction(tab, "2027-03-02T08:00")
    expect figures(tab) == ["2h", "$6"] and tab.is_visible("since Mar 2, 8:00 AM")
    wait(2s)
    expect strips(wall) == ["Maple 1", "2h", "$6"]
    expect wall.attribute(css(".strip"), "aria-label") == "Office 2h"
  })
}

test "the manager corrects a move-out again after the move-in" {
  play(() => {
    property = new_property()
    id = painted_on_tuesday(property)
    property.correct_move_out(id, in_march(1, "18:00"))
    wait_until(2, "20:00")
    property.pass(id, :painters, :office)
    wait_until(3, "12:00")
    property.move_in(id, Clock.now())
    wait_until(4, "09:00")

    tab = property.manager.open_tab("/apartments/{id}")
    open_form(tab, "Correct the move-out time")
    send_correction(tab, "2027-03-01T12:00", reason: "A neighbor saw the van")
    expect figures(tab) == ["48h", "$144"]
    expect rows(tab, ".shares") == [
      "Painters Paint | 10h | 8h | 8h | $24 | 2h to spare",
      "Cleaners Clean | 4h | 0m | 0m | $0 | Not started",
      "Office Between crews, and waiting for a tenant | 40h | $120",
    ]

    expect tab.texts(css(".history small")).filter(it => it.starts_with("From")) == [
      "From Mar 1, 2027, 6:00 PM to Mar 1, 2027, 12:00 PM",
      "From Mar 2, 2027, 9:00 AM to Mar 1, 2027, 6:00 PM",
    ]

    tab.visit("/apartments")
    expect rows(tab, "table") == ["Maple 1 | Moved in | Mar 1, 2027, 12:00 PM | 2d 0h | $144"]
    tab.visit("/wall")
    expect tab.texts(css(".ranking .figure b")) == ["80%", "–", "83%"]
  })
}

test "a crew member and a wall display aren't offered a correction" {
  play(() => {
    property = new_property()
    id = painted_on_tuesday(property)
    for outsider in [copy property.pat, invited("wall", :display).0] {
      tab = outsider.open_tab("/apartments/{id}")
      expect tab.is_visible("Empty since Mar 2, 9:00 AM") and not tab.is_visible("More")
    }
  })
}

test "the form says why a correction is refused, and nothing changes" {
  set_time_limit(2m)
  play(() => {
    property = new_property()
    last = property.move_out("Maple 1", ago: 5h)
    property.move_in(last, Clock.now())
    id = painted_on_tuesday(property)
    (tab, before) = (property.olive.open_tab("/apartments/{id}"), property.ledger(id))
    open_form(tab, "Correct the move-out time")
    for (time, reason, why) in [
      ("2027-03-01T18:00", "  ", "Give a reason, in up to 300 characters."),
      ("2027-03-03T09:00", "A typo", "That's in the future."),
      ("1927-03-01T18:00", "A typo", "Check the year."),
      ("2027-03-02T09:00", "A typo", "The move-out already has that time."),
      ("2027-03-02T12:01", "A typo", "A crew had accepted the keys before that"),
      ("2027-03-01T09:59", "A typo", "That apartment is already on the clock"),
    ] {
      send_correction(tab, time, reason: reason)
      expect tab.texts(css("dialog form"))[0].contains(why) and property.ledger(id) == before
    }

    property.strike_out(id)
    wait(2s)
    send_correction(tab, "2027-03-01T18:00")
    expect tab.texts(css("dialog form"))[0].contains("This vacancy was struck out as a mistake.")
    expect property.ledger(id).moved_out == before.moved_out
    tab.click("Cancel")
    tab.click("More")
    expect not tab.is_visible("Correct the move-out time")
  })
}

test "a form that was open during someone else's correction stops once, and keeps what was typed" {
  play(() => {
    property = new_property()
    id = painted_on_tuesday(property)
    tab = property.olive.open_tab("/apartments/{id}")
    open_form(tab, "Correct the move-out time")
    tab.type("Moved out", "2027-03-01T18:00")
    tab.type("Reason", "A typo")
    property.correct_move_out(id, in_march(2, "08:00"), by: property.manager)
    wait(2s)
    tab.click("Save")
    expect figures(tab) == ["7h", "$21"]
    expect tab.texts(css("dialog form"))[0]
      .contains("The history will show that it was Mar 2, 8:00 AM.")
    tab.click("Save")
    expect figures(tab) == ["21h", "$63"]
  })
}
