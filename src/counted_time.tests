// Scores on working hours, as the screens show them. The figures were worked out by hand.
import test_tabs { css }
import server/scenarios { wait }
import ../share/calendar { open_between, usual_week }
import ../share/working_hours { Week }
import ./helpers {
  Property, in_march, new_property, painted_on_friday, wait_until, working_property,
}
import ./keys
import ./main { play }
import ./screen_helpers { ranking_shown, rows, shares_shown, tab_in }
import ./seasons

with scenarios, test_tabs

// The cleaners then take it on Monday at 8:00, and a tenant moves in at 11:00.
fn let_on_monday(property: Property) -> Text {
  id = painted_on_friday(property)
  wait_until(8, "08:00")
  property.cleo.send(Server.keys.accept(property.keys(id)))
  wait_until(8, "11:00")
  property.move_in(id, Clock.now())
  id
}

test "a weekend is charged and loses rent, but doesn't count against an allowance" {
  play(() => {
    property = working_property()
    expect shares_shown(property, let_on_monday(property))[..2] == [
      "Painters Paint | 10h | 72h | 9h | $216 | 1h to spare",
      "Cleaners Clean | 4h | 3h | 3h | $9 | 1h to spare",
    ]

    expect ranking_shown(property)[..2] == [
      "1 Cleaners 75% of allowance 3h of 4h 1 of 1 on time",
      "2 Painters 90% of allowance 9h of 10h 1 of 1 on time",
    ]

    expect property.pat.open_tab("/wall").is_visible("Scores are in working hours")
  })
}

test "a ruling moves every minute that it names, and the working ones count for their new owner" {
  play(() => {
    property = working_property()
    id = let_on_monday(property)
    property.contest(id, in_march(5, "16:00"), in_march(8, "08:00"), :cleaners)
    property.rule(id, 0, in_march(5, "16:00"), in_march(8, "08:00"), :cleaners)
    expect shares_shown(property, id)[..2] == [
      "Painters Paint | 10h | 8h | 8h | $24 | 2h to spare",
      "Cleaners Clean | 4h | 67h | 4h | $201 | 0m to spare",
    ]

    expect ranking_shown(property)[..2] == [
      "1 Painters 80% of allowance 8h of 10h 1 of 1 on time",
      "2 Cleaners 100% of allowance 4h of 4h 1 of 1 on time",
    ]
  })
}

test "every screen's strip dims just the time outside working hours" {
  play(() => {
    property = working_property()
    id = painted_on_friday(property)
    wait_until(8, "08:00")
    property.contest(id, in_march(6, "00:00"), in_march(7, "00:00"), :office)

    // Of the painters' 72 hours, the first 9 were working hours.
    for address in ["/", "/wall", "/contests", "/apartments/{id}"] {
      tab = property.olive.open_tab(address)
      expect tab.attribute(css(".stretch.color-pink .off-hours"), "style")
        == "inset-inline-start: 12.5%; width: 87.5%;"
      expect tab.count(css(".contested")) == 1
    }
  })
}

test "an unfinished job counts once its counted time is over its allowance" {
  play(() => {
    property = working_property()
    _ = painted_on_friday(property)
    wait_until(8, "09:00")
    expect ranking_shown(property)[0] == "Painters – No job finished yet"
    wait_until(8, "09:01")
    expect ranking_shown(property)[0] == "1 Painters 101% of allowance 10h 1m of 10h 0 of 1 on time"
  })
}

test "new hours leave earlier minutes alone, in a past season, a replay and a late move-out" {
  play(() => {
    property = new_property()
    wait_until(1, "12:00")
    id = property.move_out("Maple 1")
    property.pass(id, :office, :painters)
    wait_until(1, "20:00")
    property.set_week(usual_week())
    wait_until(2, "09:00")
    property.pass(id, :painters, :cleaners)
    painters_row = "Painters Paint | 10h | 21h | 9h | $63 | 1h to spare"
    expect shares_shown(property, id)[0] == painters_row

    wait_until(3, "09:00")
    property.set_week(Week { zone: "Asia/Tokyo", days: List.filled(7, open_between(600, 720)) })
    property.manager.send(Server.seasons.begin("Spring"))
    wall = property.manager.open_tab("/wall?season=0")
    ninety = "1 Painters 90% of allowance 9h of 10h 1 of 1 on time"
    expect wall.texts(css(".ranking li"))[0] == ninety
    wall.type("Time", "1440")
    expect wall.texts(css("hgroup p"))[0].starts_with("Replay Mar 2, 12:00 PM")
    expect wall.texts(css(".ranking li"))[0] == ninety

    late = property.move_out("Oak 2", ago: 45h)
    property.reassign(late, in_march(1, "12:00"), in_march(2, "09:00"), :painters)
    expect shares_shown(property, late)[0].starts_with("Painters Paint | 10h | 21h | 9h")
  })
}

test "a weekend on which the clocks go forward is an hour shorter, on any device" {
  opens_sundays = each(false, true)
  play(() => {
    property = new_property()
    var week = usual_week("America/New_York")
    if opens_sundays { week.days[6] = open_between(0, 1_440) }
    property.set_week(week)
    wait_until(12, "21:00")
    id = property.move_out("Maple 1")
    property.pass(id, :office, :painters)
    wait_until(15, "13:00")
    property.pass(id, :painters, :office)

    expected = if opens_sundays { "64h | 25h | 15h over" } else { "64h | 2h | 8h to spare" }
    for zone in ["America/New_York", "Asia/Tokyo"] {
      tab = tab_in(zone, "/apartments/{id}")
      expect rows(tab, ".shares")[0] == "Painters Paint | 10h | {expected}"
    }
  })
}

test "work that's done on a Saturday counts as no time, and the office's share is by the clock" {
  play(() => {
    property = working_property()
    wait_until(6, "10:00")
    id = property.move_out("Maple 1", ago: 1h)
    property.pass(id, :office, :cleaners)
    wait(3h)
    property.pass(id, :cleaners, :office)
    expect shares_shown(property, id)[1] == "Cleaners Clean | 4h | 3h | 0m | $9 | 4h to spare"
    expect ranking_shown(property) == [
      "1 Cleaners 0% of allowance 0m of 4h 1 of 1 on time",
      "Painters – No job finished yet",
      "Office 25% of empty time 1h, and not ranked",
    ]
  })
}
