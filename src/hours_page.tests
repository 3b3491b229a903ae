// The screen for the working hours.
import test_tabs { css }
import server/scenarios { wait }
import ./helpers { march, new_property, wait_until, working_property }
import ./hours
import ./main { play }
import ./people { invited }
import ./screen_helpers { rows }

with scenarios, test_tabs

test "the manager sets the week, and is told why one is refused" {
  set_time_limit(3m)
  play(() => {
    tab = new_property().manager.open_tab("/")
    tab.click("Hours")
    expect tab.screen().contains("every minute is a working minute")
    tab.click("Set the hours")
    tab.type("Time zone", "Mars/Olympus")
    tab.click("Save the hours")
    expect tab.screen().contains("There's no such time zone.")

    tab.type("Time zone", "new york")
    tab.click("America/New_York")
    tab.click("Wednesday")
    tab.click("Sunday")
    tab.type("Sunday opens", "17:30")
    tab.type("Sunday closes", "08:00")
    tab.click("Save the hours")
    expect tab.is_visible("Sunday has to close later than it opens, and by midnight.")

    tab.type("Sunday closes", "00:00")
    tab.click("Save the hours")
    expect tab.is_visible("Times are in America/New_York.")
    expect tab.texts(css(".week li")) == [
      "Monday 8:00 AM to 5:00 PM",
      "Tuesday 8:00 AM to 5:00 PM",
      "Wednesday Closed",
      "Thursday 8:00 AM to 5:00 PM",
      "Friday 8:00 AM to 5:00 PM",
      "Saturday Closed",
      "Sunday 5:30 PM to midnight",
    ]

    wait(5m)
    tab.click("Set the hours")
    expect tab.value("Sunday opens") == "17:30"
    tab.click("Sunday")
    tab.click("Wednesday")
    tab.type("Wednesday opens", "08:00")
    tab.type("Wednesday closes", "17:00")
    tab.click("Save the hours")
    expect rows(tab, ".changes").map(row => Text(row.cut_last('|').0.trim())) == [
      "Mar 1, 2027, 10:05 AM | Monday to Friday, 8:00 AM to 5:00 PM, in America/New_York",
      "Mar 1, 2027, 10:00 AM | Monday to Tuesday, 8:00 AM to 5:00 PM; Thursday to Friday, 8:00 AM to 5:00 PM; Sunday, 5:30 PM to midnight, in America/New_York",
    ]
  })
}

test "the manager closes dates, and opens one again" {
  play(() => {
    tab = working_property().manager.open_tab("/hours")
    for date in ["2027-03-09", "2027-02-26", "2027-03-08"] {
      tab.type("Date to close", date)
      tab.click("Close this date")
      expect tab.screen().contains("That date is past.") == (date == "2027-02-26")
    }

    expect tab.texts(css(".closed-dates div"))
      == ["Monday, March 8, 2027", "Tuesday, March 9, 2027"]
    tab.click("Open Mar 8, 2027 again")
    expect tab.texts(css(".closed-dates div")) == ["Tuesday, March 9, 2027"]
    expect rows(tab, ".changes")[0].contains("Opened Mar 8, 2027 again")
  })
}

test "everyone else sees the hours, the closed dates and the changes, with no way to change them" {
  play(() => {
    property = working_property()
    for day in [2, 3] { property.manager.send(Server.hours.close_date(march(day))) }
    wait_until(3, "23:00")
    for person in [property.olive, property.pat, invited("wall", :display).0] {
      tab = person.open_tab("/hours")
      expect tab.texts(css(".week li"))[4..6] == ["Friday 8:00 AM to 5:00 PM", "Saturday Closed"]
      expect tab.texts(css(".closed-dates li")) == ["Wednesday, March 3, 2027"]
      tab.click("Past closed dates")
      expect tab.texts(css("details p")) == ["Mar 2, 2027"]
      expect rows(tab, ".changes").size == 3
      expect not tab.is_visible("Set the hours") and not tab.is_visible("Close this date")
    }
  })
}
