// Working the page in a scene, and reading it back.
import test_tabs { BrowserTab, css }
import ./account { sign_in_by_form }
import ./helpers { Property }

// Signs Pat in on a device that's set to that zone.
pub fn tab_in(zone: Str, address: Str) -> BrowserTab {
  tab = test_tabs.open_blank_tab(browser: zone)
  tab.set_time_zone(zone)
  tab.visit(address)
  sign_in_by_form(tab, "pat", "a-password")
  tab
}

// Reads a table's rows, leaving out the empty cells.
pub fn rows(tab: BrowserTab, table: Str) -> List<Text> {
  List.filled_by(tab.count(css("{table} tbody tr")), i => {
    tab.texts(css("{table} tbody tr:nth-child({i + 1}) > *"))
      .filter(it => not it.is_blank())
      .join(" | ")
  })
}

// ## An apartment's screen

// The time empty and the rent lost.
pub fn figures(tab: BrowserTab) -> List<Text> { tab.texts(css(".stats dt + dd"))[..2] }

// Opens one of the forms in the menu "More".
pub fn open_form(tab: BrowserTab, item: Str) {
  tab.click("More")
  tab.click(item)
}

// It's then ready to send.
pub fn open_with_reason(tab: BrowserTab, item: Str) {
  open_form(tab, item)
  tab.type("Reason", "A mix-up")
}

// Fills in the form "Correct the move-out time", which has to be open.
pub fn send_correction(tab: BrowserTab, time: Str, reason: Str = "The keys were in the drop box") {
  tab.type("Moved out", time)
  tab.type("Reason", reason)
  tab.click("Save")
}

// This closes its tab, since an open one makes a long wait slow.
pub fn shares_shown(property: Property, id: Str) -> List<Text> {
  tab = property.manager.open_tab("/apartments/{id}")
  found = rows(tab, ".shares")
  tab.close()
  found
}

// ## The wall

// Each vacancy's name, length and lost rent.
pub fn strips(wall: BrowserTab) -> List<Text> { wall.texts(css(".strips a, .length, .lost")) }
pub fn totals(wall: BrowserTab) -> Text { wall.texts(css(".totals dt, .totals dd")).join(" ") }
pub fn lost_this_season(wall: BrowserTab) -> Text? { wall.texts(css(".totals dd")).last() }

// This closes its tab too.
pub fn ranking_shown(property: Property) -> List<Text> {
  wall = property.manager.open_tab("/wall")
  found = wall.texts(css(".ranking li"))
  wall.close()
  found
}
