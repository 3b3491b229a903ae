// The screen for one vacancy.
import test_tabs { css }
import server/scenarios { wait }
import ./helpers { new_property, rows }
import ./main { play }

with scenarios, test_tabs

test "the shares, the rent and the strip add up to the whole vacancy" {
  play(() => {
    property = new_property()
    id = property.move_out("Maple 1", ago: 5h)
    property.pass(id, :office, :painters)
    wait(12h)
    property.pass(id, :painters, :cleaners)
    wait(3h)

    tab = property.olive.open_tab("/apartments/{id}")
    expect tab.texts(css(".stats dd"))[..4] == ["20h", "$60", "at $2,160 a month", "Cleaners"]
    expect rows(tab, ".shares") == [
      "Painters Paint | 10h | 12h | $36 | 2h over",
      "Cleaners Clean | 4h | 3h | $9 | 1h left",
      "Office Between crews, and waiting for a tenant | 5h | $15",
    ]
    expect tab.texts(css(".stretch")) == ["Office", "Painters", "Cleaners"]
    expect tab.attribute(css(".stretch.color-pink"), "style")
      == "inset-inline-start: 25%; width: 60%;"
    expect tab.texts(css(".history p")) == [
      "Cleaners accepted the keys",
      "Painters offered the keys to Cleaners",
      "Painters accepted the keys",
      "Office offered the keys to Painters",
      "The tenant moved out",
    ]

    wait(1m)
    expect tab.texts(css(".stats dd"))[0] == "20h 1m" and tab.is_visible("59m left")
  })
}

test "a crew's page has the hours, and is never sent the money" {
  play(() => {
    property = new_property()
    tab = property.pat.open_tab(
      "/apartments/{property.move_out("Maple 1", ago: 26h, rent: 987_654)}"
    )
    expect tab.texts(css(".stats dd"))[..3] == ["26h", "1d 2h", "Office"]
    expect not tab.screen().contains("$") and not tab.received_text().contains("987654")
  })
}
