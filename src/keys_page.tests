// Crews passing keys on from their phones.
import test_tabs { css }
import server/scenarios { becomes_true, wait }
import ./helpers { march, new_property, painted_on_friday, wait_until, working_property }
import ./hours
import ./main { play }
import ./screen_helpers { tab_in }

with scenarios, test_tabs

test "the painters pass the keys on, get them back with a reason, and pass them on again" {
  play(() => {
    property = new_property()
    id = property.move_out("Maple 1")
    property.pass(id, :office, :painters)
    (pat, cleo) = (property.pat.open_tab("/"), property.cleo.open_tab("/"))
    expect cleo.is_visible("You hold no keys, so your clock is stopped.")
    pat.click("Pass on Maple 1")
    pat.type("Note, if any", "In the lockbox")
    pat.click("Offer the keys")
    wait(2s)
    expect cleo.has_text(css(".offered"), "In the lockbox") and cleo.title() == "(1) Keys"

    cleo.click("Send back Maple 1")
    cleo.type("Reason", " ")
    cleo.click("Send them back")
    expect cleo.is_visible("Give a reason, in up to 300 characters.")
    cleo.type("Reason", "Wet paint")
    cleo.click("Send them back")
    wait(2s)
    expect pat.has_text(css(".held"), "Cleaners sent the keys back") and pat.is_visible("Wet paint")

    pat.click("Pass on Maple 1")
    pat.click("Offer the keys")
    wait(2s)
    cleo.click("Accept Maple 1")
    expect cleo.texts(css(".held h3")) == ["Maple 1"]
    expect becomes_true(2s, () => pat.texts(css(".whose")) == ["Cleaners 4h left"])
  })
}

test "a crew's clock counts down to its allowance, and then up" {
  play(() => {
    property = new_property()
    id = property.move_out("Maple 1")
    property.pass(id, :office, :cleaners)
    property.offer(id, :cleaners, :painters)
    wait(3h + 59m + 30s)
    (cleo, pat) = (property.cleo.open_tab("/"), property.pat.open_tab("/"))
    wait(Clock.now().round_up(10s) + 500ms - Clock.now())
    expect cleo.texts(css(".face")) == ["0:00:20 left of 4h"]
    wait(45s)
    expect cleo.texts(css(".face")) == ["0:00:25 over your 4h"]
    expect pat.texts(css(".face")) == ["10:00:00 left of 10h"]
  })
}

test "outside working hours, a crew's clock stands still and says until when" {
  play(() => {
    property = working_property()
    _ = painted_on_friday(property)
    wait_until(6, "12:00")
    (pat, cleo) = (property.pat.open_tab("/"), property.cleo.open_tab("/"))
    wait(25s)
    expect pat.texts(css(".face.stopped")) == ["1:00:00 left of 10h"]
    for tab in [pat, cleo] {
      expect tab.texts(css(".paused")) == ["Your allowance is paused until Monday at 8:00 AM."]
    }

    for day in 8..=12 { property.manager.send(Server.hours.close_date(march(day))) }
    wait(2s)
    expect pat.is_visible("Your allowance is paused until Monday, March 15, 2027 at 8:00 AM.")
  })
}

test "a crew's clock starts and stops with the working day, and the office's never pauses" {
  play(() => {
    property = working_property()
    property.pass(property.move_out("Maple 1"), :office, :painters)
    _ = property.move_out("Oak 2")
    wait_until(1, "16:59")
    evening = property.pat.open_tab("/")
    expect evening.count(css(".paused, .stopped")) == 0
    wait(80s)
    expect evening.texts(css(".face.stopped")) == ["3:00:00 left of 10h"]
    expect evening.is_visible("Your allowance is paused until Tuesday at 8:00 AM.")
    evening.close()

    wait_until(2, "07:59")
    (pat, olive) = (property.pat.open_tab("/"), property.olive.open_tab("/"))
    expect olive.count(css(".face")) == 1 and olive.count(css(".paused, .stopped")) == 0
    wait(Clock.now().round_up(1m) + 10s + 500ms - Clock.now())
    expect pat.texts(css(".face")) == ["2:59:50 left of 10h"] and pat.count(css(".paused")) == 0
  })
}

test "a phone in another zone gives the end of a pause by the property's clock" {
  play(() => {
    property = working_property("America/New_York")
    property.pass(property.move_out("Maple 1"), :office, :painters)
    expect tab_in("Asia/Tokyo", "/").texts(css(".paused"))
      == ["Your allowance is paused until Monday at 8:00 AM, property time."]
  })
}

test "a crew whose acceptance is overtaken by a withdrawal is told so" {
  play(() => {
    property = new_property()
    id = property.move_out("Maple 1")
    property.offer(id, :office, :painters)
    (pat, olive) = (property.pat.open_tab("/"), property.olive.open_tab("/"))
    pat.set_network(:late_request(2s))
    pat.click("Accept Maple 1")
    olive.click("Withdraw Maple 1")
    expect becomes_true(5s, () => pat.is_visible("These keys are no longer on offer."))
    expect property.ledger(id).holder() is :office
  })
}

test "keys are accepted once, whatever the phone's signal does" {
  play(() => {
    property = new_property()
    id = property.move_out("Maple 1")
    property.offer(id, :office, :painters)
    pat = property.pat.open_tab("/")
    pat.set_network(each(:lost_request(1), :lost_reply(1), :repeat(5s)))
    pat.click("Accept Maple 1")
    wait(45s)
    expect pat.texts(css(".held h3")) == ["Maple 1"] and not pat.screen().contains("no longer")
    expect property.ledger(id).timeline.turns.size == 1
  })
}

test "once every crew has had the keys, the office's card offers the move-in" {
  play(() => {
    property = new_property()
    id = property.move_out("Maple 1")
    _ = property.move_out("Oak 2", ago: 30h)
    property.pass(id, :office, :painters)
    property.pass(id, :painters, :cleaners)
    wait(2h)
    olive = property.olive.open_tab("/")
    expect olive.texts(css(".apartments small")) == ["2h · $6 lost"]
    property.pass(id, :cleaners, :office)
    wait(2s)
    expect olive.texts(css(".face b")).map(it => Text(it.cut_last(':').0)) == ["32:00", "0:00"]
    expect not olive.is_visible("Move in to Oak 2")
    olive.click("Move in to Maple 1")
    olive.click("Stop the clock")
    expect olive.texts(css(".held h3")) == ["Oak 2"]
  })
}

test "the form suggests the next crew in the plan" {
  play(() => {
    property = new_property()
    _ = property.move_out("Maple 1")
    olive = property.olive.open_tab("/")
    olive.click("Pass on Maple 1")
    expect olive.is_checked("Painters") and not olive.is_checked("Cleaners")
    olive.click("Cleaners")
    olive.click("Offer the keys")
    expect olive.texts(css(".handoff-note")) == ["Office → Cleaners, waiting 0m."]
  })
}
