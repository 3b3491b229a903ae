// Putting a vacancy back in the scores or on the clock, and what the forms for that say.
import tasks
import test_server
import test_tabs { BrowserTab, css }
import server/scenarios { wait }
import ../share/stop { Stop }
import ./helpers { Property, at_hour, in_march, new_property, wait_until }
import ./keys
import ./main { play }
import ./people { invited }
import ./screen_helpers { figures, open_with_reason, rows }
import ./vacancies

with scenarios, test_tabs

test "a finished vacancy that's struck out comes back as it was, even if there's a later one" {
  play(() => {
    property = new_property()
    id = property.move_out("Maple 1", ago: 1h)
    property.pass(id, :office, :painters)
    wait(5h)
    property.move_in(id, Clock.now())
    wait(100h)
    if each(false, true) { _ = property.move_out("Maple 1") }

    property.strike_out(id)
    property.put_back(id, :strike_out_when_let)
    expect property.shares(id) == [60, 300, 0]
  })
}

test "the manager puts a finished vacancy back in the scores, and then back on the clock" {
  play(() => {
    property = new_property()
    id = property.move_out("Maple 1", ago: 9h)
    property.move_in(id, Clock.now() - 2h)
    property.strike_out(id)
    tab = property.manager.open_tab("/apartments/{id}")
    for (item, button, news, length) in [
      ("Put back in the scores", "Put it back", "The manager put this vacancy back", "7h"),
      ("Put back on the clock", "Restart the clock", "The manager restarted the clock", "9h"),
    ] {
      open_with_reason(tab, item)
      tab.click(button)
      expect tab.texts(css(".history p"))[0] == news and tab.texts(css(".stats dd"))[0] == length
    }
  })
}

test "pressing Put it back again never undoes the move-in, whoever has put the vacancy back" {
  is_alone = each(false, true)
  play(() => {
    property = new_property()
    id = property.move_out("Maple 1")
    property.pass(id, :office, :painters)
    wait_until(1, "15:00")
    property.move_in(id, Clock.now())
    property.strike_out(id)
    wait_until(3, "15:00")
    tab = property.manager.open_tab("/apartments/{id}")
    open_with_reason(tab, "Put back in the scores")
    if is_alone {
      tab.set_network(:lost_reply(test_server.every_time))
      tab.click("Put it back")
      wait(2m)
      tab.set_network(:ok)
    } else {
      second_tab = invited("mona", :manager).0.open_tab("/apartments/{id}")
      open_with_reason(second_tab, "Put back in the scores")
      second_tab.click("Put it back")
    }

    for _ in 0..3 {
      wait(2s)
      if tab.is_visible("Put it back") { tab.click("Put it back") }
    }

    tab.reload()
    expect figures(tab) == ["5h", "$15"]
    expect rows(tab, ".shares")[0] == "Painters Paint | 10h | 5h | 5h | $15 | 5h to spare"
    expect tab.texts(css(".history p"))[..2]
      == ["The manager put this vacancy back", "The manager struck out this vacancy"]
  })
}

// ## Forms that are open while the vacancy changes

type Standing = with_office | with_painters | moved_in | struck_out | struck_out_when_let

fn standing_of(property: Property, id: Str) -> Standing {
  ledger = property.ledger(id)
  match ledger.status {
    :empty => if ledger.holder() is :office { :with_office } else { :with_painters }
    :occupied(_) => :moved_in
    :void(_, was_let) => if was_let { :struck_out_when_let } else { :struck_out }
  }
}

// Puts the vacancy on the clock with the painters, and then takes it to `wanted`.
fn bring_to(property: Property, id: Str, wanted: Standing) {
  manager = copy property.manager
  while Stop.of(property.ledger(id).status) is some(stop) { property.put_back(id, stop) }

  if standing_of(property, id) is :with_office { property.pass(id, :office, :painters) }
  if wanted is :with_office {
    manager.send(Server.keys.recall(property.keys(id), "Because"))
  }

  if wanted is :moved_in | :struck_out_when_let { property.move_in(id, Clock.now(), by: manager) }

  if wanted is :struck_out | :struck_out_when_let { property.strike_out(id) }
}

// Each form, by how the vacancy stood when it was opened.
table Form                 | opened_on: Standing  | item: Str                 | button: Str {
  undo_strike_out_when_let | :struck_out_when_let | "Put back in the scores"  | "Put it back"
  undo_strike_out          | :struck_out          | "Put back on the clock"   | "Restart the clock"
  undo_move_in             | :moved_in            | "Put back on the clock"   | "Restart the clock"
  recall                   | :with_painters       | "Recall the keys"         | "Recall"
  strike_out               | :with_painters       | "Strike out as a mistake" | "Strike out"
  move_in                  | :with_painters       | "Record the move-in"      | "Stop the clock"
}

// Where a form says that it takes a vacancy, or none if it can't from there.
table promised(form: Form, from: Standing) -> Standing? {
  :undo_strike_out_when_let | :struck_out_when_let           => :moved_in
  :undo_strike_out          | :struck_out                    => :with_painters
  :undo_move_in             | :moved_in                      => :with_painters
  :recall                   | :with_painters                 => :with_office
  :strike_out               | :with_office or :with_painters => :struck_out
  :strike_out               | :moved_in                      => :struck_out_when_let
  :move_in                  | :with_office or :with_painters => :moved_in
  _                         | _                              => none
}

// What's true of a vacancy that stands so, in the words that a refusal may use.
table reasons(standing: Standing) -> List<Text> {
  :with_office                        => ["on the clock", "The office already has"]
  :with_painters                      => ["on the clock"]
  :moved_in                           => ["moved in"]
  :struck_out or :struck_out_when_let => ["struck out"]
}

test "a form does what it said, or says why not and changes nothing, however the vacancy changes" {
  set_time_limit(3m)
  (form, has_heard) = (Form.all[each(0..Form.all.size)], each(true, false))
  play(() => {
    property = new_property()
    tab = property.manager.open_tab("/")
    for meanwhile in Standing.all {
      id = property.move_out(meanwhile.name)
      bring_to(property, id, form.opened_on)
      tab.visit("/apartments/{id}")
      if form is :move_in { tab.click(form.item) } else { open_with_reason(tab, form.item) }

      if not has_heard { tab.set_network(:offline) }
      bring_to(property, id, meanwhile)
      wait(2s)
      tab.set_network(:ok)
      before = property.ledger(id)
      if promised(form, meanwhile) is some(outcome) {
        for _ in 0..3 {
          if tab.count(css("dialog form")) > 0 { tab.click(form.button) }
        }

        expect standing_of(property, id) == outcome
        expect property.ledger(id).key_moves == before.key_moves + 1
      } else {
        for _ in 0..3 {
          tab.click(form.button)
          expect property.ledger(id) == before
          why = tab.texts(css("dialog [role=alert]")).join(" ")
          expect reasons(meanwhile).any(reason => why.contains(reason))
        }
      }
    }
  })
}

test "a form that would undo a move-in says so once that has been struck out" {
  play(() => {
    property = new_property()
    id = property.move_out("Maple 1")
    wait_until(1, "15:00")
    property.move_in(id, Clock.now())
    tab = property.manager.open_tab("/apartments/{id}")
    open_with_reason(tab, "Put back on the clock")
    invited("mona", :manager).0
      .send(Server.vacancies.strike_out(property.keys(id), "Entered twice"))
    wait(2s)

    why = "This vacancy has since been struck out with its move-in, so it can only be put back in the scores."
    expect forecast(tab) == why
    before = property.manager.send(Server.vacancies.one(id))
    tab.click("Restart the clock")
    expect tab.texts(css("dialog [role=alert]")) == [why]
    expect property.manager.send(Server.vacancies.one(id)) == before
  })
}

test "the server undoes only the stop that's named, and only for the manager" {
  play(() => {
    property = new_property()
    id = property.move_out("Maple 1")
    for (stop, form) in [
      (Stop.strike_out_when_let, Form.undo_strike_out_when_let),
      (Stop.strike_out, Form.undo_strike_out),
      (Stop.move_in, Form.undo_move_in),
    ] {
      for standing in Standing.all {
        bring_to(property, id, standing)
        call = Server.vacancies.put_back(property.keys(id), stop, "Because")
        expect property.olive.send(call) fails e and e.kind is :forbidden
        outcome = promised(form, standing)
        expect (property.manager.post_call(call).status() == 200) == (outcome is not none)
        expect standing_of(property, id) == (outcome else standing)
      }
    }
  })
}

test "when two managers put a vacancy back at once, that's done once" {
  play(() => {
    property = new_property()
    (id, managers) =
      (property.move_out("Maple 1"), [copy property.manager, invited("mona", :manager).0])
    bring_to(property, id, :struck_out_when_let)
    call = Server.vacancies.put_back(property.keys(id), :strike_out_when_let, "No mistake")
    replies = tasks.map_index(2, i => managers[i].post_call(call))
    expect replies.count(reply => reply.status() == 200) == 1
    expect replies.count(reply => reply.contains("has already been put back")) == 1
    expect standing_of(property, id) is :moved_in
  })
}

// ## Who will be charged

fn forecast(tab: BrowserTab) -> Text { tab.texts(css("dialog .muted")).join(" ") }

test "putting a vacancy back on the clock names each crew that will be charged, as of now" {
  play(() => {
    property = new_property()
    id = property.move_out("Maple 1")
    property.pass(id, :office, :painters)
    wait_until(1, "15:00")
    property.pass(id, :painters, :cleaners)
    wait_until(1, "19:58")
    property.move_in(id, in_march(1, "12:00"), by: property.manager)
    tab = property.manager.open_tab("/apartments/{id}")
    open_with_reason(tab, "Put back on the clock")
    expect forecast(tab).contains("Painters 3h, Cleaners 4h 58m.")

    wait(2m + 1s)
    expect forecast(tab)
      == "The time since the clock stopped will be charged: Painters 3h, Cleaners 5h. The clock will then run for Cleaners, who had the keys last."
    tab.click("Restart the clock")
    expect property.shares(id) == [0, 300, 300]
  })
}

test "a struck-out vacancy counts for nothing, and its form gives all the time that comes back" {
  play(() => {
    property = new_property()
    id = property.move_out("Maple 1")
    wait_until(1, "11:00")
    property.pass(id, :office, :painters)
    wait_until(1, "15:00")
    property.strike_out(id)
    wait_until(1, "17:00")
    tab = property.manager.open_tab("/apartments")
    expect rows(tab, "table") == ["Maple 1 | Struck out | Mar 1, 2027, 10:00 AM | 0m | $0"]

    tab.click("Maple 1")
    open_with_reason(tab, "Put back on the clock")
    expect forecast(tab)
      == "The time before the strike-out will be charged again: Office 1h, Painters 4h. The time since the clock stopped will be charged: Painters 2h. The clock will then run for Painters, who had the keys last."
    tab.click("Restart the clock")
    tab.visit("/apartments")
    expect rows(tab, "table") == ["Maple 1 | Empty | Mar 1, 2027, 10:00 AM | 7h | $21"]
  })
}

// Adds up the hours that follow each mention of that name, as in "Painters 3h".
fn hours_named(text: Str, name: Str) -> Int {
  words = text.words().list()
  var hours = 0
  for i in 1..words.size {
    if words[i - 1] == name { hours += words[i].cut('h').0.to_int() else 0 }
  }

  hours
}

// The office has the keys from 10:00, the painters from 11:00, the cleaners from 13:00 and the
// painters again from 16:00. The clock is stopped at 18:00, by a move-in for any of those hours or
// by a strike-out.
test "the form's hours are just those that each side gains, wherever the clock was stopped" {
  set_time_limit(3m)
  (moved_in, is_reassigned) = (each(none, 10, 11, 12, 13, 15, 17, 18), each(false, true))
  play(() => {
    property = new_property()
    (manager, id) = (copy property.manager, property.move_out("Maple 1"))
    wait_until(1, "11:00")
    property.pass(id, :office, :painters)
    wait_until(1, "13:00")
    property.pass(id, :painters, :cleaners)
    wait_until(1, "16:00")
    property.pass(id, :cleaners, :painters)
    wait_until(1, "18:00")
    if is_reassigned { property.reassign(id, at_hour(14), at_hour(18), :office) }

    if moved_in is some(hour) {
      property.move_in(id, in_march(1, "{hour}:00"), by: manager)
    } else {
      property.strike_out(id)
    }

    // A vacancy that's struck out counts for nothing.
    before = if moved_in is none { List.filled(3, 0) } else { property.shares(id) }
    wait_until(1, "20:00")
    tab = manager.open_tab("/apartments/{id}")
    open_with_reason(tab, "Put back on the clock")
    said = forecast(tab)
    tab.click("Restart the clock")
    after = property.shares(id)
    for i, name in ["Office", "Painters", "Cleaners"] {
      expect hours_named(said, name) * 60 == after[i] - before[i]
      expect said.contains(name) == (after[i] > before[i])
    }
  })
}
