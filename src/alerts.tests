import test_tabs { css }
import server/scenarios { checkpoint, kill, last_as_reply, start, wait }
import ./helpers { mail_counts, new_property }
import ./keys
import ./main { play }
import ./people { invited }

with scenarios

test "the receiver hears of an offer, and with the manager hears once that it's overdue" {
  play(() => {
    property = new_property()
    (id, since) = (property.move_out("Maple 1"), checkpoint())
    property.offer(id, :office, :painters)
    wait(1h + 58m)
    expect mail_counts(since) == [0, 0, 1, 0]

    kill()
    wait(1h)
    start([])
    wait(9h)
    expect mail_counts(since) == [1, 0, 2, 0]
    expect last_as_reply(since.outgoing_calls("MAIL pat@example.com"))
      .contains("Overdue: the keys to Maple 1 are still waiting for Painters")
  })
}

test "nobody is chased for an offer that was answered, but the next offer is chased" {
  play(() => {
    property = new_property()
    id = property.move_out("Maple 1")
    property.offer(id, :office, :painters)
    wait(1h)
    since = checkpoint()
    property.pat.send(Server.keys.accept(property.keys(id)))
    wait(5h)
    expect mail_counts(since) == [0, 0, 0, 0]
    property.offer(id, :painters, :office)
    wait(3h)
    expect mail_counts(since) == [2, 2, 0, 0]
  })
}

test "someone who has left a crew gets none of its mail" {
  play(() => {
    property = new_property()
    (_, leaver) = invited("lee", :crew, property.painters)
    property.olive.send(Server.people.set_disabled(leaver, true))
    since = checkpoint()
    property.offer(property.move_out("Maple 1"), :office, :painters)
    wait(3h)
    expect since.outgoing_calls("MAIL lee@example.com").is_empty()
  })
}

test "the pages flag a handoff once it has waited as long as the manager allows" with test_tabs {
  play(() => {
    property = new_property()
    expect property.olive.send(Server.alerts.set_answer_hours(Edit.of(2, 9))) fails e
      and e.kind is :forbidden
    settings = property.manager.open_tab("/settings")
    settings.type("Working hours to answer", "3")
    settings.click("Save")
    settings.close()

    property.offer(property.move_out("Maple 1"), :office, :painters)
    wait(2h + 59m)
    (pat, cleo) = (property.pat.open_tab("/"), property.cleo.open_tab("/"))
    expect pat.texts(css(".handoff-note")) == ["Office → Painters, waiting 2h 59m."]
    wait(1m)
    expect pat.texts(css(".handoff-note")) == ["Overdue. Office → Painters, waiting 3h."]
    expect cleo.texts(css(".whose")) == ["Office → Painters, overdue"]
  })
}
