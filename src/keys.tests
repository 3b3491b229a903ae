import tasks
import server/scenarios { move_clock, wait }
import ./helpers { new_property }
import ./main { play }
import ./people { invited }

with scenarios

test "each holder is charged until the next one accepts" {
  play(() => {
    property = new_property()
    id = property.move_out("Maple 1", ago: 2h)
    property.pass(id, :office, :painters)
    wait(3h)
    property.offer(id, :painters, :cleaners)
    wait(30m)
    property.cleo.send(Server.keys.accept(property.keys(id)))
    wait(1h)
    expect property.shares(id) == [120, 210, 60]
  })
}

test "a history stays in order when the server's clock is set back" {
  play(() => {
    property = new_property()
    id = property.move_out("Maple 1", ago: 2h)
    property.pass(id, :office, :painters)
    move_clock(-1h)
    property.pass(id, :painters, :cleaners)
    move_clock(1h)
    wait(30m)
    expect property.shares(id) == [120, 0, 30]
  })
}

test "nobody can answer a handoff for the receiver, or withdraw it for the sender" {
  play(() => {
    property = new_property()
    id = property.move_out("Maple 1")
    property.pass(id, :office, :painters)
    property.offer(id, :painters, :cleaners)
    seen = property.keys(id)
    for other in [copy property.pat, copy property.manager] {
      expect other.send(Server.keys.accept(seen)) fails e
        and e.message == "These keys weren't offered to you."
      expect other.send(Server.keys.send_back(seen, "No")) fails e
        and e.message == "These keys weren't offered to you."
    }

    expect property.cleo.send(Server.keys.withdraw(seen)) fails e
      and e.message.contains("Only those who offered")
    expect property.olive.send(Server.keys.recall(seen, "Mine")) fails e and e.kind is :forbidden
    for (bystander, _) in [invited("new"), invited("wall", :display)] {
      expect bystander.send(Server.keys.accept(seen)) fails e and e.kind is :forbidden
    }
  })
}

test "a late answer to one offer isn't taken for an answer to the next" {
  play(() => {
    property = new_property()
    id = property.move_out("Maple 1")
    property.offer(id, :office, :painters)
    first_offer = property.keys(id)
    property.olive.send(Server.keys.withdraw(first_offer))
    property.offer(id, :office, :painters)
    expect property.pat.send(Server.keys.accept(first_offer)) fails e
      and e.code == "changed_elsewhere"
    expect property.ledger(id).holder() is :office
  })
}

test "when an acceptance races a withdrawal, exactly one of them happens" {
  play(() => {
    property = new_property()
    id = property.move_out("Maple 1")
    property.offer(id, :office, :painters)
    seen = property.keys(id)
    racers = [
      (copy property.pat, Server.keys.accept(seen)),
      (copy property.olive, Server.keys.withdraw(seen)),
    ]
    simulate(only: [], () => {
      worked = tasks.map_index(2, i => racers[i].0.post_call(racers[i].1).status() == 200)
      expect worked[0] != worked[1]
      expect (property.ledger(id).holder() is :office) == worked[1]
    })
  })
}

test "keys are accepted once, even if the server crashes or its disk fails" {
  set_time_limit(3m)
  play(() => {
    property = new_property()
    id = property.move_out("Maple 1")
    property.offer(id, :office, :painters)
    (same_call, accepting) =
      (property.pat.with_header("idempotency-key", "k1"), Server.keys.accept(property.keys(id)))
    _ = simulate(() => same_call.post_call(accepting))
    same_call.send(accepting)
    expect property.ledger(id).timeline.turns.size == 1
  })
}
