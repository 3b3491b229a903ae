// Correcting a move-out's time: what it leaves alone, and what's refused.
import calls { Seen }
import tasks
import server/scenarios { checkpoint, kill, start, wait }
import ../share/minutes { minute_of }
import ./contests
import ./helpers { in_march, mail_counts, new_property, painted_on_tuesday, wait_until }
import ./keys
import ./main { play }
import ./people { invited }
import ./vacancies

with scenarios

test "a correction mails nobody, and an offer goes on waiting and is overdue once, on time" {
  to = each("07:00", "09:30")
  play(() => {
    property = new_property()
    wait_until(2, "09:00")
    id = property.move_out("Maple 1")
    property.offer(id, :office, :painters)
    offered = property.keys(id)
    wait_until(2, "10:00")
    since = checkpoint()
    property.correct_move_out(id, in_march(2, to))
    wait_until(2, "10:59")
    expect mail_counts(since) == [0, 0, 0, 0]
    wait(90s)
    expect mail_counts(since) == [1, 0, 1, 0]

    property.correct_move_out(id, in_march(2, "08:00"))
    wait_until(2, "14:00")
    property.pat.send(Server.keys.accept(offered))
    wait(1h)
    expect mail_counts(since) == [1, 0, 1, 0] and property.shares(id) == [360, 60, 0]
  })
}

test "a crew member and a wall display are refused a correction" {
  play(() => {
    property = new_property()
    id = painted_on_tuesday(property)
    for outsider in [copy property.pat, invited("wall", :display).0] {
      expect property.correct_move_out(id, in_march(2, "08:00"), by: outsider) fails e
        and e.kind is :forbidden
    }

    expect property.shares(id) == [180, 180, 0]
  })
}

test "a move-out can go as late as the first acceptance, and no later even for the manager" {
  play(() => {
    property = new_property()
    id = painted_on_tuesday(property)
    property.pass(id, :painters, :office)
    wait(1h)
    for person in [copy property.olive, copy property.manager] {
      for too_late in ["12:01", "15:30"] {
        expect property.correct_move_out(id, in_march(2, too_late), by: person) fails e
          and e.message.contains("A crew had accepted the keys")
      }
    }

    property.correct_move_out(id, in_march(2, "12:00"))
    expect property.shares(id) == [60, 180, 0]
  })
}

test "a move-out can go as late as the move-in, and as early as the apartment's last one" {
  play(() => {
    property = new_property()
    first = property.move_out("Maple 1", ago: 9h)
    property.move_in(first, in_march(1, "05:00"))
    second = property.move_out("maple  1")
    expect property.correct_move_out(first, in_march(1, "05:01")) fails e
      and e.message == "The move-out can't be after the move-in."
    expect property.correct_move_out(second, in_march(1, "04:59")) fails e
      and e.message.contains("already on the clock")

    for id in [copy first, copy second] { property.correct_move_out(id, in_march(1, "05:00")) }
    expect property.shares(first) == [0, 0, 0] and property.shares(second) == [300, 0, 0]
  })
}

test "only the manager takes off or brings back time that she has ruled on" {
  play(() => {
    property = new_property()
    (id, manager) = (painted_on_tuesday(property), copy property.manager)
    property.reassign(id, in_march(2, "10:00"), in_march(2, "11:00"), :cleaners)
    expect property.correct_move_out(id, in_march(2, "10:01")) fails e
      and e.kind is :forbidden
      and e.message.contains("has been ruled on")
    expect property.correct_move_out(id, in_march(2, "12:01")) fails e
      and e.message.contains("A crew had accepted the keys")
    property.correct_move_out(id, in_march(2, "10:00"))
    expect property.shares(id) == [60, 180, 60]

    property.correct_move_out(id, in_march(2, "11:30"), by: manager)
    expect property.shares(id) == [30, 180, 0]
    expect property.correct_move_out(id, in_march(2, "10:59")) fails e and e.kind is :forbidden
    property.correct_move_out(id, in_march(2, "11:00"))
    property.correct_move_out(id, in_march(2, "10:15"), by: manager)
    expect property.shares(id) == [60, 180, 45]
  })
}

test "nobody takes off time that's contested, until the manager has ruled" {
  play(() => {
    property = new_property()
    (id, manager) = (painted_on_tuesday(property), copy property.manager)
    property.reassign(id, in_march(2, "10:00"), in_march(2, "11:00"), :cleaners)
    plea = property.statement(in_march(2, "10:00"), in_march(2, "11:00"), :office)
    property.cleo.send(Server.contests.raise(id, plea))
    for person in [copy property.olive, copy manager] {
      expect property.correct_move_out(id, in_march(2, "10:01"), by: person) fails e
        and e.message.contains("is contested")
    }

    property.correct_move_out(id, in_march(2, "10:00"))
    property.rule(id, 0, in_march(2, "10:00"), in_march(2, "11:00"), :office)
    property.correct_move_out(id, in_march(2, "10:01"), by: manager)
    expect property.shares(id) == [119, 180, 0]
  })
}

test "a reassignment and a move-in go by the corrected move-out" {
  play(() => {
    property = new_property()
    (id, manager) = (painted_on_tuesday(property), copy property.manager)
    property.correct_move_out(id, in_march(2, "10:30"))
    expect property.reassign(id, in_march(2, "10:00"), in_march(2, "11:00"), :cleaners) fails e
      and e.message == "The apartment wasn't empty for all of that time."
    expect property.move_in(id, in_march(2, "10:00"), by: manager) fails e
      and e.message == "The move-in has to be between the move-out and now."

    property.correct_move_out(id, in_march(2, "06:00"))
    property.move_in(id, in_march(2, "08:00"), by: manager)
    expect property.shares(id) == [120, 0, 0]
  })
}

test "when two people correct a move-out at once, one is refused, and the other's lasts" {
  play(() => {
    property = new_property()
    (id, seen) = (painted_on_tuesday(property), Seen.of(minute_of(in_march(2, "09:00"))))
    clerks = [copy property.olive, copy property.manager]
    times = [in_march(2, "07:00"), in_march(2, "08:00")]
    replies = tasks.map_index(2, i => {
      clerks[i].post_call(Server.vacancies.correct_move_out(id, seen, times[i], "A typo"))
    })

    expect replies.count(reply => reply.contains("has just been corrected")) == 1
    winner = replies.find_where(reply => reply.status() == 200) else panic("one was saved")
    kill()
    start([])
    expect property.ledger(id).moved_out == minute_of(times[winner])
  })
}
