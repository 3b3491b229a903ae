import calls { Edit, Seen }
import server/access_test { Customer }
import server/scenarios { TestClient, anonymous }
import server/two_worlds
import ../share/calendar { usual_week }
import ../share/history { Job }
import ../share/ledger { Keys }
import ./account { signed_in }
import ./alerts
import ./contests
import ./helpers { Property, march, new_property, staffed_property }
import ./hours
import ./keys
import ./main { play }
import ./people { invited }
import ./plans
import ./vacancies { Details }

// The scoreboard is shared, so this checks what each role is refused. It finds each export by
// itself.
test "each route refuses those whom it isn't for" with scenarios {
  set_time_limit(5m)
  access_test.run(play, set_up_users, [:shared("/*")])
}

// This plays a scene twice, changing only a secret, and fails if any route then sends an outsider
// something different.
test "only the office can tell what a member's email address is" with scenarios {
  set_time_limit(5m)
  two_worlds.run(play, worlds => {
    (manager, (bo, _)) = (signed_in("manager"), invited("bo"))
    _ = worlds.secretly_either(
      owner: manager,
      outsiders: [bo, anonymous()],
      () => manager.post_call(Server.people.invite("Ann", "ann@example.com", :crew, none)),
      () => manager.post_call(Server.people.invite("Ann", "amy@example.com", :crew, none)),
    )

    // The test makes up every other call by itself.
    job = Job { crew_id: "painters", work: "Paint", allowance: 10 }
    seen = Seen.of(Keys { vacancy_id: "maple", moves: 0, offered_job: none })
    expect bo.send(Server.plans.add_job("maple", job)) fails e and e.kind is :forbidden
    expect bo.send(Server.vacancies.move_in(seen, Clock.now())) fails e and e.kind is :forbidden
    try_to_change_the_hours(bo)
  })
}

test "nothing that a crew reads or does tells it a rent" with scenarios {
  set_time_limit(5m)
  two_worlds.run(play, worlds => {
    property = new_property()
    (id, was) = (property.move_out("Maple 1", ago: 5h), Details { unit: "Maple 1", rent: 2_160 })
    _ = worlds.secretly_either(
      owner: property.olive,
      outsiders: [property.pat, anonymous()],
      () => property.olive.post_call(Server.vacancies.correct(id, Edit.of(was, Details {
        ..was,
        rent: 900,
      }))),
      () => property.olive.post_call(Server.vacancies.correct(id, Edit.of(was, Details {
        ..was,
        rent: 7_777,
      }))),
    )

    // The test makes up every other call by itself.
    (from, to) = (Clock.now() - 2h, Clock.now() - 1h)
    property.reassign(id, from, to, :painters)
    property.pass(id, :office, :painters)
    property.offer(id, :painters, :cleaners)
    property.contest(id, from, to, :office)
    property.pat.send(Server.contests.drop(id, 0))
    expect property.move_in(id, Clock.now(), by: property.pat) fails e and e.kind is :forbidden
    try_to_change_the_hours(property.pat)
  })
}

fn try_to_change_the_hours(outsider: TestClient) {
  to_tokyo = Edit.of(usual_week(), usual_week("Asia/Tokyo"))
  expect outsider.send(Server.hours.set_week(to_tokyo)) fails e and e.kind is :forbidden
  expect outsider.send(Server.hours.close_date(march(8))) fails e and e.kind is :forbidden
  expect outsider.send(Server.hours.open_date(march(8))) fails e and e.kind is :forbidden
}

// Each role is refused everything but what's listed, so a route that's added later is tested too.
const for_everyone = """
  /_calls/account/* /_calls/reset/* /_calls/session /_calls/sign_out /_calls/crews/list
  /_calls/vacancies/one /_calls/vacancies/list /_calls/clock/now /_calls/vacancies/still_empty
  /_calls/contests/list /_calls/contests/count_open /_calls/alerts/answer_hours
  /_calls/seasons/list /_calls/seasons/board /_calls/sample/status /_calls/hours/list
  """

const for_key_holders = """
  /_calls/keys/offer /_calls/keys/accept /_calls/keys/send_back /_calls/keys/withdraw
  /_calls/contests/raise /_calls/contests/drop
  """

const for_the_office = """
  /_calls/people/list /_calls/people/invite /_calls/people/withdraw /_calls/people/set_disabled
  /_calls/people/set_crew /_calls/vacancies/open /_calls/vacancies/correct
  /_calls/vacancies/move_in /_calls/plans/add_job /_calls/plans/drop_job
  /_calls/vacancies/correct_move_out
  """

// This is called twice on one server.
fn set_up_users(name: Str) -> Customer {
  property = staffed_property("-{name}")
  (manager, clerk, worker) = (copy property.manager, copy property.olive, copy property.pat)
  (display, _) = invited("wall-{name}", :display)
  (leaver, leaver_id) = invited("left-{name}", :office)
  manager.send(Server.people.set_disabled(leaver_id, true))
  turn_over(property, "Flat {name}")
  Customer {
    people: [manager, copy clerk, copy worker],
    refused: [
      (
        leaver,
        "/_calls/* except /_calls/account/sign_in /_calls/reset/* /_calls/session /_calls/sign_out",
      ),
      (display, "/_calls/* except {for_everyone}"),
      (worker, "/_calls/* except {for_everyone} {for_key_holders}"),
      (clerk, "/_calls/* except {for_everyone} {for_key_holders} {for_the_office}"),
    ],
  }
}

// The test can't guess these requests, so this sends one of each that works.
fn turn_over(property: Property, unit: Str) {
  (manager, id) = (copy property.manager, property.move_out(unit, ago: 3h))
  property.correct_move_out(id, Clock.now() - 4h)
  property.offer(id, :office, :painters)
  manager.send(Server.keys.withdraw(property.keys(id)))
  property.offer(id, :office, :painters)
  property.pat.send(Server.keys.send_back(property.keys(id), "Not empty"))
  property.pass(id, :office, :painters)
  manager.send(Server.plans.set_allowance(id, Seen.of(property.usual_jobs()[0]), 12, "Smoke"))
  (from, to) = (Clock.now() - 2h, Clock.now() - 1h)
  property.reassign(id, from, to, :painters)
  property.contest(id, from, to, :office)
  property.pat.send(Server.contests.drop(id, 0))
  property.contest(id, from, to, :office)
  property.rule(id, 1, from, to, :office)
  manager.send(Server.keys.recall(property.keys(id), "A leak"))
  property.move_in(id, Clock.now(), by: manager)
  property.strike_out(id)
  property.put_back(id, :strike_out_when_let)
  _ = manager.send(Server.alerts.set_answer_hours(Edit.of(2, 2)))
  property.set_week(usual_week())
  manager.send(Server.hours.close_date(march(8)))
  manager.send(Server.hours.open_date(march(8)))
}
