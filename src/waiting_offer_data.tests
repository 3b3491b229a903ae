// waiting_offer_data/ is what the program at commit 7691ab1 saved in a scene, before there were
// working hours. It has the people and crews of `new_property`.
// - Oak 2 went to the painters on Friday, February 26, at 10:00. They had it for 12h and the
//   cleaners for 3h, and then a tenant moved in.
// - The painters got Maple 1 on March 1 at 8:00, and offered it to the cleaners at 8:30.
import calls { Edit }
import test_tabs { css }
import server/scenarios { checkpoint, wait }
import ../share/calendar { open_between }
import ../share/working_hours { Week, round_the_clock }
import ./account { signed_in }
import ./helpers { mail_counts }
import ./hours
import ./main { play_on }

with scenarios, test_tabs

const first_file: [u8] = embed "waiting_offer_data/state.0"
const second_file: [u8] = embed "waiting_offer_data/state.1"

// The scene starts at 10:00 on March 1.
fn play_on_saved_offer(scene: fn()) {
  files: [(Str, [u8])] = [("data/state.0", first_file), ("data/state.1", second_file)]
  play_on(files, () => {
    wait(Clock.now().round_up(1h) - Clock.now())
    scene()
  })
}

test "data from before working hours has the same scores, and its offer is overdue on time" {
  play_on_saved_offer(() => {
    (manager, since) = (signed_in("manager"), checkpoint())
    wait(29m + 30s)
    wall = manager.open_tab("/wall")
    expect wall.texts(css(".ranking li")) == [
      "1 Cleaners 75% of allowance 3h of 4h 1 of 1 on time",
      "2 Painters 120% of allowance 12h of 10h 0 of 1 on time",
      "Office 19% of empty time 4h, and not ranked",
    ]

    expect wall.count(css(".overdue")) == 0 and mail_counts(since) == [0, 0, 0, 0]
    wait(1m)
    expect wall.texts(css(".overdue span")) == ["Maple 1 has waited 2h for Cleaners"]
    expect mail_counts(since) == [1, 0, 0, 1]
  })
}

test "an offer from before working hours follows them for the rest of its wait" {
  play_on_saved_offer(() => {
    (manager, since) = (signed_in("manager"), checkpoint())
    afternoons = Week { zone: "UTC", days: List.filled(7, open_between(780, 1_020)) }
    _ = manager.send(Server.hours.set_week(Edit.of(round_the_clock, afternoons)))
    wait(3h + 29m + 30s)
    expect mail_counts(since) == [0, 0, 0, 0]
    wait(1m)
    expect mail_counts(since) == [1, 0, 0, 1]
  })
}
