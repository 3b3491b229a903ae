// Data that earlier releases saved still opens. Each folder in old_data/ is what one of them saved
// in a scene, with the people and crews of `new_property`. They're numbered from the oldest.
import calls { Edit }
import test_tabs { css }
import server/scenarios { checkpoint, wait }
import ../share/calendar { open_between }
import ../share/working_hours { Week }
import ./account { signed_in }
import ./crews
import ./helpers { Property, in_march, mail_counts, wait_until }
import ./main { play_on }
import ./screen_helpers { figures, open_form, rows, send_correction, strips }
import ./vacancies { Details }

with scenarios, test_tabs

// The scene starts at 10:00 on March 1.
fn play_on_old_data(folder: [(Str, [u8])], scene: fn(Property)) {
  paths = folder.map(((name, _)) => "data/{name}")
  files: List<(Str, [u8])> = List.filled_by(folder.size, i => (paths[i][..], folder[i].1))
  play_on(files, () => {
    manager = signed_in("manager")
    all_crews = manager.send(Server.crews.list())
    property = Property {
      manager,
      olive: signed_in("olive"),
      pat: signed_in("pat"),
      cleo: signed_in("cleo"),
      painters: all_crews[0].id,
      cleaners: all_crews[1].id,
    }

    wait_until(1, "10:00")
    scene(property)
  })
}

// ## 1. Before stricter names

// Commit a97ffbb saved this on February 27, 2027. Today's rules would refuse two things in it.
// - "Maple 1" has been empty since 8:00, and the painters have had it since 10:00. The manager
//   changed the cleaners' allowance, and the office then dropped their job.
// - "Maple  1", with two spaces, has been empty since 9:00. The painters got it at 13:00, and the
//   cleaners at 15:00.
const before_stricter_names = embed "old_data/1_before_stricter_names/"

// Returns their ids.
fn the_two_maples(property: Property) -> (Text, Text) {
  empty = property.manager.send(Server.vacancies.still_empty())
  expect empty.map(it => it.unit) == ["Maple 1", "Maple  1"]
  (empty[0].id, empty[1].id)
}

test "an earlier pair of names and an earlier drop keep their shares, and their keys pass" {
  play_on_old_data(before_stricter_names, property => {
    (first, second) = the_two_maples(property)
    expect property.shares(first) == [120, 2_880, 0]
    expect property.shares(second) == [240, 120, 2_580]
    expect property.ledger(first).parties() == [property.holder(:painters), :office]

    property.pass(first, :painters, :office)
    property.pass(second, :cleaners, :painters)
    wait(1h)
    expect property.shares(first) == [180, 2_880, 0]
    expect property.shares(second) == [240, 180, 2_580]
  })
}

test "an earlier pair gets no third, and one that's struck out can't be put back" {
  play_on_old_data(before_stricter_names, property => {
    (_, second) = the_two_maples(property)
    expect property.move_out("Maple 1") fails e and e.message.contains("already on the clock")
    property.strike_out(second)
    expect property.put_back(second, :strike_out) fails e
      and e.message.contains("already on the clock")
  })
}

test "either of an earlier pair can be moved in, renamed, given another rent or struck out" {
  play_on_old_data(before_stricter_names, property => {
    (first, second) = the_two_maples(property)
    id = copy each(first, second)
    was = Details { unit: property.olive.send(Server.vacancies.one(id)).unit, rent: 2_160 }
    match each(0..4) {
      0 => property.move_in(id, Clock.now())
      1 => property.strike_out(id)
      step => {
        wanted = if step == 2 {
          Details { ..was, unit: "Maple 7" }
        } else {
          Details { ..was, rent: 9 }
        }

        expect property.olive.send(Server.vacancies.correct(id, Edit.of(was, wanted))) == wanted
      }
    }
  })
}

test "an earlier pair's move-outs can be corrected, unless they'd overlap more" {
  play_on_old_data(before_stricter_names, property => {
    (first, second) = the_two_maples(property)
    eight = in_march(1, "08:00") - 48h
    expect property.correct_move_out(second, eight + 59m) fails e
      and e.message.contains("already on the clock")
    property.correct_move_out(first, eight - 1h)
    property.correct_move_out(second, eight + 2h)
    expect property.shares(first) == [180, 2_880, 0]
    expect property.shares(second) == [180, 120, 2_580]
  })
}

// ## 2. Before working hours

// Commit 7691ab1 saved this.
// - Oak 2 went to the painters on Friday, February 26, at 10:00. They had it for 12h and the
//   cleaners for 3h, and then a tenant moved in.
// - The painters got Maple 1 on March 1 at 8:00, and offered it to the cleaners at 8:30.
const before_working_hours = embed "old_data/2_before_working_hours/"

test "data from before working hours has the same scores, and its offer is overdue on time" {
  play_on_old_data(before_working_hours, property => {
    since = checkpoint()
    wait(29m + 30s)
    wall = property.manager.open_tab("/wall")
    expect wall.texts(css(".ranking li")) == [
      "1 Cleaners 75% of allowance 3h of 4h 1 of 1 on time",
      "2 Painters 120% of allowance 12h of 10h 0 of 1 on time",
      "Office 19% of empty time 4h, and not ranked",
    ]

    expect wall.count(css(".overdue")) == 0 and mail_counts(since) == [0, 0, 0, 0]
    wait(1m)
    expect wall.texts(css(".overdue span")) == ["Maple 1 has waited 2h for Cleaners"]
    expect mail_counts(since) == [1, 0, 0, 1]
  })
}

test "an offer from before working hours follows them for the rest of its wait" {
  play_on_old_data(before_working_hours, property => {
    since = checkpoint()
    afternoons = Week { zone: "UTC", days: List.filled(7, open_between(780, 1_020)) }
    property.set_week(afternoons)
    wait(3h + 29m + 30s)
    expect mail_counts(since) == [0, 0, 0, 0]
    wait(1m)
    expect mail_counts(since) == [1, 0, 0, 1]
  })
}

// ## 3. Before corrections

// Commit aabec9a saved this on March 1 at 9:00. It has the hours of `working_property`.
// - Oak 2 was empty from February 27 at 7:00 to February 28 at 13:00.
// - Maple 1 has been empty since 4:00, and the manager gave the cleaners 7:00 to 8:30. The painters
//   got the keys at 9:00, and offered them to the cleaners at once.
const before_corrections = embed "old_data/3_before_corrections/"

test "data from before corrections has the same figures, and its offer is overdue on time" {
  set_time_limit(2m)
  play_on_old_data(before_corrections, property => {
    (tab, since) = (property.olive.open_tab("/wall"), checkpoint())
    expect strips(tab) == ["Maple 1", "6h", "$18", "Oak 2", "1d 6h", "$90"]

    tab.click("Maple 1")
    expect rows(tab, ".shares") == [
      "Painters Paint | 10h | 1h | 1h | $3 | 9h left",
      "Cleaners Clean | 4h | 1h 30m | 1h 30m | $5 | Not started",
      "Office Between crews, and waiting for a tenant | 3h 30m | $10",
    ]

    wait_until(1, "10:59")
    expect mail_counts(since) == [0, 0, 0, 0]
    wait(90s)
    expect mail_counts(since) == [1, 0, 0, 1]
  })
}

test "a move-out from before corrections can be corrected, before the move-in or after" {
  set_time_limit(2m)
  play_on_old_data(before_corrections, property => {
    (tab, since) = (property.olive.open_tab("/wall"), checkpoint())
    for (unit, time, length, lost) in [
      ("Maple 1", "2027-03-01T07:00", "3h", "$9"),
      ("Oak 2", "2027-02-26T07:00", "54h", "$162"),
    ] {
      tab.visit("/wall")
      tab.click(unit)
      open_form(tab, "Correct the move-out time")
      send_correction(tab, time)
      expect figures(tab) == [length, lost]
    }

    wait_until(1, "10:59")
    expect mail_counts(since) == [0, 0, 0, 0]
    wait(90s)
    expect mail_counts(since) == [1, 0, 0, 1]
  })
}
