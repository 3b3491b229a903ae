// earlier_data/ is what the program at commit a97ffbb saved in a scene, on February 27, 2027, with
// the people and crews of `new_property`. Today's rules would refuse two things in it.
// - "Maple 1" has been empty since 8:00, and the painters have had it since 10:00. The manager
//   changed the cleaners' allowance, and the office then dropped their job.
// - "Maple  1", with two spaces, has been empty since 9:00. The painters got it at 13:00, and the
//   cleaners at 15:00.
import calls { Edit }
import server/scenarios { wait }
import ./account { signed_in }
import ./crews
import ./helpers { Property, in_march }
import ./main { play_on }
import ./vacancies { Details }

with scenarios

const first_file: [u8] = embed "earlier_data/state.0"
const second_file: [u8] = embed "earlier_data/state.1"
const end_file: [u8] = embed "earlier_data/state.end"

// The scene is given the two vacancies' ids, at 10:00 on March 1.
fn play_on_earlier_data(scene: fn(Property, Text, Text)) {
  files: [(Str, [u8])] = [
    ("data/state.0", first_file),
    ("data/state.1", second_file),
    ("data/state.end", end_file),
  ]

  play_on(files, () => {
    manager = signed_in("manager")
    (all_crews, empty) =
      (manager.send(Server.crews.list()), manager.send(Server.vacancies.still_empty()))
    expect empty.map(it => it.unit) == ["Maple 1", "Maple  1"]
    property = Property {
      manager,
      olive: signed_in("olive"),
      pat: signed_in("pat"),
      cleo: signed_in("cleo"),
      painters: all_crews[0].id,
      cleaners: all_crews[1].id,
    }

    wait(Clock.now().round_up(1h) - Clock.now())
    scene(property, empty[0].id, empty[1].id)
  })
}

test "an earlier pair of names and an earlier drop keep their shares, and their keys pass" {
  play_on_earlier_data((property, first, second) => {
    expect property.shares(first) == [120, 2_880, 0]
    expect property.shares(second) == [240, 120, 2_580]
    expect property.ledger(first).parties() == [property.holder(:painters), :office]

    property.pass(first, :painters, :office)
    property.pass(second, :cleaners, :painters)
    wait(1h)
    expect property.shares(first) == [180, 2_880, 0]
    expect property.shares(second) == [240, 180, 2_580]
  })
}

test "an earlier pair gets no third, and one that's struck out can't be put back" {
  play_on_earlier_data((property, _, second) => {
    expect property.move_out("Maple 1") fails e and e.message.contains("already on the clock")
    property.strike_out(second)
    expect property.put_back(second, :strike_out) fails e
      and e.message.contains("already on the clock")
  })
}

test "either of an earlier pair can be moved in, renamed, given another rent or struck out" {
  play_on_earlier_data((property, first, second) => {
    id = copy each(first, second)
    was = Details { unit: property.olive.send(Server.vacancies.one(id)).unit, rent: 2_160 }
    match each(0..4) {
      0 => property.move_in(id, Clock.now())
      1 => property.strike_out(id)
      step => {
        wanted = if step == 2 {
          Details { ..was, unit: "Maple 7" }
        } else {
          Details { ..was, rent: 9 }
        }

        expect property.olive.send(Server.vacancies.correct(id, Edit.of(was, wanted))) == wanted
      }
    }
  })
}

test "an earlier pair's move-outs can be corrected, unless they'd overlap more" {
  play_on_earlier_data((property, first, second) => {
    eight = in_march(1, "08:00") - 48h
    expect property.correct_move_out(second, eight + 59m) fails e
      and e.message.contains("already on the clock")
    property.correct_move_out(first, eight - 1h)
    property.correct_move_out(second, eight + 2h)
    expect property.shares(first) == [180, 2_880, 0]
    expect property.shares(second) == [180, 120, 2_580]
  })
}
