// uncorrected_data/ is what the program at commit aabec9a saved in a scene, on March 1 at 9:00,
// before a move-out could be corrected. It has the people, crews and hours of `working_property`.
// - Oak 2 was empty from February 27 at 7:00 to February 28 at 13:00.
// - Maple 1 has been empty since 4:00, and the manager gave the cleaners 7:00 to 8:30. The painters
//   got the keys at 9:00, and offered them to the cleaners at once.
import test_tabs
import server/scenarios { checkpoint, wait }
import ./account { signed_in }
import ./helpers { mail_counts, wait_until }
import ./main { play_on }
import ./screen_helpers { figures, open_form, rows, send_correction, strips }

with scenarios, test_tabs

const first_file: [u8] = embed "uncorrected_data/state.0"
const second_file: [u8] = embed "uncorrected_data/state.1"

// The scene starts at 10:00 on March 1.
fn play_on_uncorrected_data(scene: fn()) {
  files: [(Str, [u8])] = [("data/state.0", first_file), ("data/state.1", second_file)]
  play_on(files, () => {
    wait_until(1, "10:00")
    scene()
  })
}

test "data from before corrections has the same figures, and its offer is overdue on time" {
  set_time_limit(2m)
  play_on_uncorrected_data(() => {
    (tab, since) = (signed_in("olive").open_tab("/wall"), checkpoint())
    expect strips(tab) == ["Maple 1", "6h", "$18", "Oak 2", "1d 6h", "$90"]

    tab.click("Maple 1")
    expect rows(tab, ".shares") == [
      "Painters Paint | 10h | 1h | 1h | $3 | 9h left",
      "Cleaners Clean | 4h | 1h 30m | 1h 30m | $5 | Not started",
      "Office Between crews, and waiting for a tenant | 3h 30m | $10",
    ]

    wait_until(1, "10:59")
    expect mail_counts(since) == [0, 0, 0, 0]
    wait(90s)
    expect mail_counts(since) == [1, 0, 0, 1]
  })
}

test "its move-outs can be corrected, before the move-in or after" {
  set_time_limit(2m)
  play_on_uncorrected_data(() => {
    (tab, since) = (signed_in("olive").open_tab("/wall"), checkpoint())
    for (unit, time, length, lost) in [
      ("Maple 1", "2027-03-01T07:00", "3h", "$9"),
      ("Oak 2", "2027-02-26T07:00", "54h", "$162"),
    ] {
      tab.visit("/wall")
      tab.click(unit)
      open_form(tab, "Correct the move-out time")
      send_correction(tab, time)
      expect figures(tab) == [length, lost]
    }

    wait_until(1, "10:59")
    expect mail_counts(since) == [0, 0, 0, 0]
    wait(90s)
    expect mail_counts(since) == [1, 0, 0, 1]
  })
}
