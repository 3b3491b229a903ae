import ./history { Entry }
import ./minutes { forever }
import ./timeline { Reassignment, Turn }

const always = Span { from: 0, to: forever }

// The painters are allowed 600 minutes, and the cleaners 240. Each turn is when it began, and whose
// it was.
fn turnover(turns: List<(Int, Text)>) -> Ledger {
  var ledger = Ledger {
    moved_out: 0,
    jobs: [
      Job { crew_id: "painters", work: "Paint", allowance: 10 },
      Job { crew_id: "cleaners", work: "Clean", allowance: 4 },
    ],
  }

  for (since, id) in turns {
    ledger.timeline.turns.push(Turn {
      since,
      holder: if id == "office" { :office } else { :crew(id) },
    })
  }

  ledger
}

fn ranking(ledgers: [Ledger], now: Minute, season: Span = always) -> List<Text> {
  standings(ledgers, Calendar.of([]), season, now)
    .map(it => "{it.rank} {it.crew_id} {it.percent}% {it.tally.on_time}/{it.tally.jobs}")
}

expect ranking([], 0).is_empty() and ranking([turnover([])], 9_000).is_empty()

test "crews are ranked by their share of the allowance, and not by their hours" {
  first = turnover([(0, "painters"), (300, "cleaners"), (540, "office")])
  second = turnover([(0, "painters"), (660, "cleaners"), (901, "office")])
  expect ranking([first, second], 2_000) == ["1 painters 80% 1/2", "2 cleaners 101% 1/2"]
}

test "crews that tie share a rank" {
  level = turnover([(0, "painters"), (300, "cleaners"), (420, "office")])
  expect ranking([level], 500) == ["1 painters 50% 1/1", "1 cleaners 50% 1/1"]
}

test "a job that's under way counts only once it's over" {
  expect ranking([turnover([(0, "painters")])], 600).is_empty()
  expect ranking([turnover([(0, "painters")])], 601) == ["1 painters 101% 0/1"]
}

test "a second turn comes out of the same allowance" {
  redone = turnover([(0, "painters"), (500, "office"), (600, "painters"), (1_000, "office")])
  expect ranking([redone], 2_000) == ["1 painters 150% 0/1"]
}

test "a job counts in the season in which it was finished" {
  ledgers = [turnover([(0, "painters"), (300, "cleaners"), (540, "office")])]
  expect ranking(ledgers, 900, season: Span { from: 0, to: 540 }) == ["1 painters 50% 1/1"]
  expect ranking(ledgers, 900, season: Span { from: 540, to: forever }) == ["1 cleaners 100% 1/1"]
}

test "reassigned time counts against whoever it was given to" {
  var ledger = turnover([(0, "painters"), (660, "cleaners"), (840, "office")])
  ledger.timeline.reassignments.push(Reassignment {
    span: Span { from: 540, to: 660 },
    to: :crew("cleaners"),
  })

  expect ranking([ledger], 900) == ["1 painters 90% 1/1", "2 cleaners 125% 0/1"]
}

test "a move-in finishes a job, and a turn that began after it earns nothing" {
  var ledger = turnover([(0, "painters"), (500, "cleaners")])
  ledger.status = :occupied(300)
  expect ranking([ledger], 900) == ["1 painters 50% 1/1"]
  ledger.status = :void(300, true)
  expect ranking([ledger], 900).is_empty()
}

test "a crew that got the keys at the very minute of the move-in isn't ranked first at 0%" {
  var ledger = turnover([(0, "painters"), (300, "cleaners")])
  ledger.status = :occupied(300)
  expect ranking([ledger], 900) == ["1 painters 50% 1/1"]
}

test "a crew gets no credit for a job whose keys were recalled" {
  var ledger = turnover([(0, "painters")])
  ledger.apply(Entry { at: 60, by: "Manager", side: :office, event: :recalled("Never came") })
  expect ranking([ledger], 900).is_empty()
}

test "a recall after the tenant moved in doesn't cost a crew its job" {
  // A recall in the very minute of the move-in was recorded first, so it stands.
  recalled_at = each(300, 301)
  var ledger = turnover([(0, "painters")])
  ledger.apply(Entry { at: recalled_at, by: "Manager", side: :office, event: :recalled("Kept") })
  ledger.apply(Entry { at: 400, by: "Manager", side: :office, event: :moved_in(300) })
  expect ranking([ledger], 900).join("")
    == if recalled_at == 300 { "" } else { "1 painters 50% 1/1" }
}
