const painters = Holder.crew("painters")
const cleaners = Holder.crew("cleaners")

test "a reassignment splits a turn, and leaves who held the keys as it was" {
  timeline = Timeline {
    turns: [Turn { since: 10, holder: painters }, Turn { since: 70, holder: cleaners }],
    reassignments: [Reassignment { span: Span { from: 30, to: 45 }, to: :office }],
  }

  found = timeline.stretches(0, 100)
  expect found.map(it => it.span.to) == [10, 30, 45, 70, 100]
  expect found[2].held_by == painters and found[2].charged_to is :office
  expect shares(found).values() == [25, 45, 30]
}

test "a vacancy that has only just begun has no stretches" {
  expect Timeline {}.stretches(5, 5).is_empty()
}

type Early = Int where 0 <= it <= 40
type Who = Int where 0 <= it <= 2

// The turns come unsorted, with ties, and some lie outside the vacancy.
test "stretches match painting each minute in turn" (
  turns: List<(Early, Who)>,
  moves: List<(Early, Early, Who)>,
) {
  holders = [Holder.office, painters, cleaners]
  var timeline = Timeline {}, painted = List.filled(41, Holder.office)
  for (since, who) in turns {
    timeline.turns.push(Turn { since, holder: holders[who] })
    for minute in since..41 { painted[minute] = holders[who] }
  }

  for (from, to, who) in moves {
    if from >= to { continue }
    timeline.reassignments.push(Reassignment { span: Span { from, to }, to: holders[who] })
    for minute in from..to { painted[minute] = holders[who] }
  }

  expect timeline.stretches(5, 35).flat_map(it => List.filled(it.span.length(), it.charged_to))
    == painted[5..35]
}
