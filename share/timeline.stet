// Whose each minute of a vacancy is. The server and the page both work it out here.
import ./crew { Holder }
import ./minutes { Minute, Span }

pub data Turn { since: Minute, holder: Holder }
pub data Reassignment { span: Span, to: Holder }

// Reassignments lie over the turns with the keys and never replace them, so the original can always
// be shown. In each list, a later item wins over an earlier one.
pub data Timeline { turns: List<Turn> = [], reassignments: List<Reassignment> = [] }

// A run of minutes that all have the same holder of the keys, and are all charged alike.
pub data Stretch { span: Span, held_by: Holder, charged_to: Holder }

// The office has the keys until someone's turn begins.
pub fn Timeline.held_at(self, minute: Int) -> Holder {
  @turns.last_where(turn => turn.since <= minute)?.holder else :office
}

pub fn Timeline.charged_at(self, minute: Int) -> Holder {
  @reassignments.last_where(it => it.span.has(minute))?.to else @held_at(minute)
}

// A holder's share, counted a minute at a time.
pub spec fn Timeline.minutes_of(self, holder: Holder, start: Minute, end: Minute) -> Int {
  if end <= start { return 0 }
  @minutes_of(holder, start, end - 1) + if @charged_at(end - 1) == holder { 1 } else { 0 }
}

pub fn Timeline.reassign(edit self, span: Span, to: Holder) {
  claim @turns == old @turns
  claim every minute: Int {
    @charged_at(minute) == if span.has(minute) { to } else { (old self).charged_at(minute) }
  }

  @reassignments.push(Reassignment { span, to })
}

// Cuts the time from `start` to `end` into stretches, in order.
pub fn Timeline.stretches(self, start: Minute, end: Minute) -> List<Stretch> {
  require start <= end

  // No minute is missed or charged twice, and none outside the vacancy is charged at all.
  claim every minute: Int {
    result.count(it => it.span.has(minute)) == if start <= minute < end { 1 } else { 0 }
  }

  claim result.sum(it => it.span.length()) == end - start
  claim lie_end_to_end(result, start, end)
  claim every stretch in result {
    start <= stretch.span.from and stretch.span.to <= end and @agrees_with(stretch)
  }

  claim every holder: Holder { time_of(holder, result) == @minutes_of(holder, start, end) }

  var found = List<Stretch>(), from = start
  while from < end {
    invariant every holder: Holder { time_of(holder, found) == @minutes_of(holder, start, from) }
    invariant lie_end_to_end(found, start, from)

    to = @next_change(from, end)
    prove every minute in from..to { @charged_at(minute) == @charged_at(from) }
    prove every holder: Holder {
      @minutes_of(holder, start, to)
        == @minutes_of(holder, start, from)
          + if @charged_at(from) == holder { to - from } else { 0 }
    } by {
      counts_a_stretch(self, holder, start, from, to)
    }

    found.push(Stretch {
      span: Span { from, to },
      held_by: @held_at(from),
      charged_to: @charged_at(from),
    })

    from = to
  }

  found
}

pub fn Timeline.charges_all(self, span: Span, holder: Holder) -> Bool {
  claim result == every minute in span.from..span.to { @charged_at(minute) == holder }

  found = @stretches(span.from, span.to)
  prove every stretch in found { @charged_at(stretch.span.from) == stretch.charged_to }
  found.all(stretch => stretch.charged_to == holder)
}

pub spec fn lie_end_to_end(stretches: [Stretch], start: Minute, end: Minute) -> Bool {
  (stretches.last()?.span.to else start) == end and every i, stretch in stretches {
    stretch.span.from == if i == 0 { start } else { stretches[i - 1].span.to }
  }
}

pub spec fn Timeline.agrees_with(self, stretch: Stretch) -> Bool {
  every minute in stretch.span.from..stretch.span.to {
    @held_at(minute) == stretch.held_by and @charged_at(minute) == stretch.charged_to
  }
}

// Returns the first minute after `from` at which a turn or a reassignment begins or ends.
fn Timeline.next_change(self, from: Minute, end: Minute) -> Minute {
  require from < end
  claim from < result <= end
  claim every turn in @turns { not (from < turn.since < result) }
  claim every moved in @reassignments {
    not (from < moved.span.from < result) and not (from < moved.span.to < result)
  }

  var next = end
  for turn in @turns {
    if from < turn.since < next { next = turn.since }
  }

  for moved in @reassignments {
    if from < moved.span.from < next { next = moved.span.from }
    if from < moved.span.to < next { next = moved.span.to }
  }

  next
}

// Returns the minutes that each holder is charged, in the order that they were first charged.
pub fn shares(stretches: [Stretch]) -> Map<Holder, Int> {
  claim result.values().sum() == stretches.sum(it => it.span.length())
  claim every holder: Holder { (result.get(holder) else 0) == time_of(holder, stretches) }

  var totals = Map<Holder, Int>()
  for stretch in stretches {
    totals.get_or_insert(stretch.charged_to, 0) += stretch.span.length()
  }

  totals
}

pub spec fn time_of(holder: Holder, stretches: [Stretch]) -> Int {
  stretches.sum(it => if it.charged_to == holder { it.span.length() } else { 0 })
}

// Lays the shares out as a table, with a row for each of `holders`.
pub fn share_rows(stretches: [Stretch], holders: [Holder]) -> List<Int> {
  claim result.size == holders.size
  claim every place, holder in holders { result[place] == time_of(holder, stretches) }
  claim if every stretch in stretches { holders.count_of(stretch.charged_to) == 1 } {
    result.sum() == stretches.sum(it => it.span.length())
  }

  totals = shares(stretches)
  rows = holders.map(holder => totals.get(holder) else 0)
  prove rows == holders.map(holder => time_of(holder, stretches))
  proof rows_add_up(stretches, holders)
  rows
}

// ## Lemmas

proof fn counts_a_stretch(
  timeline: Timeline,
  holder: Holder,
  start: Minute,
  from: Minute,
  to: Minute,
) {
  require start <= from <= to
  require every minute in from..to { timeline.charged_at(minute) == timeline.charged_at(from) }
  claim timeline.minutes_of(holder, start, to)
    == timeline.minutes_of(holder, start, from)
      + if timeline.charged_at(from) == holder { to - from } else { 0 }

  if from < to { counts_a_stretch(timeline, holder, start, from, to - 1) }
}

proof fn rows_add_up(stretches: [Stretch], holders: [Holder]) {
  claim if every stretch in stretches { holders.count_of(stretch.charged_to) == 1 } {
    holders.sum(holder => time_of(holder, stretches)) == stretches.sum(it => it.span.length())
  }

  if stretches.size > 0 {
    rows_add_up(stretches[..stretches.size - 1], holders)
    last_stretch_adds_to_its_rows(stretches, holders)
  }
}

proof fn last_stretch_adds_to_its_rows(stretches: [Stretch], holders: [Holder]) {
  require stretches.size > 0

  spec last = stretches[stretches.size - 1]
  claim holders.sum(holder => time_of(holder, stretches))
    == holders.sum(holder => time_of(holder, stretches[..stretches.size - 1]))
      + holders.count_of(last.charged_to) * last.span.length()

  if holders.size > 0 {
    last_stretch_adds_to_its_rows(stretches, holders[..holders.size - 1])
  }
}
