// Whose each minute of a vacancy is. The server and the page both work it out here.
import ./crew { Holder }
import ./minutes { Minute, Span }

pub data Turn { since: Minute, holder: Holder }
pub data Reassignment { span: Span, to: Holder }

// Reassignments lie over the turns with the keys and never replace them, so the original can always
// be shown. In each list, a later item wins over an earlier one.
pub data Timeline { turns: List<Turn> = [], reassignments: List<Reassignment> = [] }

// A run of minutes that all have the same holder of the keys, and are all charged alike.
pub data Stretch { span: Span, held_by: Holder, charged_to: Holder }

// The office has the keys until someone's turn begins.
pub fn Timeline.held_at(self, minute: Int) -> Holder {
  @turns.last_where(turn => turn.since <= minute)?.holder else :office
}

pub fn Timeline.charged_at(self, minute: Int) -> Holder {
  @reassignments.last_where(it => it.span.has(minute))?.to else @held_at(minute)
}

pub fn Timeline.reassign(edit self, span: Span, to: Holder) {
  claim @turns == old @turns
  claim every minute: Int {
    @charged_at(minute) == if span.has(minute) { to } else { (old self).charged_at(minute) }
  }

  @reassignments.push(Reassignment { span, to })
}

// Cuts the time from `start` to `end` into stretches, in order.
pub fn Timeline.stretches(self, start: Minute, end: Minute) -> List<Stretch> {
  require start <= end

  // No minute is missed or charged twice, and none outside the vacancy is charged at all.
  claim every minute: Int {
    result.count(it => it.span.has(minute)) == if start <= minute < end { 1 } else { 0 }
  }

  claim result.sum(it => it.span.length()) == end - start
  claim every stretch in result {
    start <= stretch.span.from and stretch.span.to <= end and @agrees_with(stretch)
  }

  var found = List<Stretch>(), from = start
  while from < end {
    to = @next_change(from, end)
    found.push(Stretch {
      span: Span { from, to },
      held_by: @held_at(from),
      charged_to: @charged_at(from),
    })

    from = to
  }

  found
}

pub fn Timeline.charges_all(self, span: Span, holder: Holder) -> Bool {
  claim result == every minute in span.from..span.to { @charged_at(minute) == holder }

  found = @stretches(span.from, span.to)
  prove every stretch in found { @charged_at(stretch.span.from) == stretch.charged_to }
  found.all(stretch => stretch.charged_to == holder)
}

spec fn Timeline.agrees_with(self, stretch: Stretch) -> Bool {
  every minute in stretch.span.from..stretch.span.to {
    @held_at(minute) == stretch.held_by and @charged_at(minute) == stretch.charged_to
  }
}

// Returns the first minute after `from` at which a turn or a reassignment begins or ends.
fn Timeline.next_change(self, from: Minute, end: Minute) -> Minute {
  require from < end
  claim from < result <= end
  claim every turn in @turns { not (from < turn.since < result) }
  claim every moved in @reassignments {
    not (from < moved.span.from < result) and not (from < moved.span.to < result)
  }

  var next = end
  for turn in @turns {
    if from < turn.since < next { next = turn.since }
  }

  for moved in @reassignments {
    if from < moved.span.from < next { next = moved.span.from }
    if from < moved.span.to < next { next = moved.span.to }
  }

  next
}

// Returns the minutes that each holder is charged, in the order that they were first charged.
pub fn shares(stretches: [Stretch]) -> Map<Holder, Int> {
  claim result.values().sum() == stretches.sum(it => it.span.length())
  claim every holder: Holder {
    (result.get(holder) else 0)
      == stretches.sum(it => if it.charged_to == holder { it.span.length() } else { 0 })
  }

  var totals = Map<Holder, Int>()
  for stretch in stretches {
    totals.get_or_insert(stretch.charged_to, 0) += stretch.span.length()
  }

  totals
}
