// What has stopped a vacancy's clock. To undo any stop is to *put back* the vacancy. A form for
// that names the one that it undoes, so it can't undo another that has come since it was opened.
//
// `Event` and `Status` have older words for the same things, which have to stay because they're in
// the saved data and in the routes' replies.
//
//   The Stop             is saved as   leaves the Status    and is put back by
//   move_in              :moved_in     :occupied(_)         :reopened
//   strike_out           :voided       :void(_, false)      :restored
//   strike_out_when_let  :voided       :void(_, true)       :restored
import ./crew { Holder }
import ./ledger { Ledger, Status }
import ./minutes { Minute }
import ./timeline { Timeline }

pub type Stop = move_in | strike_out | strike_out_when_let

pub table Stop.of(status: Status) -> Stop? {
  :empty          => none
  :occupied(_)    => :move_in
  :void(_, false) => :strike_out
  :void(_, true)  => :strike_out_when_let
}

// Returns why it can't be undone any more, or none if it can.
pub fn Stop.obstacle(self, status: Status) -> Text? {
  current = Stop.of(status) else return "This apartment is already back on the clock."
  if current == self { return none }
  match current {
    :move_in => "This vacancy has already been put back, and its tenant has moved in."
    :strike_out => "This vacancy's move-in has since been undone, and it has been struck out."
    :strike_out_when_let => "This vacancy has since been struck out with its move-in, so it can only be put back in the scores."
  }
}

// The minutes that each holder gains if a clock that has stopped is restarted now.
pub fn shares_since(ledger: Ledger, now: Minute) -> Map<Holder, Int> {
  claim every holder: Holder {
    ledger.timeline.minutes_of(holder, ledger.moved_out, ledger.end(now))
        + (result.get(holder) else 0)
      == ledger.timeline.minutes_of(holder, ledger.moved_out, max(ledger.end(now), now))
  }

  stopped = ledger.end(now)
  end = max(stopped, now)
  prove every holder: Holder {
    ledger.timeline.minutes_of(holder, ledger.moved_out, stopped)
        + ledger.timeline.minutes_of(holder, stopped, end)
      == ledger.timeline.minutes_of(holder, ledger.moved_out, end)
  } by {
    adds_up(ledger.timeline, holder, ledger.moved_out, stopped, end)
  }

  timeline.shares(ledger.timeline.stretches(stopped, end))
}

// ## Lemmas

proof fn adds_up(turns: Timeline, holder: Holder, start: Minute, middle: Minute, end: Minute) {
  require start <= middle <= end
  claim turns.minutes_of(holder, start, middle) + turns.minutes_of(holder, middle, end)
    == turns.minutes_of(holder, start, end)

  if middle < end { adds_up(turns, holder, start, middle, end - 1) }
}
