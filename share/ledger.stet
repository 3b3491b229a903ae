// Where a vacancy stands, once its history has been played through.
import ./crew { Holder }
import ./history { Entry, History, Job }
import ./minutes { Minute, Span, forever }
import ./timeline { Stretch, Timeline, Turn }

// Keys that are on offer. `number` is the offer's place in the history, which tells it from a later
// offer to the same crew.
pub data Handoff { number: Int, to: Holder, note: Text, at: Minute }

pub data Ledger {
  moved_out: Minute,
  jobs: List<Job>,
  timeline: Timeline = Timeline {},
  handoff: Handoff? = none,
  entry_count: Int = 0,
}

pub fn Ledger.of(history: History) -> Ledger {
  var ledger = Ledger { moved_out: history.moved_out, jobs: history.jobs }
  for entry in history.entries { ledger.apply(entry) }
  ledger
}

// The entry has to be one that src/referee.stet let in.
pub fn Ledger.apply(edit self, entry: Entry) {
  // The sender's clock runs until the receiver accepts, and the receiver's starts at that minute.
  claim if entry.event is not :accepted | :recalled(_) { @timeline.turns == old @timeline.turns }
  claim if entry.event is :accepted and old @handoff is some(offer) {
    @holder() == offer.to and every minute: Int {
      if minute >= entry.at { @timeline.held_at(minute) == offer.to }
    }
  }

  // Nothing changes who held the keys in the past.
  claim every minute in 0..entry.at { @timeline.held_at(minute) == (old @timeline).held_at(minute) }

  match entry.event {
    :offered(to, note) => @handoff = Handoff { number: @entry_count, to, note, at: entry.at }
    :accepted => @pass_keys(@handoff?.to else panic("only an offer is accepted"), entry.at)
    :sent_back(_) | :withdrawn => @handoff = none
    :recalled(_) => @pass_keys(:office, entry.at)
  }

  @entry_count += 1
}

fn Ledger.pass_keys(edit self, take holder: Holder, since: Minute) {
  @timeline.turns.push(Turn { since, holder })
  @handoff = none
}

pub fn Ledger.holder(self) -> Holder { @timeline.turns.last()?.holder else :office }
pub fn Ledger.held_since(self) -> Minute { @timeline.turns.last()?.since else @moved_out }

pub fn Ledger.job_of(self, holder: Holder) -> Job? {
  @jobs.first_where(job => holder == :crew(job.crew_id))
}

// Those who can be given this apartment's keys or its time, in the order of the plan.
pub fn Ledger.parties(self) -> List<Holder> {
  var parties = @jobs.map(job => Holder.crew(job.crew_id))
  parties.push(:office)
  parties
}

// All the time that the apartment has been empty, or may yet be.
pub fn Ledger.span(self) -> Span? { Span.between(@moved_out, forever) }

// A device's clock may be behind the server's, so `now` can be before the move-out.
pub fn Ledger.end(self, now: Minute) -> Minute { max(@moved_out, now) }
pub fn Ledger.length(self, now: Minute) -> Int { @end(now) - @moved_out }

pub fn Ledger.stretches(self, now: Minute) -> List<Stretch> {
  @timeline.stretches(@moved_out, @end(now))
}

pub fn Ledger.shares(self, now: Minute) -> Map<Holder, Int> {
  claim result.values().sum() == max(0, now - @moved_out)

  timeline.shares(@stretches(now))
}
