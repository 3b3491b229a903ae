// Where a vacancy stands, once its history has been played through.
import ./calendar { Calendar }
import ./crew { Holder, Hours }
import ./history { Attribution, Entry, History, Job }
import ./minutes { Minute, Span, forever }
import ./timeline { Reassignment, Stretch, Timeline, Turn }

// Keys that are on offer.
pub data Handoff { to: Holder, note: Text, at: Minute, hours_to_answer: Hours }

pub fn Handoff.is_overdue(self, calendar: Calendar, now: Minute) -> Bool {
  claim result == (calendar.minutes_worked(@at, now) >= @hours_to_answer * 60)

  @minutes_left(calendar, now) <= 0
}

fn Handoff.minutes_left(self, calendar: Calendar, now: Minute) -> Int {
  @hours_to_answer * 60 - calendar.working_minutes(@at, now)
}

// The soonest that it can be overdue, from `now` on. That's if work doesn't stop once it has
// started, so the caller has to look again then. The exact time could be centuries away.
pub fn Handoff.soonest_overdue(self, calendar: Calendar, now: Minute) -> Minute {
  claim if @is_overdue(calendar, now) { result == now } else { result > now or now == forever }
  claim every minute in now..result { not @is_overdue(calendar, minute) }

  left = @minutes_left(calendar, now)
  if left <= 0 { return now }
  min(forever, calendar.first_minute(max(now, @at), forever, true) + left)
}

// All that a decision about the keys depends on. To accept them is to agree to the job's allowance.
pub data Keys { key vacancy_id: Text, moves: Int, offered_job: Job? }

pub type Outcome = open | dropped | ruled(ruling: Attribution)

pub data Contest {
  key number: Int,
  by: Holder,
  at: Minute,
  plea: Attribution,
  outcome: Outcome = :open,
}

// stop.stet explains `void`. If a vacancy `was_let` before it was struck out, `since` is still the
// time of its move-in.
pub type Status = empty | occupied(since: Minute) | void(since: Minute, was_let: Bool)

pub data Ledger {
  moved_out: Minute,
  jobs: List<Job>,
  status: Status = :empty,
  timeline: Timeline = Timeline {},
  handoff: Handoff? = none,
  offered_to: List<Holder> = [],   // the receiver of each offer so far, however it ended
  adjusted_jobs: List<Text> = [],  // by crew: those whose allowance the manager has changed
  contests: List<Contest> = [],
  recalled_turns: List<Int> = [],  // by their places in the timeline
  key_moves: Int = 0,              // This tells one offer from a later one to the same crew.
}

pub fn Ledger.of(history: History) -> Ledger {
  claim identical(played(history, history.entries.size), some(result))

  var ledger = Ledger { moved_out: history.moved_out, jobs: history.jobs }
  for done, entry in history.entries {
    invariant identical(played(history, done), some(ledger))

    ledger.apply(entry)
  }

  ledger
}

// Where a vacancy stood after the first `count` entries of its history.
pub spec fn played(history: History, count: Int) -> Ledger? {
  if count <= 0 {
    return Ledger { moved_out: history.moved_out, jobs: history.jobs }
  }

  (try played(history, count - 1)).after(try history.entries.get(count - 1))
}

// This is `apply` for claims, which can't edit. To a proof, it's none if that panics.
pub fn Ledger.after(self, entry: Entry) -> Ledger? {
  var next = copy self
  next.apply(entry)
  next
}

// The entry has to be one that src/referee.stet let in.
pub fn Ledger.apply(edit self, entry: Entry) {
  // The sender's clock runs until the receiver accepts, and the receiver's starts at that minute.
  claim if entry.event is not :accepted | :recalled(_) { @timeline.turns == old @timeline.turns }
  claim if entry.event is :accepted and old @handoff is some(offer) {
    @holder() == offer.to and every minute: Int {
      if minute >= entry.at { @timeline.held_at(minute) == offer.to }
    }
  }

  // Nothing changes who held the keys in the past.
  claim every minute in 0..entry.at { @timeline.held_at(minute) == (old @timeline).held_at(minute) }

  // Nothing but the manager's word changes who was charged for it.
  claim if entry.event is not :ruled(..) | :reassigned(_) {
    every minute in 0..entry.at {
      @timeline.charged_at(minute) == (old @timeline).charged_at(minute)
    }
  }

  // Her word reaches no further than the time that she names.
  claim if entry.event is :ruled(_, ruling) | :reassigned(ruling) {
    every minute: Int {
      ruling.span.has(minute) or @timeline.charged_at(minute) == (old @timeline).charged_at(minute)
    }
  }

  // Whoever is offered the keys is involved from then on.
  claim if entry.event is :offered(to, _, _) { @offered_to.has(to) }
  claim every receiver in old @offered_to { @offered_to.has(receiver) }

  match entry.event {
    :offered(to, note, hours) => {
      @handoff = Handoff { to, note, at: entry.at, hours_to_answer: hours }
      @offered_to.push(to)
    }
    :accepted => @pass_keys(@handoff?.to else panic("only an offer is accepted"), entry.at)
    :sent_back(_) | :withdrawn => @handoff = none
    :recalled(_) => {
      @recalled_turns.push(@timeline.turns.size - 1)
      @pass_keys(:office, entry.at)
    }
    :moved_in(at) => @close(:occupied(at))
    :voided(_) => @close(:void(@ended() else entry.at, @status is :occupied(_)))
    :restored(_) => @status = if @status is :void(since, true) { :occupied(since) } else { :empty }
    :reopened(_) => @status = :empty
    :move_out_corrected(_, to, _) => @moved_out = to
    :contested(plea) =>
      @contests.push(Contest { number: @contests.size, by: entry.side, at: entry.at, plea })
    :contest_dropped(number) => @contests[number].outcome = :dropped
    :ruled(number, ruling) => {
      @contests[number].outcome = :ruled(ruling)
      if ruling.whose != @contests[number].by { @timeline.reassign(ruling.span, ruling.whose) }
    }
    :reassigned(ruling) => @timeline.reassign(ruling.span, ruling.whose)
    :job_added(job) => @jobs.push(job)
    :job_dropped(crew_id) => {
      @jobs.retain(job => job.crew_id != crew_id)
      @adjusted_jobs.retain(id => id != crew_id)
    }
    :allowance_changed(was, hours, _) => {
      @adjusted_jobs.push(was.crew_id)
      if @jobs.find_where(job => job.crew_id == was.crew_id) is some(place) {
        @jobs[place].allowance = hours
      }
    }
  }

  if entry.event.is_about_keys() { @key_moves += 1 }
}

fn Ledger.pass_keys(edit self, take holder: Holder, since: Minute) {
  @timeline.turns.push(Turn { since, holder })
  @handoff = none
}

fn Ledger.close(edit self, status: Status) {
  @status = status
  @handoff = none
}

pub fn Ledger.ended(self) -> Minute? {
  match @status {
    :empty => none
    :occupied(since) | :void(since, _) => since
  }
}

pub fn Ledger.is_struck_out(self) -> Bool { @status is :void(..) }
pub fn Ledger.holder(self) -> Holder { @timeline.turns.last()?.holder else :office }
pub fn Ledger.held_since(self) -> Minute { @timeline.turns.last()?.since else @moved_out }

pub fn Ledger.keys(self, vacancy_id: Str) -> Keys {
  Keys { vacancy_id, moves: @key_moves, offered_job: @job_of(@handoff?.to else :office) }
}

pub fn Ledger.job_of(self, holder: Holder) -> Job? {
  @jobs.first_where(job => holder == :crew(job.crew_id))
}

// Whether they've ever been offered the keys, held them or been given time.
pub fn Ledger.is_involved(self, holder: Holder) -> Bool {
  @handoff?.to == holder
    or @offered_to.has(holder)
    or @timeline.turns.any(turn => turn.holder == holder)
    or @timeline.reassignments.any(moved => moved.to == holder)
}

// Whether an open contest says that its time is theirs.
pub fn Ledger.is_blamed(self, holder: Holder) -> Bool {
  @contests.any(contest => contest.outcome is :open and contest.plea.whose == holder)
}

// Whether anyone may drop that crew's job. If it's in `adjusted_jobs`, only the manager may.
pub fn Ledger.is_droppable(self, crew_id: Str) -> Bool {
  owner = Holder.crew(crew_id)
  @status is :empty
    and @job_of(owner) is not none
    and not @is_involved(owner)
    and not @is_blamed(owner)
}

pub fn Ledger.open_contests(self) -> List<Contest> { @contests.filter(it => it.outcome is :open) }
pub fn Ledger.open_pleas(self) -> List<Attribution> { @open_contests().map(it => it.plea) }

pub fn Ledger.open_contest(self, number: Int) -> Contest? {
  contest = try @contests.get(number)
  if contest.outcome is :open { contest } else { none }
}

pub fn Ledger.is_contested(self, span: Span) -> Bool {
  @open_contests().any(contest => contest.plea.span.overlaps(span))
}

// Those who can be given this apartment's keys or its time, in the order of the plan.
pub fn Ledger.parties(self) -> List<Holder> {
  claim every holder: Holder { result.has(holder) == @is_party(holder) }
  claim if @has_a_row_for_everyone() {
    every holder: Holder { result.count_of(holder) <= 1 }
  }

  var parties = @jobs.map(job => Holder.crew(job.crew_id))
  parties.push(:office)
  parties
}

// Everyone who can be charged time has exactly one row in the shares table.
pub fn Ledger.has_a_row_for_everyone(self) -> Bool {
  history.is_one_job_each(@jobs)
    and @is_party(@handoff?.to else :office)
    and @timeline.turns.all(turn => @is_party(turn.holder))
    and @timeline.reassignments.all(moved => @is_party(moved.to))
}

pub fn Ledger.is_party(self, holder: Holder) -> Bool {
  holder is not :crew(id) or @jobs.any(job => job.crew_id == id)
}

// All the time that the apartment has been empty, or may yet be.
pub fn Ledger.span(self) -> Span? {
  if @is_struck_out() { none } else { Span.between(@moved_out, @ended() else forever) }
}

// A device's clock may be behind the server's, so `now` can be before the move-out.
pub fn Ledger.end(self, now: Minute) -> Minute { max(@moved_out, @ended() else now) }
pub fn Ledger.length(self, now: Minute) -> Int { @end(now) - @moved_out }

pub fn Ledger.stretches(self, now: Minute) -> List<Stretch> {
  @timeline.stretches(@moved_out, @end(now))
}

pub fn Ledger.shares(self, now: Minute) -> Map<Holder, Int> {
  claim if @status is :empty { result.values().sum() == max(0, now - @moved_out) }
  claim if @status is :occupied(moved_in) { result.values().sum() == max(0, moved_in - @moved_out) }

  timeline.shares(@stretches(now))
}

// The shares table: the minutes that are charged to each of `parties`.
pub fn Ledger.share_rows(self, now: Minute) -> List<Int> {
  claim result.size == @parties().size
  claim every place, party in @parties() {
    result[place] == @timeline.minutes_of(party, @moved_out, @end(now))
  }

  claim if @has_a_row_for_everyone() { result.sum() == @length(now) }

  (stretches, parties) = (@stretches(now), @parties())
  prove every stretch in stretches {
    stretch.charged_to == @timeline.charged_at(stretch.span.from)
  }

  prove if @has_a_row_for_everyone() {
    every stretch in stretches { @is_party(stretch.charged_to) }
  }

  timeline.share_rows(stretches, parties)
}
