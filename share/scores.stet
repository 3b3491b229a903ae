// How each job and each crew is doing against its allowance.
import ./calendar { Calendar }
import ./crew { Holder }
import ./history { Job }
import ./ledger { Ledger }
import ./minutes { Minute, Span }
import ./timeline { Stretch, Timeline, lie_end_to_end }

// A job is done once its crew has passed the keys on, and is under way again if they come back.
pub type Stage = waiting | under_way | done(at: Minute) | recalled(at: Minute)

// `used` is its counted time: the working minutes among those that are charged to its crew.
pub data JobScore { job: Job, used: Int, stage: Stage }

pub fn JobScore.allowed(self) -> Int { @job.allowance * 60 }
pub fn JobScore.is_over(self) -> Bool { @used > @allowed() }

// A job that has only just begun would flatter its crew, and one that drags on mustn't hide.
pub fn JobScore.counts(self) -> Bool { @stage is :done(_) or @is_over() }

pub fn of_jobs(ledger: Ledger, calendar: Calendar, now: Minute) -> List<JobScore> {
  claim result.size == ledger.jobs.size
  claim every place, job in ledger.jobs {
    result[place].job == job
      and result[place].used == minutes_counted(
        ledger.timeline,
        calendar,
        :crew(job.crew_id),
        ledger.moved_out,
        ledger.end(now),
      )
  }

  stretches = ledger.stretches(now)
  prove every owner: Holder {
    counted_in(stretches, calendar, owner)
      == minutes_counted(ledger.timeline, calendar, owner, ledger.moved_out, ledger.end(now))
  } by {
    counts_each_stretch(
      stretches,
      ledger.timeline,
      calendar,
      owner,
      ledger.moved_out,
      ledger.end(now),
    )
  }

  ledger.jobs.map(job => {
    owner = Holder.crew(job.crew_id)
    JobScore { job, used: counted_time(stretches, calendar, owner), stage: stage_of(ledger, owner) }
  })
}

// Returns none if they have no job there, as the office never does.
pub fn of_holder(ledger: Ledger, holder: Holder, calendar: Calendar, now: Minute) -> JobScore? {
  of_jobs(ledger, calendar, now).first_where(score => holder == :crew(score.job.crew_id))
}

// The working minutes that are charged to a holder, counted one at a time.
pub spec fn minutes_counted(
  timeline: Timeline,
  calendar: Calendar,
  owner: Holder,
  start: Minute,
  end: Minute,
) -> Int {
  if end <= start { return 0 }
  counts = timeline.charged_at(end - 1) == owner and calendar.is_working(end - 1)
  minutes_counted(timeline, calendar, owner, start, end - 1) + if counts { 1 } else { 0 }
}

fn counted_time(stretches: [Stretch], calendar: Calendar, owner: Holder) -> Int {
  claim result == counted_in(stretches, calendar, owner)

  stretches.sum(it => if it.charged_to == owner {
    calendar.working_minutes(it.span.from, it.span.to)
  } else {
    0
  })
}

fn stage_of(ledger: Ledger, owner: Holder) -> Stage {
  // A move-in that was recorded late may leave the last turns with no time in the vacancy.
  ended = ledger.ended()
  turns = ledger.timeline.turns.filter(turn => ended is not some(end) or turn.since < end)
  last = turns.find_last_where(turn => turn.holder == owner) else return :waiting
  until = (turns.get(last + 1)?.since else ended) else return :under_way

  // A recall that came after the move-in isn't what ended the turn.
  was_recalled =
    ledger.recalled_turns.has(last) and ledger.timeline.turns.get(last + 1)?.since == until
  if was_recalled { :recalled(until) } else { :done(until) }
}

// One crew's totals for the jobs that count.
pub data Tally { jobs: Int = 0, on_time: Int = 0, used: Int = 0, allowed: Int = 0 }

// Crews with the same `percent` share a rank.
pub data Standing { key crew_id: Text, rank: Int, percent: Int, tally: Tally }

// Ranks the crews, best first. One with no job that counts in this season is left out.
pub fn standings(
  ledgers: [Ledger],
  calendar: Calendar,
  season: Span,
  now: Minute,
) -> List<Standing> {
  tallies = tally(ledgers, calendar, season, now)
  tallies
    .map((crew_id, own) => {
      percent = percent_of(own.used, own.allowed)
      ahead = tallies.count((_, other) => percent_of(other.used, other.allowed) < percent)
      Standing { crew_id, rank: ahead + 1, percent, tally: own }
    })
    .sorted_by(it => (it.rank, -it.tally.jobs))
}

fn tally(ledgers: [Ledger], calendar: Calendar, season: Span, now: Minute) -> Map<Text, Tally> {
  var tallies = Map<Text, Tally>()
  for ledger in ledgers {
    if ledger.is_struck_out() { continue }
    for score in of_jobs(ledger, calendar, now) {
      scored_at = match score.stage {
        :done(at) | :recalled(at) => at
        :waiting | :under_way => ledger.end(now)
      }

      if score.counts() and season.has(scored_at) {
        tallies.get_or_insert(score.job.crew_id, Tally {}).add(score)
      }
    }
  }

  tallies
}

fn Tally.add(edit self, score: JobScore) {
  @jobs += 1
  @used += score.used
  @allowed += score.allowed()
  if not score.is_over() { @on_time += 1 }
}

pub fn percent_of(used: Int, allowed: Int) -> Int {
  require used >= 0 and allowed > 0

  // It rounds up, so a crew that's a minute over never reads as 100%.
  claim (result > 100) == (used > allowed)

  (used * 100).ceil_div(allowed)
}

// ## Lemmas

spec fn counted_in(stretches: [Stretch], calendar: Calendar, owner: Holder) -> Int {
  stretches.sum(it => if it.charged_to == owner {
    calendar.minutes_worked(it.span.from, it.span.to)
  } else {
    0
  })
}

proof fn counts_each_stretch(
  stretches: [Stretch],
  timeline: Timeline,
  calendar: Calendar,
  owner: Holder,
  start: Minute,
  end: Minute,
) {
  require lie_end_to_end(stretches, start, end)
  require every stretch in stretches {
    start <= stretch.span.from and timeline.agrees_with(stretch)
  }

  claim counted_in(stretches, calendar, owner)
    == minutes_counted(timeline, calendar, owner, start, end)

  if stretches.last() is some(last) {
    counts_each_stretch(
      stretches[..stretches.size - 1],
      timeline,
      calendar,
      owner,
      start,
      last.span.from,
    )
    counts_one_stretch(last, timeline, calendar, owner, start, end)
  }
}

proof fn counts_one_stretch(
  stretch: Stretch,
  timeline: Timeline,
  calendar: Calendar,
  owner: Holder,
  start: Minute,
  to: Minute,
) {
  require start <= stretch.span.from <= to <= stretch.span.to and timeline.agrees_with(stretch)
  claim minutes_counted(timeline, calendar, owner, start, to)
    == minutes_counted(timeline, calendar, owner, start, stretch.span.from)
      + if stretch.charged_to == owner { calendar.minutes_worked(stretch.span.from, to) } else { 0 }

  if stretch.span.from < to {
    counts_one_stretch(stretch, timeline, calendar, owner, start, to - 1)
  }
}
