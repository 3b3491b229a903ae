// The crews in order of time against allowance.
import ../../share/crew { Holder }
import ../../share/minutes { Minute, Span, in_hours }
import ../../share/scores { Standing }
import ./backdrop { property_backdrop }
import ./holders { Roster }
import ./snapshot { Snapshot }

pub view Ranking(
  apartments: List<Snapshot>,
  backdrop: property_backdrop,
  season: Span,
  at: Minute,
) {
  live standings = scores.standings(apartments.map(it => it.ledger), backdrop.calendar, season, at)
  live unranked = backdrop.roster.crews.filter(
    it => not it.profile.is_retired and not @standings.any(ranked => ranked.crew_id == it.id)
  )

  <ol
    class="ranking"
    aria-label="Crews, by time against allowance"
    style.--cards={@standings.size + @unranked.size + 1}
  >
    for standing in @standings {
      <CrewScore standing={standing} roster={backdrop.roster}/>
    }
    for waiting in @unranked {
      <li class="unranked {backdrop.roster.color(:crew(waiting.id))}">
        <h2 class="name">{waiting.profile.name}</h2>
        <p class="figure"><b>"–"</b></p>
        <p>"No job finished yet"</p>
      </li>
    }
    <OfficeShare apartments={apartments} season={season} at={at}/>
  </ol>
}

// The meter ends at 150%, so the allowance's mark is two thirds of the way along.
view CrewScore(standing: Standing, roster: Roster) {
  live holder = Holder.crew(standing.crew_id)
  live tally = standing.tally

  <li
    class={roster.color(@holder)}
    class.leader={standing.rank == 1}
    class.over={standing.percent > 100}
  >
    <h2>
      <span class="rank">{standing.rank}</span><span class="name">" {roster.name(@holder)}"</span>
    </h2>
    <p class="figure"><b>"{standing.percent}%"</b>" of allowance"</p>
    <div class="gauge"><i style.width="{min(standing.percent, 150) * 2 / 3}%"></i></div>
    <p class="tally">
      <span>"{in_hours(@tally.used)} of {in_hours(@tally.allowed)}"</span>
      <span>"{@tally.on_time} of {@tally.jobs} on time"</span>
    </p>
  </li>
}

// The office has no allowance, but its time is on the wall like everyone else's.
view OfficeShare(apartments: List<Snapshot>, season: Span, at: Minute) {
  live stretches = apartments.flat_map(it => it.ledger.stretches(at))
  live total = @stretches.sum(it => it.span.minutes_within(season))
  live own =
    @stretches.filter(it => it.charged_to is :office).sum(it => it.span.minutes_within(season))

  if @total > 0 {
    <li class="unranked color-office">
      <h2>"Office"</h2>
      <p class="figure"><b>"{(@own * 100 + @total / 2) / @total}%"</b>" of empty time"</p>
      <p>"{in_hours(@own)}, and not ranked"</p>
    </li>
  }
}
