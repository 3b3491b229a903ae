// The wall display. It's meant to be read across a room, and left on with nobody touching it.
import icons { Icon }
import router
import ../../share/calendar { Calendar }
import ../../share/minutes { Minute, Span, forever }
import ../../src/account
import ../../src/crews
import ../../src/hours
import ../../src/seasons { Season }
import ./apartment { Apartment }
import ./holders { Roster }
import ./layout { Live }
import ./now
import ./replay { LatestNews, ReplayBar }
import ./wall_ranking { Ranking }
import ./wall_strips { OverdueAlert, WallStrips }
import ./wall_totals { Totals }

view WallScreen(season: Int? = none, edit hide_rent: Bool = false) at "/wall" in Live {
  live me = await Server.account.me()
  live all_crews = await Server.crews.list()
  live amendments = await Server.hours.list()
  live all_seasons = await Server.seasons.list()
  live board = await Server.seasons.board(season)
  live roster = Roster { crews: @all_crews }
  live calendar = Calendar.of(@amendments)
  live span = @board.season.span
  live shows_rent = @me.sees_rents and not @hide_rent
  live present = @board.vacancies.map(it => Apartment {
    ..Apartment.of(it),
    rent: if @shows_rent { it.rent } else { none },
  })

  var position: Minute? = none
  live minute = @position else now.minute
  live apartments = if @position is some(past) {
    @present.filter_map(it => it.as_of(past))
  } else {
    @present
  }

  task end_replay {
    restart on @span.from

    @position = none
  }

  // A replay that plays keeps moving. This isn't in ReplayBar, which may go while one is paused.
  task end_idle_replay {
    run while @position is not none
    restart on @position

    await sleep(5m)
    @position = none
  }

  <title>"The wall"</title>
  <main class="wall dark">
    <header>
      <hgroup>
        <h1>{@board.season.name}</h1>
        <p>
          if @position is some(past) {
            <span class="lamp replaying">"Replay"</span>" {now.describe(past)}"
          } else if @span.to == forever {
            <span class="lamp">"Live"</span>" {now.describe(now.minute)}"
          } else {
            "Final standings"
          }
          " · "<span>"Scores are in working hours"</span>
          <LatestNews apartments={@apartments} roster={@roster}/>
        </p>
      </hgroup>
      <Totals apartments={@apartments} season={@span} at={@minute} shows_rent={@shows_rent}/>
    </header>
    <Ranking
      apartments={@apartments}
      roster={@roster}
      calendar={@calendar}
      season={@span}
      at={@minute}
    />
    if @span.has(@minute) {
      <OverdueAlert apartments={@apartments} roster={@roster} calendar={@calendar} at={@minute}/>
    }
    <WallStrips apartments={@apartments} roster={@roster} calendar={@calendar} at={@minute}/>
    <footer>
      <a class="button ghost" href="/"><Icon name={icons.arrow_left}/>"Keys"</a>
      <SeasonPicker all_seasons={@all_seasons} shown={@board.season} hide_rent={@hide_rent}/>
      if replay_range(@present, @span, now.minute) is some(range) {
        <ReplayBar key={@span.from} range={range} position={edit @position}/>
      }
      if @me.sees_rents {
        <label><input type="checkbox" role="switch" checked={edit @hide_rent}/>"Hide rent"</label>
      }
    </footer>
  </main>
}

fn replay_range(apartments: [Apartment], season: Span, at: Minute) -> Span? {
  first_move_out = try apartments.map(it => it.ledger.moved_out).min()
  Span.between(max(season.from, first_move_out), min(season.to, at))
}

view SeasonPicker(all_seasons: List<Season>, shown: Season, hide_rent: Bool) {
  // The current season isn't named in the address, so a wall that's left on it moves on to the
  // next.
  fn show(start: Int) {
    if start == all_seasons.first()?.span.from {
      router.push("/wall?hide_rent={hide_rent}")
    } else {
      router.push("/wall?season={start}&hide_rent={hide_rent}")
    }
  }

  if all_seasons.size > 1 {
    <select aria-label="Season" value={shown.span.from} on.change={show(value)}>
      for choice in all_seasons key choice.span.from {
        <option value={choice.span.from}>{choice.name}</option>
      }
    </select>
  }
}
