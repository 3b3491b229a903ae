// The wall display. It's meant to be read across a room, and left on with nobody touching it.
import icons { Icon }
import router
import ../../share/minutes { forever }
import ../../src/account
import ../../src/crews
import ../../src/hours
import ../../src/seasons { Season }
import ./apartment { Apartment }
import ./backdrop { property_backdrop }
import ./layout { Live }
import ./now
import ./replay { ReplayBar, season_replay, snapshot_at }
import ./snapshot { Snapshot }
import ./wall_news { LatestNews }
import ./wall_ranking { Ranking }
import ./wall_strips { OverdueAlert, WallStrips }
import ./wall_totals { Totals }

view WallScreen(season: Int? = none, edit hide_rent: Bool = false) at "/wall" in Live {
  live me = await Server.account.me()
  live all_crews = await Server.crews.list()
  live amendments = await Server.hours.list()
  live all_seasons = await Server.seasons.list()
  live board = await Server.seasons.board(season)
  live backdrop = property_backdrop(@all_crews, @amendments)
  live span = @board.season.span
  live shows_rent = @me.sees_rents and not @hide_rent
  live present = @board.vacancies.map(it => Apartment {
    ..Apartment.of(it),
    rent: if @shows_rent { it.rent } else { none },
  })

  live replay = season_replay(@present, @span)
  live minute = @replay.position else now.minute
  live apartments = if @replay.position is some(past) {
    @present.filter_map(it => snapshot_at(it, past))
  } else {
    @present.map(it => Snapshot.of(it))
  }

  <title>"The wall"</title>
  <main class="wall dark">
    <header>
      <hgroup>
        <h1>{@board.season.name}</h1>
        <p>
          if @replay.position is some(past) {
            <span class="lamp replaying">"Replay"</span>" {now.describe(past)}"
          } else if @span.to == forever {
            <span class="lamp">"Live"</span>" {now.describe(now.minute)}"
          } else {
            "Final standings"
          }
          " · "<span>"Scores are in working hours"</span>
          <LatestNews apartments={@apartments} roster={@backdrop.roster}/>
        </p>
      </hgroup>
      <Totals apartments={@apartments} season={@span} at={@minute} shows_rent={@shows_rent}/>
    </header>
    <Ranking apartments={@apartments} backdrop={@backdrop} season={@span} at={@minute}/>
    if @span.has(@minute) {
      <OverdueAlert apartments={@apartments} backdrop={@backdrop} at={@minute}/>
    }
    <WallStrips apartments={@apartments} backdrop={@backdrop} at={@minute}/>
    <footer>
      <a class="button ghost" href="/"><Icon name={icons.arrow_left}/>"Keys"</a>
      <SeasonPicker all_seasons={@all_seasons} shown={@board.season} hide_rent={@hide_rent}/>
      if @replay.range is some(range) {
        <ReplayBar key={@span.from} replay={@replay} range={range}/>
      }
      if @me.sees_rents {
        <label><input type="checkbox" role="switch" checked={edit @hide_rent}/>"Hide rent"</label>
      }
    </footer>
  </main>
}

view SeasonPicker(all_seasons: List<Season>, shown: Season, hide_rent: Bool) {
  // The current season isn't named in the address, so a wall that's left on it moves on to the
  // next.
  fn show(start: Int) {
    if start == all_seasons.first()?.span.from {
      router.push("/wall?hide_rent={hide_rent}")
    } else {
      router.push("/wall?season={start}&hide_rent={hide_rent}")
    }
  }

  if all_seasons.size > 1 {
    <select aria-label="Season" value={shown.span.from} on.change={show(value)}>
      for choice in all_seasons key choice.span.from {
        <option value={choice.span.from}>{choice.name}</option>
      }
    </select>
  }
}
