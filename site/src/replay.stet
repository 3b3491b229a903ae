// Winds the wall back, and plays a season through in half a minute.
import icons { Icon }
import ../../share/history { Attribution, Entry }
import ../../share/ledger { Ledger }
import ../../share/minutes { Minute, Span }
import ./apartment { Apartment }
import ./now
import ./snapshot { Snapshot }

// ## Where a replay has got to

// `apartments` are the season's, as they stand today.
pub helper season_replay(apartments: List<Apartment>, season: Span) {
  // This is none while the wall shows the present.
  pub var position: Minute? = none

  // This is none if there's nothing to replay.
  pub live range = range_of(apartments, season, now.minute)

  pub fn wind_to(minute: Minute) { @position = minute }
  pub fn end() { @position = none }

  task end_when_the_season_changes {
    restart on season.from

    end()
  }

  // A replay that plays keeps moving. This isn't in ReplayBar, which may go while one is paused.
  task end_when_idle {
    run while @position is not none
    restart on @position

    await sleep(5m)
    end()
  }
}

fn range_of(apartments: [Apartment], season: Span, at: Minute) -> Span? {
  first_move_out = try apartments.map(it => it.ledger.moved_out).min()
  Span.between(max(season.from, first_move_out), min(season.to, at))
}

const frames = 300

pub view ReplayBar(replay: season_replay, range: Span) {
  var is_playing = false

  task play {
    run while @is_playing

    loop {
      await sleep(100ms)

      // A correction may have moved the replay's start past its position.
      go_to(max(replay.position else range.from, range.from) + range.length().ceil_div(frames))
    }
  }

  fn go_to(minute: Int) {
    if minute < range.to { replay.wind_to(minute) } else { stop() }
  }

  fn stop() {
    replay.end()
    @is_playing = false
  }

  <div class="replay">
    <button on.click={@is_playing = not @is_playing}>
      if @is_playing {
        <Icon name={icons.pause}/>"Pause"
      } else {
        <Icon name={icons.play}/>"Replay"
      }
    </button>
    <input
      type="range"
      aria-label="Time"
      aria-valuetext={now.describe(replay.position else range.to)}
      min="0"
      max={range.length()}
      value={(replay.position else range.to) - range.from}
      on.input={go_to(range.from + value)}
    />
    <button disabled={replay.position is none} on.click={stop()}>"End replay"</button>
  </div>
}

// ## What it shows

// How a replay shows a vacancy at that minute, or none if it's not on the wall yet.
pub fn snapshot_at(today: Apartment, minute: Minute) -> Snapshot? {
  // It's empty just from its move-out to its move-in as they stand today, and has lost rent for
  // just those minutes.
  spec let_at = today.ledger.ended() else (minute + 1)
  claim (result is none) == (minute < today.ledger.moved_out or today.ledger.status is :void(..))
  claim if result is some(then) {
    (then.ledger.status is :empty) == (minute < let_at)
      and then.ledger.moved_out == today.ledger.moved_out
      and then.ledger.end(minute) == max(today.ledger.moved_out, min(minute, let_at))
      and then.rent == today.rent
  }

  // Once it's let, no offer is waiting. All else is as it had been recorded by then.
  claim if result is some(then) and Ledger.of(today.history.recorded_by(minute)) returns recorded {
    then.ledger.handoff == (if minute < let_at { recorded.handoff } else { none })
      and then.ledger.timeline == recorded.timeline
      and then.ledger.recalled_turns == recorded.recalled_turns
      and then.ledger.contests == recorded.contests
      and then.ledger.jobs == recorded.jobs
  }

  if minute < today.ledger.moved_out or today.ledger.is_struck_out() { return none }

  // A move-in or a strike-out that was undone is still played, since it ended any offer.
  var ledger = Ledger.of(today.history.recorded_by(minute))
  (ledger.moved_out, ledger.status) = (today.ledger.moved_out, :empty)
  if today.ledger.ended() is some(moved_in) and moved_in <= minute {
    (ledger.status, ledger.handoff) = (:occupied(moved_in), none)
  }

  (stripes, news) = (stripes_within(ledger), news_at(today, minute))
  Snapshot { id: today.id, unit: today.unit, rent: today.rent, ledger, stripes, news }
}

// Some of the time that was contested then may since have been taken off the clock.
fn stripes_within(ledger: Ledger) -> List<Attribution> {
  ledger.open_pleas().filter_map(plea => {
    Span { from, to } = plea.span
    span = try Span.between(max(from, ledger.moved_out), min(to, ledger.ended() else to))
    some(Attribution { ..plea, span })
  })
}

// The last thing that a replay has told of by that minute. The move-in comes at its date, and a
// stop that was undone doesn't come at all.
fn news_at(today: Apartment, minute: Minute) -> Entry? {
  var told = List<Entry>()
  for entry in today.history.entries {
    match entry.event {
      :moved_in(at) if at == today.ledger.ended() and at <= minute =>
        told.push(Entry { ..entry, at })
      :moved_in(_) | :reopened(_) | :voided(_) | :restored(_) => {}
      else => if entry.at <= minute { told.push(entry) }
    }
  }

  told.sort_by(entry => entry.at)
  told.pop()
}
