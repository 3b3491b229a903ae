// Winds the wall back, and plays a season through in half a minute.
import icons { Icon }
import ../../share/minutes { Minute, Span }
import ./apartment { Apartment }
import ./history_list { headline }
import ./holders { Roster }
import ./now

const frames = 300

// `position` is none while the wall shows the present.
pub view ReplayBar(range: Span, edit position: Minute?) {
  var is_playing = false

  task play {
    run while @is_playing

    loop {
      await sleep(100ms)

      // A correction may have moved the replay's start past its position.
      go_to(max(@position else range.from, range.from) + range.length().ceil_div(frames))
    }
  }

  fn go_to(minute: Int) {
    if minute < range.to { @position = minute } else { stop() }
  }

  fn stop() { (@position, @is_playing) = (none, false) }

  <div class="replay">
    <button on.click={@is_playing = not @is_playing}>
      if @is_playing {
        <Icon name={icons.pause}/>"Pause"
      } else {
        <Icon name={icons.play}/>"Replay"
      }
    </button>
    <input
      type="range"
      aria-label="Time"
      aria-valuetext={now.describe(@position else range.to)}
      min="0"
      max={range.length()}
      value={(@position else range.to) - range.from}
      on.input={go_to(range.from + value)}
    />
    <button disabled={@position is none} on.click={stop()}>"End replay"</button>
  </div>
}

// The last thing to have happened in any of these apartments.
pub view LatestNews(apartments: List<Apartment>, roster: Roster) {
  shown = apartments.max_by(it => it.history.latest()) else return
  news =
    shown.history.entries.last().map(entry => headline(entry, roster)) else "The tenant moved out"

  <span class="news">"{shown.unit}: {news}"</span>
}
