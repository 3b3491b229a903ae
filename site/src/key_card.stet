// One side's view of an apartment whose keys it holds or has been offered.
import locale
import time
import ../../share/calendar { Calendar }
import ../../share/crew { Holder }
import ../../share/ledger { Handoff }
import ../../share/minutes { Minute, forever, in_hours, moment_of }
import ../../share/scores { JobScore }
import ../../share/working_hours { day_names }
import ./apartment { Apartment }
import ./backdrop { property_backdrop }
import ./key_actions { KeyActions }
import ./now

pub view KeyCard(
  shown: Apartment,
  backdrop: property_backdrop,
  side: Holder,
  is_linked: Bool = false,
) {
  live score = scores.of_holder(shown.ledger, side, backdrop.calendar, now.minute)
  live is_paused = not backdrop.calendar.is_working(now.minute)

  <article class="card key-card {backdrop.roster.color(side)}">
    <hgroup>
      <h3>{shown.unit}</h3>
      if @score is some(score) { <p>{score.job.work}</p> }
    </hgroup>
    if @score is some(score) {
      <Countdown score={score} is_paused={@is_paused}/>
    } else if shown.ledger.holder() == side {
      <Face
        seconds={max(0, now.moment.seconds() - shown.ledger.held_since() * 60)}
        caption="in the office"
      />
    }
    if @score is not none and @is_paused {
      <p class="paused">
        "Your allowance is paused until {next_opening(backdrop.calendar, now.minute)}."
      </p>
    }
    <HandoffNote shown={shown} backdrop={backdrop}/>
    <div class="actions"><KeyActions shown={shown} roster={backdrop.roster} side={side}/></div>
    if is_linked {
      <a class="more" href="/apartments/{shown.id}">
        if side is :office { "See {shown.unit}" } else { "See {shown.unit}, or contest its time" }
      </a>
    }
  </article>
}

// This goes by the property's clock, and says so if the device's reads otherwise.
fn next_opening(calendar: Calendar, at: Minute) -> Text {
  opening = calendar.first_minute(at, forever, true)
  today = calendar.clock_at(at)?.date else panic("nothing is paused until the hours are set")
  clock = calendar.clock_at(opening) else panic("the hours stay set")
  day = if time.days_between(today, clock.date) < 7 {
    day_names[clock.date.weekday() - 1]
  } else {
    locale.date(clock.date, :full)
  }

  is_devices_time = locale.moment_at(clock.date, clock.time) == moment_of(opening)
  "{day} at {locale.time(clock.time)}{if is_devices_time { "" } else { ", property time" }}"
}

view Countdown(score: JobScore, is_paused: Bool) {
  live is_running = score.stage is :under_way and not is_paused
  live left = (score.allowed() - score.used) * 60
    - if @is_running { now.moment.seconds() % 60 } else { 0 }
  live relation = if @left < 0 { "over your" } else { "left of" }

  <Face
    seconds={@left.abs()}
    caption="{@relation} {score.job.allowance}h"
    class.over={@left < 0}
    class.stopped={not @is_running}
  />
}

view Face(seconds: Int, caption: Str, ...div) {
  <div class="face" role="timer" ...>
    <b>"{seconds / 3_600}:{(seconds / 60 % 60).zero_pad(2)}:{(seconds % 60).zero_pad(2)}"</b>
    <small>{caption}</small>
  </div>
}

// Says that the keys are on offer, or why they've just been sent back.
pub view HandoffNote(shown: Apartment, backdrop: property_backdrop) {
  live last_move = shown.history.entries.last_where(entry => entry.event.is_about_keys())

  if shown.ledger.handoff is some(handoff) {
    <Waiting handoff={handoff} sender={shown.ledger.holder()} backdrop={backdrop}/>
  } else if @last_move is some(entry) and entry.event is :sent_back(reason) {
    <p class="handoff-note urgent">
      "{backdrop.roster.name(entry.side)} sent the keys back: " <q>{reason}</q>
    </p>
  }
}

view Waiting(handoff: Handoff, sender: Holder, backdrop: property_backdrop) {
  live is_overdue = handoff.is_overdue(backdrop.calendar, now.minute)

  <p class="handoff-note" class.urgent={@is_overdue}>
    if @is_overdue { <b>"Overdue. "</b> }
    "{backdrop.roster.name(sender)} → {backdrop.roster.name(handoff.to)}, waiting {in_hours(max(0, now.minute - handoff.at))}. "
    if not handoff.note.is_blank() { <q>{handoff.note}</q> }
  </p>
}
