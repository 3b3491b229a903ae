// One side's view of an apartment whose keys it holds or has been offered.
import ../../share/calendar { Calendar }
import ../../share/crew { Holder }
import ../../share/ledger { Handoff }
import ../../share/minutes { in_hours }
import ../../share/scores { JobScore }
import ./apartment { Apartment }
import ./holders { Roster }
import ./key_actions { KeyActions }
import ./now

pub view KeyCard(
  shown: Apartment,
  roster: Roster,
  calendar: Calendar,
  side: Holder,
  is_linked: Bool = false,
) {
  live score = shown.score_of(side, calendar, now.minute)

  <article class="card key-card {roster.color(side)}">
    <hgroup>
      <h3>{shown.unit}</h3>
      if @score is some(score) { <p>{score.job.work}</p> }
    </hgroup>
    if @score is some(score) {
      <Countdown score={score}/>
    } else if shown.ledger.holder() == side {
      <Face
        seconds={max(0, now.moment.seconds() - shown.ledger.held_since() * 60)}
        caption="in the office"
      />
    }
    <HandoffNote shown={shown} roster={roster} calendar={calendar}/>
    <div class="actions"><KeyActions shown={shown} roster={roster} side={side}/></div>
    if is_linked {
      <a class="more" href="/apartments/{shown.id}">
        if side is :office { "See {shown.unit}" } else { "See {shown.unit}, or contest its time" }
      </a>
    }
  </article>
}

view Countdown(score: JobScore) {
  live is_running = score.stage is :under_way
  live left = (score.allowed() - score.used) * 60
    - if @is_running { now.moment.seconds() % 60 } else { 0 }
  live relation = if @left < 0 { "over your" } else { "left of" }

  <Face
    seconds={@left.abs()}
    caption="{@relation} {score.job.allowance}h"
    class.over={@left < 0}
    class.stopped={not @is_running}
  />
}

view Face(seconds: Int, caption: Str, ...div) {
  <div class="face" role="timer" ...>
    <b>"{seconds / 3_600}:{(seconds / 60 % 60).zero_pad(2)}:{(seconds % 60).zero_pad(2)}"</b>
    <small>{caption}</small>
  </div>
}

// Says that the keys are on offer, or why they've just been sent back.
pub view HandoffNote(shown: Apartment, roster: Roster, calendar: Calendar) {
  live last_move = shown.history.entries.last_where(entry => entry.event.is_about_keys())

  if shown.ledger.handoff is some(handoff) {
    <Waiting handoff={handoff} sender={shown.ledger.holder()} roster={roster} calendar={calendar}/>
  } else if @last_move is some(entry) and entry.event is :sent_back(reason) {
    <p class="handoff-note urgent">
      "{roster.name(entry.side)} sent the keys back: " <q>{reason}</q>
    </p>
  }
}

view Waiting(handoff: Handoff, sender: Holder, roster: Roster, calendar: Calendar) {
  live is_overdue = handoff.is_overdue(calendar, now.minute)

  <p class="handoff-note" class.urgent={@is_overdue}>
    if @is_overdue { <b>"Overdue. "</b> }
    "{roster.name(sender)} → {roster.name(handoff.to)}, waiting {in_hours(max(0, now.minute - handoff.at))}. "
    if not handoff.note.is_blank() { <q>{handoff.note}</q> }
  </p>
}
