// Contests, and the buttons that raise and settle them.
import ../../share/ledger { Contest }
import ../../share/minutes { in_hours }
import ../../share/timeline { Stretch }
import ../../src/access { Viewer }
import ../../src/contests
import ./apartment { Apartment }
import ./holders { HolderName, Roster }
import ./now
import ./statement_dialog { StatementDialog }

pub view ContestCard(
  shown: Apartment,
  contest: Contest,
  roster: Roster,
  me: Viewer,
  children: view(),
) {
  live plea = contest.plea

  <article class="card stack contest">
    <div class="row">
      <h3>
        <HolderName roster={roster} holder={contest.by}/>
        " contested {in_hours(@plea.span.length())}"
      </h3>
      if contest.outcome is :open { <span class="badge warning end">"Awaiting a ruling"</span> }
    </div>
    <small class="muted">
      <a href="/apartments/{shown.id}">{shown.unit}</a>" · {now.describe_span(@plea.span)}"
    </small>
    children()
    <p>"They say it belongs to {roster.name(@plea.whose)}: " <q>{@plea.reason}</q></p>
    match contest.outcome {
      :ruled(ruling) => <p class="outcome">
        <b>"{verdict(contest, roster)} "</b><q>{ruling.reason}</q>
      </p>
      :dropped => <p class="outcome">"The crew dropped this contest."</p>
      :open if me.is_manager => <RuleButton shown={shown} contest={contest} roster={roster}/>
      :open if me.side == contest.by => <button
        on.click={await Server.contests.drop(shown.id, contest.number)}
      >
        "Drop this contest"
      </button>
      :open => {}
    }
  </article>
}

fn verdict(contest: Contest, roster: Roster) -> Text {
  if contest.outcome is :ruled(ruling) and ruling.whose != contest.by {
    return "The manager moved {in_hours(ruling.span.length())} to {roster.name(ruling.whose)}."
  }

  "The manager left it with {roster.name(contest.by)}."
}

view RuleButton(shown: Apartment, contest: Contest, roster: Roster) {
  live disputed = Stretch { span: contest.plea.span, held_by: contest.by, charged_to: contest.by }
  var is_open = false

  <button class="primary" on.click={@is_open = true}>"Rule on it"</button>
  if @is_open {
    <StatementDialog
      title="Ruling on {shown.unit}"
      detail="To turn it down, choose {roster.name(contest.by)}. To grant a part, narrow the times."
      submit="Make the ruling"
      stretches={[@disputed]}
      parties={shown.ledger.parties()}
      suggested={contest.plea.whose}
      roster={roster}
      on.send={await Server.contests.rule(shown.id, contest.number, value)}
      on.close={@is_open = false}
    />
  }
}

// The manager may reassign any of a vacancy's time, and a crew may contest its own.
pub view DisputeButton(shown: Apartment, roster: Roster, me: Viewer) {
  live stretches = shown.ledger.stretches(now.minute)
    .filter(it => me.is_manager or (not me.is_office and it.charged_to == me.side))
  live title = if me.is_manager { "Reassign time" } else { "Contest time" }
  var is_open = false

  if not @stretches.is_empty() and not shown.ledger.is_struck_out() {
    <button on.click={@is_open = true}>{@title}</button>
  }
  if @is_open {
    <StatementDialog
      title="{@title} in {shown.unit}"
      detail="Narrow the times to just the part that belongs to someone else."
      submit={if me.is_manager { "Reassign" } else { "Ask for a ruling" }}
      stretches={@stretches}
      parties={shown.ledger.parties().filter(party => me.is_manager or party != me.side)}
      suggested={:office}
      roster={roster}
      on.send={
        if me.is_manager {
          await Server.contests.reassign(shown.id, value)
        } else {
          await Server.contests.raise(shown.id, value)
        }
      }
      on.close={@is_open = false}
    />
  }
}
