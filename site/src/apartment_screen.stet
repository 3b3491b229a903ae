// One vacancy: who has had its time, and everything that has happened to it.
import ../../share/ledger { Ledger }
import ../../share/minutes { in_hours, minutes_a_day }
import ../../src/account
import ../../src/crews
import ../../src/hours
import ../../src/vacancies
import ./apartment { Apartment, dollars, in_days }
import ./backdrop { property_backdrop }
import ./contest_card { ContestCard, DisputeButton }
import ./history_list { HistoryList }
import ./holders { HolderName, Roster }
import ./key_card { HandoffNote, KeyCard }
import ./layout { Shell }
import ./now
import ./office_menu { OfficeMenu }
import ./shares_table { SharesTable }
import ./strip { Strip }

view ApartmentScreen(id: Text) at "/apartments/{id}" in Shell {
  live me = await Server.account.me()
  live sent = await Server.vacancies.one(id)
  live all_crews = await Server.crews.list()
  live amendments = await Server.hours.list()
  live shown = Apartment.of(@sent)
  live backdrop = property_backdrop(@all_crews, @amendments)

  <title>{@shown.unit}</title>
  <header>
    <hgroup><h1>{@shown.unit}</h1><p>{dates(@shown.ledger)}</p></hgroup>
    if @me.is_office {
      <OfficeMenu shown={@shown} roster={@backdrop.roster} is_manager={@me.is_manager}/>
    }
  </header>
  <Figures shown={@shown} roster={@backdrop.roster}/>
  <Strips ledger={@shown.ledger} backdrop={@backdrop}/>
  <div class="details">
    <div class="keys">
      if @me.side is some(side) and @shown.concerns(side) {
        <KeyCard shown={@shown} backdrop={@backdrop} side={side}/>
      } else {
        <HandoffNote shown={@shown} backdrop={@backdrop}/>
      }
    </div>
    <div class="stack">
      <section>
        <header>
          <h2>"Whose time it was"</h2>
          <DisputeButton shown={@shown} roster={@backdrop.roster} me={@me}/>
        </header>
        <SharesTable shown={@shown} backdrop={@backdrop} me={@me}/>
      </section>
      for contest in @shown.ledger.contests.reversed() {
        <ContestCard shown={@shown} contest={contest} roster={@backdrop.roster} me={@me}/>
      }
    </div>
    <section>
      <h2>"History"</h2>
      <HistoryList
        past={@shown.history}
        moved_out={@shown.ledger.moved_out}
        roster={@backdrop.roster}
      />
    </section>
  </div>
}

fn dates(ledger: Ledger) -> Text {
  moved_out = now.describe(ledger.moved_out)
  match ledger.status {
    :empty => "Empty since {moved_out}"
    :occupied(since) => "Empty from {moved_out} to {now.describe(since)}"
    :void(..) => "Struck out as a mistake, so none of this time counts"
  }
}

view Figures(shown: Apartment, roster: Roster) {
  live length = shown.ledger.length(now.minute)

  <dl class="stats">
    <div>
      <dt>"Time empty"</dt>
      <dd>{in_hours(@length)}</dd>
      if @length >= minutes_a_day { <dd>{in_days(@length)}</dd> }
    </div>
    if shown.rent is some(monthly) and shown.rent_lost(now.minute) is some(lost) {
      <div>
        <dt>"Rent lost"</dt><dd>{dollars(lost)}</dd><dd>"at {dollars(monthly)} a month"</dd>
      </div>
    }
    if shown.ledger.status is :empty {
      <div>
        <dt>"On the clock"</dt>
        <dd><HolderName roster={roster} holder={shown.ledger.holder()}/></dd>
        <dd>"since {now.describe(shown.ledger.held_since())}"</dd>
      </div>
    }
  </dl>
}

// Once time has been reassigned, a second strip shows the vacancy as it was before.
view Strips(ledger: Ledger, backdrop: property_backdrop) {
  <figure class="charged">
    <figcaption class="muted">
      "Who is charged"
      if backdrop.calendar.working_minutes(ledger.moved_out, ledger.end(now.minute))
          < ledger.length(now.minute) {
        ", dimmer outside working hours"
      }
      if not ledger.open_contests().is_empty() { " (striped time is contested)" }
    </figcaption>
    <Strip ledger={ledger} stripes={ledger.open_pleas()} backdrop={backdrop} at={now.minute}/>
  </figure>
  if not ledger.timeline.reassignments.is_empty() {
    <figure class="as-held">
      <figcaption class="muted">"Who held the keys, before any ruling"</figcaption>
      <Strip ledger={before_rulings(ledger)} stripes={[]} backdrop={backdrop} at={now.minute}/>
    </figure>
  }
}

fn before_rulings(take ledger: Ledger) -> Ledger {
  ledger.timeline.reassignments.clear()
  ledger
}
