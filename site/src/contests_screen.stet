// The contests that wait for a ruling, and the latest ones to have been settled.
import ../../share/ledger { Contest }
import ../../src/access { Viewer }
import ../../src/account
import ../../src/contests
import ../../src/crews
import ../../src/hours
import ./apartment { Apartment }
import ./backdrop { property_backdrop }
import ./contest_card { ContestCard }
import ./layout { Shell }
import ./now
import ./strip { Strip }

data Dispute { shown: Apartment, contest: Contest }

view ContestsScreen() at "/contests" in Shell {
  live me = await Server.account.me()
  live all_crews = await Server.crews.list()
  live amendments = await Server.hours.list()
  live sent = await Server.contests.list()
  live backdrop = property_backdrop(@all_crews, @amendments)
  live disputes = @sent.flat_map(it => disputes_in(Apartment.of(it))).sorted_by(it => it.contest.at)
  live open = @disputes.filter(it => it.contest.outcome is :open)
  live settled = @disputes.filter(it => it.contest.outcome is not :open).reversed()

  <title>"Contests"</title>
  <hgroup>
    <h1>"Contests"</h1>
    <p>
      "A crew contests time from the apartment's screen. It stays theirs until the manager rules."
    </p>
  </hgroup>
  if @open.is_empty() {
    <p class="empty">"Nothing is waiting for a ruling."</p>
  } else {
    <Disputes listed={@open} backdrop={@backdrop} me={@me}/>
  }
  if not @settled.is_empty() {
    <section>
      <h2>"Settled lately"</h2>
      <Disputes listed={@settled} backdrop={@backdrop} me={@me}/>
    </section>
  }
}

fn disputes_in(shown: Apartment) -> List<Dispute> {
  shown.ledger.contests.map(contest => Dispute { shown, contest })
}

view Disputes(listed: List<Dispute>, backdrop: property_backdrop, me: Viewer) {
  <div class="cards roomy">
    for it in listed key "{it.shown.id} {it.contest.number}" {
      <ContestCard shown={it.shown} contest={it.contest} roster={backdrop.roster} me={me}>
        <Strip
          ledger={it.shown.ledger}
          stripes={it.shown.ledger.open_pleas()}
          backdrop={backdrop}
          at={now.minute}
        />
      </ContestCard>
    }
  </div>
}
