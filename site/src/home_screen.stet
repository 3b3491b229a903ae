// The first screen has the keys that are waiting for this person's side, and the ones that it
// holds.
import ../../share/crew { Holder }
import ../../src/account
import ../../src/crews
import ../../src/hours
import ../../src/vacancies
import ./apartment { Apartment }
import ./apartment_rows { ApartmentRows }
import ./backdrop { property_backdrop }
import ./key_card { KeyCard }
import ./layout { Shell }
import ./welcome { Welcome }

view HomeScreen() at "/" in Shell {
  live me = await Server.account.me()
  live all_crews = await Server.crews.list()
  live amendments = await Server.hours.list()
  live sent = await Server.vacancies.still_empty()
  live backdrop = property_backdrop(@all_crews, @amendments)
  live empty = @sent.map(it => Apartment.of(it)).sorted_by(it => it.ledger.moved_out)
  live elsewhere = @empty.filter(it => not it.concerns(@me.side))

  <title>"Keys"</title>
  <header>
    <hgroup>
      <h1>"Keys"</h1>
      <p>
        if @me.side is some(side) {
          "{@me.name} · {@backdrop.roster.name(side)}"
        } else {
          "This account isn't on a crew, so it can only watch."
        }
      </p>
    </hgroup>
    if @me.is_office {
      <a class="button" href="/apartments/new">"Record a move-out"</a>
    }
  </header>
  if @me.is_manager { <Welcome/> }
  if @empty.is_empty() {
    <p class="empty">"No apartment is empty, so nobody is on the clock."</p>
  } else if @me.side is some(side) {
    <OwnKeys empty={@empty} backdrop={@backdrop} side={side}/>
  }
  if not @elsewhere.is_empty() {
    <section>
      <h2>"On other clocks"</h2>
      <ApartmentRows listed={@elsewhere} backdrop={@backdrop}/>
    </section>
  }
}

view OwnKeys(empty: List<Apartment>, backdrop: property_backdrop, side: Holder) {
  live offered = empty.filter(it => it.ledger.handoff?.to == side)
  live held = empty.filter(it => it.ledger.holder() == side)

  if not @offered.is_empty() {
    <title>"({@offered.size}) Keys"</title>
    <section class="offered">
      <h2>"Waiting for you"</h2>
      <div class="cards">
        for shown in @offered {
          <KeyCard shown={shown} backdrop={backdrop} side={side} is_linked={true}/>
        }
      </div>
    </section>
  }
  <section class="held">
    <h2>"On your clock"</h2>
    if @held.is_empty() {
      <p class="empty">"You hold no keys, so your clock is stopped."</p>
    } else {
      <div class="cards">
        for shown in @held {
          <KeyCard shown={shown} backdrop={backdrop} side={side} is_linked={true}/>
        }
      </div>
    }
  </section>
}
