// A list of empty apartments, with their strips on one scale.
import ../../share/ledger { Ledger }
import ../../share/minutes { Minute }
import ../../share/scores
import ./apartment { Apartment, dollars, in_days }
import ./backdrop { property_backdrop }
import ./holders { HolderName }
import ./now
import ./shares_table { Verdict }
import ./strip { Strip }

pub view ApartmentRows(listed: List<Apartment>, backdrop: property_backdrop) {
  live longest = listed.map(it => it.ledger.length(now.minute)).max() else 0

  <ul class="list apartments">
    for shown in listed {
      <ApartmentRow shown={shown} backdrop={backdrop} scale={@longest}/>
    }
  </ul>
}

view ApartmentRow(shown: Apartment, backdrop: property_backdrop, scale: Int) {
  <li>
    <div>
      <a href="/apartments/{shown.id}">{shown.unit}</a>
      <small>
        {in_days(shown.ledger.length(now.minute))}
        if shown.rent_lost(now.minute) is some(lost) { " · {dollars(lost)} lost" }
      </small>
    </div>
    <div class="time">
      <Strip
        ledger={shown.ledger}
        stripes={shown.ledger.open_pleas()}
        backdrop={backdrop}
        at={now.minute}
        scale={scale}
      />
    </div>
    <div class="row whose">
      <Whereabouts ledger={shown.ledger} backdrop={backdrop} at={now.minute}/>
    </div>
  </li>
}

// Says who has the keys, and either whom they're waiting for or how their allowance stands.
pub view Whereabouts(ledger: Ledger, backdrop: property_backdrop, at: Minute) {
  live holder = ledger.holder()

  <HolderName roster={backdrop.roster} holder={@holder}/>
  if ledger.handoff is some(handoff) {
    is_overdue = handoff.is_overdue(backdrop.calendar, at)
    <span class="badge" class.danger={is_overdue}>
      if is_overdue {
        "→ {backdrop.roster.name(handoff.to)}, overdue"
      } else {
        "→ {backdrop.roster.name(handoff.to)}"
      }
    </span>
  } else if scores.of_holder(ledger, @holder, backdrop.calendar, at) is some(score) {
    <Verdict score={score}/>
  }
}
