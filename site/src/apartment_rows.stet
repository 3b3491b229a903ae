// A list of empty apartments, with their strips on one scale.
import ../../share/calendar { Calendar }
import ../../share/ledger { Ledger }
import ../../share/minutes { Minute }
import ../../share/scores
import ./apartment { Apartment, dollars, in_days }
import ./holders { HolderName, Roster }
import ./now
import ./shares_table { Verdict }
import ./strip { Strip }

pub view ApartmentRows(listed: List<Apartment>, roster: Roster, calendar: Calendar) {
  live longest = listed.map(it => it.ledger.length(now.minute)).max() else 0

  <ul class="list apartments">
    for shown in listed {
      <ApartmentRow shown={shown} roster={roster} calendar={calendar} scale={@longest}/>
    }
  </ul>
}

view ApartmentRow(shown: Apartment, roster: Roster, calendar: Calendar, scale: Int) {
  <li>
    <div>
      <a href="/apartments/{shown.id}">{shown.unit}</a>
      <small>
        {in_days(shown.ledger.length(now.minute))}
        if shown.rent_lost(now.minute) is some(lost) { " · {dollars(lost)} lost" }
      </small>
    </div>
    <div class="time">
      <Strip
        ledger={shown.ledger}
        stripes={shown.ledger.open_pleas()}
        roster={roster}
        calendar={calendar}
        at={now.minute}
        scale={scale}
      />
    </div>
    <div class="row whose">
      <Whereabouts ledger={shown.ledger} roster={roster} calendar={calendar} at={now.minute}/>
    </div>
  </li>
}

// Says who has the keys, and either whom they're waiting for or how their allowance stands.
pub view Whereabouts(ledger: Ledger, roster: Roster, calendar: Calendar, at: Minute) {
  live holder = ledger.holder()

  <HolderName roster={roster} holder={@holder}/>
  if ledger.handoff is some(handoff) {
    is_overdue = handoff.is_overdue(calendar, at)
    <span class="badge" class.danger={is_overdue}>
      if is_overdue {
        "→ {roster.name(handoff.to)}, overdue"
      } else {
        "→ {roster.name(handoff.to)}"
      }
    </span>
  } else if scores.of_holder(ledger, @holder, calendar, at) is some(score) {
    <Verdict score={score}/>
  }
}
