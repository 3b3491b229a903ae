// A list of empty apartments, with their strips on one scale.
import ./apartment { Apartment, dollars, in_days }
import ./holders { HolderName, Roster }
import ./now
import ./shares_table { Verdict }
import ./strip { Strip }

pub view ApartmentRows(listed: List<Apartment>, roster: Roster) {
  live longest = listed.map(it => it.ledger.length(now.minute)).max() else 0

  <ul class="list apartments">
    for shown in listed {
      <ApartmentRow shown={shown} roster={roster} scale={@longest}/>
    }
  </ul>
}

view ApartmentRow(shown: Apartment, roster: Roster, scale: Int) {
  live holder = shown.ledger.holder()

  <li>
    <div>
      <a href="/apartments/{shown.id}">{shown.unit}</a>
      <small>
        {in_days(shown.ledger.length(now.minute))}
        if shown.rent_lost(now.minute) is some(lost) { " · {dollars(lost)} lost" }
      </small>
    </div>
    <div class="time">
      <Strip ledger={shown.ledger} roster={roster} at={now.minute} scale={scale}/>
    </div>
    <div class="row whose">
      <HolderName roster={roster} holder={@holder}/>
      if shown.ledger.handoff is some(handoff) {
        <span class="badge">"→ {roster.name(handoff.to)}"</span>
      } else if shown.score_of(@holder, now.minute) is some(score) {
        <Verdict score={score}/>
      }
    </div>
  </li>
}
