// The figures along the top of the wall.
import ../../share/minutes { Minute, Span, minutes_a_day }
import ../../share/rent
import ./apartment { dollars, in_days }
import ./snapshot { Snapshot }

pub view Totals(apartments: List<Snapshot>, season: Span, at: Minute, shows_rent: Bool) {
  live empty = apartments.filter(it => it.ledger.status is :empty)
  live turned = apartments.filter(it => it.ledger.status is :occupied(since) and season.has(since))

  <dl class="totals">
    if at < season.to { <div><dt>"Empty"</dt><dd>{@empty.size}</dd></div> }
    <div><dt>"Moved in"</dt><dd>{@turned.size}</dd></div>
    if not @turned.is_empty() {
      <div>
        <dt>"Average vacancy"</dt>
        <dd>{in_days(@turned.sum(it => it.ledger.length(at)) / @turned.size)}</dd>
      </div>
    }
    if shows_rent {
      if at < season.to {
        <div class="money">
          <dt>"Losing each day"</dt>
          <dd>{dollars(@empty.sum(it => rent.lost(it.rent else 0, minutes_a_day)))}</dd>
        </div>
      }
      <div class="money">
        <dt>"Rent lost this season"</dt>
        <dd>{dollars(apartments.sum(it => lost_within(it, season, at)))}</dd>
      </div>
    }
  </dl>
}

// A vacancy may run through several seasons, and each bears only its own part.
fn lost_within(shown: Snapshot, season: Span, at: Minute) -> Int {
  whole = Span.between(shown.ledger.moved_out, shown.ledger.end(at)) else return 0
  rent.lost(shown.rent else 0, whole.minutes_within(season))
}
