// The wall's glowing strips, one for each vacancy.
import icons { Icon }
import extra/data_table/pagination
import ../../share/minutes { Minute, in_hours }
import ./apartment { dollars, in_days }
import ./apartment_rows { Whereabouts }
import ./backdrop { property_backdrop }
import ./now
import ./snapshot { Snapshot }
import ./strip { Strip }

const rows_a_page = 8

// The empty apartments come first, from the longest, and then the latest to be let.
fn wall_order(shown: Snapshot) -> (Int, Int) {
  if shown.ledger.ended() is some(end) { (1, -end) } else { (0, shown.ledger.moved_out) }
}

pub view WallStrips(apartments: List<Snapshot>, backdrop: property_backdrop, at: Minute) {
  var wanted_page = 0
  live ordered = apartments.sorted_by(wall_order)
  live page_count = max(1, apartments.size.ceil_div(rows_a_page))
  live page = min(@wanted_page, @page_count - 1)
  live longest = apartments.map(it => it.ledger.length(at)).max() else 0

  // Nobody scrolls a wall, so it turns through the pages that have empty apartments by itself.
  live busy_pages = apartments.count(it => it.ledger.status is :empty).ceil_div(rows_a_page)

  task turn_pages {
    run while @busy_pages > 1 or @page > 0
    restart on @page

    await sleep(if @page < @busy_pages { 15s } else { 2m })
    @wanted_page = if @page + 1 < @busy_pages { @page + 1 } else { 0 }
  }

  if apartments.is_empty() {
    <p class="quiet">"No apartment has been empty this season."</p>
  }
  <ul class="strips">
    for i, shown in @ordered if i / rows_a_page == @page key shown.id {
      <WallRow shown={shown} backdrop={backdrop} at={at} scale={@longest}/>
    }
  </ul>
  if not apartments.is_empty() {
    <div class="row key">
      <p>
        "The marks are a day apart. Dim time is outside working hours, stripes are contested time, and an underline shows who held the keys before a ruling."
      </p>
      if @page_count > 1 {
        <pagination.Pagination
          class="end"
          page={@page + 1}
          page_count={@page_count}
          on.change={@wanted_page = value - 1}
        />
      }
    </div>
  }
}

view WallRow(shown: Snapshot, backdrop: property_backdrop, at: Minute, scale: Int) {
  <li class.let={shown.ledger.status is not :empty}>
    <a href="/apartments/{shown.id}">{shown.unit}</a>
    <div class="whose">
      if shown.ledger.ended() is some(end) {
        "Moved in {now.describe(end)}"
      } else {
        <Whereabouts ledger={shown.ledger} backdrop={backdrop} at={at}/>
      }
    </div>
    <div class="time">
      <Strip
        ledger={shown.ledger}
        stripes={shown.stripes}
        backdrop={backdrop}
        at={at}
        scale={scale}
      />
    </div>
    <span class="length">{in_days(shown.ledger.length(at))}</span>
    if shown.rent_lost(at) is some(lost) { <span class="lost">{dollars(lost)}</span> }
  </li>
}

// A longer list would push strips off the screen, and each strip flags its own handoff anyway.
const overdue_named = 3

pub view OverdueAlert(apartments: List<Snapshot>, backdrop: property_backdrop, at: Minute) {
  live longest_first = apartments.sorted_by(it => it.ledger.handoff?.at else at)
  live overdue = @longest_first.filter_map(it => {
    handoff = try it.ledger.handoff
    if not handoff.is_overdue(backdrop.calendar, at) { return none }
    some("{it.unit} has waited {in_hours(at - handoff.at)} for {backdrop.roster.name(handoff.to)}")
  })

  if not @overdue.is_empty() {
    <p class="overdue">
      <Icon name={icons.alarm_clock}/><b>"Overdue"</b>
      <span>
        {@overdue[..min(overdue_named, @overdue.size)].join(" · ")}
        if @overdue.size > overdue_named { " · and {@overdue.size - overdue_named} more" }
      </span>
    </p>
  }
}
