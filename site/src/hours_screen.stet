// The working hours, the closed dates, and every change that has been made to them.
import fields
import locale
import extra/data_table
import ../../share/calendar { Calendar }
import ../../share/minutes { minutes_a_day, moment_of }
import ../../share/working_hours { Amendment, Change, Opening, Week, day_names, latest_week }
import ../../src/account
import ../../src/hours
import ./forms { Field }
import ./layout { Shell }
import ./now
import ./week_dialog { WeekDialog }

view HoursScreen() at "/hours" in Shell {
  live me = await Server.account.me()
  live amendments = await Server.hours.list()
  live calendar = Calendar.of(@amendments)
  live week = latest_week(@amendments)
  var is_editing = false

  <title>"Working hours"</title>
  <header>
    <hgroup>
      <h1>"Working hours"</h1>
      <p>"Only these hours count against an allowance, or toward the time to answer a handoff."</p>
    </hgroup>
    if @me.is_manager {
      <button class="primary" on.click={@is_editing = true}>"Set the hours"</button>
    }
  </header>
  if @is_editing {
    <WeekDialog saved={@week} on.close={@is_editing = false}/>
  }
  if @week is some(week) {
    <div class="columns">
      <WorkingWeek week={week}/>
      <ClosedDates calendar={@calendar} is_manager={@me.is_manager}/>
    </div>
    <Changes amendments={@amendments}/>
  } else {
    <p class="empty">"The manager hasn't set any hours, so every minute is a working minute."</p>
  }
}

view WorkingWeek(week: Week) {
  <section>
    <hgroup><h2>"The week"</h2><p>"Times are in {week.zone}."</p></hgroup>
    <ul class="list week">
      for place, day in week.days key place {
        <li class.muted={day is none}><div>{day_names[place]}</div>{describe_day(day)}</li>
      }
    </ul>
  </section>
}

view ClosedDates(calendar: Calendar, is_manager: Bool) {
  live today = calendar.clock_at(now.minute)?.date
  live closed = calendar.closed_dates()
  live past = @closed.filter(date => @today is some(today) and date < today)

  <section>
    <hgroup><h2>"Closed dates"</h2><p>"Nobody's allowance runs on these."</p></hgroup>
    if @past.size == @closed.size { <p class="empty">"No date from today on is closed."</p> }
    <ul class="list closed-dates">
      for date in @closed[@past.size..] key date.day_number() {
        <li>
          <div>{locale.date(date, :full)}</div>
          if is_manager {
            <button
              aria-label="Open {locale.date(date)} again"
              on.click={await Server.hours.open_date(date)}
            >
              "Open again"
            </button>
          }
        </li>
      }
    </ul>
    if is_manager {
      <form
        on.submit={
          await Server.hours.close_date(form)
          form.reset()
        }
      >
        <Field label="Date to close" name="date" type="date" required/>
        <div><button>"Close this date"</button></div>
      </form>
    }
    if not @past.is_empty() {
      <details>
        <summary>"Past closed dates"</summary>
        <p>{@past.reversed().map(date => locale.date(date)).join(" · ")}</p>
      </details>
    }
  </section>
}

data ChangeRow { number: Int, at: Moment, by: Text, change: Text }

ChangeRow is fields.Fields

view Changes(amendments: List<Amendment>) {
  live rows = List
    .filled_by(amendments.size, number => ChangeRow {
      number,
      at: moment_of(amendments[number].at),
      by: amendments[number].by,
      change: describe_change(amendments[number].change),
    })
    .reversed()
  live columns = [
    data_table.column("at", "From", sortable: false),
    data_table.column("change", "Change", sortable: false, cell_class: "wrap"),
    data_table.column("by", "By", sortable: false),
  ]
  live table = data_table.table(@rows, row => "{row.number}", @columns)

  <section>
    <hgroup><h2>"Changes"</h2><p>"Each applies from the minute in which it was saved."</p></hgroup>
    <data_table.Table table={@table} label="Changes" class="changes">
      view cell(row, field) {
        if field == "at" { "{locale.date_time(row.at)}" } else { "{@table.cell_text(row, field)}" }
      }
    </data_table.Table>
    <data_table.Footer table={@table}/>
  </section>
}

fn describe_change(change: Change) -> Text {
  match change {
    :week_set(week) => "{describe_week(week)}, in {week.zone}"
    :date_closed(date) => "Closed {locale.date(date)}"
    :date_opened(date) => "Opened {locale.date(date)} again"
  }
}

// Names the open days, and runs together those in a row that have the same hours.
fn describe_week(week: Week) -> Text {
  var runs = List<Text>(), first = 0
  for place, day in week.days {
    if place < 6 and week.days[place + 1] == day { continue }
    last = if first == place { "" } else { " to {day_names[place]}" }
    if day is not none { runs.push("{day_names[first]}{last}, {describe_day(day)}") }
    first = place + 1
  }

  runs.join("; ")
}

fn describe_day(day: Opening?) -> Text {
  opening = day else return "Closed"
  closes = if opening.to() == minutes_a_day { "midnight" } else { locale.time(opening.closes) }

  "{locale.time(opening.opens)} to {closes}"
}
