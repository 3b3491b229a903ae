// Every vacancy, past and present.
import fields
import locale
import extra/data_table { DataTable }
import ../../share/minutes { Minute, moment_of }
import ../../share/rent
import ../../src/account
import ../../src/vacancies { Summary }
import ./apartment { dollars, in_days }
import ./layout { Shell }
import ./now

data ListRow { id: Text, unit: Text, status: Text, moved_out: Moment, length: Int, rent_lost: Int }

ListRow is fields.Fields

fn ListRow.of(summary: Summary, at: Minute) -> ListRow {
  (status, end) = match summary.status {
    :empty => ("Empty", max(at, summary.moved_out))
    :occupied(since) => ("Moved in", since)
    :void(..) => ("Struck out", summary.moved_out)
  }

  length = end - summary.moved_out
  ListRow {
    id: summary.id,
    unit: summary.unit,
    status,
    moved_out: moment_of(summary.moved_out),
    length,
    rent_lost: rent.lost(summary.rent else 0, length),
  }
}

view ApartmentsScreen() at "/apartments" in Shell {
  live me = await Server.account.me()
  live summaries = await Server.vacancies.list()
  live rows = @summaries.map(summary => ListRow.of(summary, now.minute))
  live columns = [
    data_table.column("unit", "Apartment"),
    data_table.column("status", "Status", filter: true, cell_class: "card-top"),
    data_table.column("moved_out", "Moved out", searchable: false),
    data_table.column("length", "Time empty", searchable: false),
    data_table.column("rent_lost", "Rent lost", searchable: false),
  ].filter(column => @me.sees_rents or column.field != "rent_lost")
  live table = data_table.table(@rows, row => row.id, @columns, default_sort: "-moved_out")

  <title>"Apartments"</title>
  <header>
    <h1>"Apartments"</h1>
    if @me.is_office {
      <a class="button primary" href="/apartments/new">"Record a move-out"</a>
    }
  </header>
  <DataTable table={@table} label="Apartments" empty="No move-out has been recorded yet.">
    view cell(row, field) {
      match field {
        "unit" => <a class="row-link" href="/apartments/{row.id}">{row.unit}</a>
        "status" => <span class="badge" class.primary={row.status == "Empty"}>{row.status}</span>
        "moved_out" => "{locale.date_time(row.moved_out)}"
        "length" => "{in_days(row.length)}"
        else => "{dollars(row.rent_lost)}"
      }
    }
  </DataTable>
}
