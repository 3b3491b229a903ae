// Each holder's share of one vacancy, beside their allowance.
import fields
import extra/data_table
import ../../share/minutes { Minute, in_hours }
import ../../share/rent
import ../../share/scores { JobScore }
import ../../src/access { Viewer }
import ./apartment { Apartment, dollars }
import ./backdrop { property_backdrop }
import ./holders { HolderName, Roster }
import ./now
import ./plan_dialogs { JobMenu }

// `place` is the holder's position among the ledger's parties, and so among its jobs. Dropping a
// job changes that, so a row and its open form go by `id`.
data ShareRow { id: Text, place: Int, name: Text, minutes: Int, rent_lost: Int }

ShareRow is fields.Fields

fn rows_of(shown: Apartment, roster: Roster, at: Minute) -> List<ShareRow> {
  // The columns add up to the figures at the top of the screen.
  claim if shown.ledger.has_a_row_for_everyone() {
    result.sum(row => row.minutes) == shown.ledger.length(at)
      and result.sum(row => row.rent_lost) == (shown.rent_lost(at) else 0)
  }

  parties = shown.ledger.parties()
  lengths = shown.ledger.share_rows(at)
  losses = rent.split(shown.rent else 0, lengths)
  List.filled_by(lengths.size, place => ShareRow {
    id: shown.ledger.jobs.get(place)?.crew_id else "office",
    place,
    name: roster.name(parties[place]),
    minutes: lengths[place],
    rent_lost: losses[place],
  })
}

pub view SharesTable(shown: Apartment, backdrop: property_backdrop, me: Viewer) {
  live rows = rows_of(shown, backdrop.roster, now.minute)
  live parties = shown.ledger.parties()
  live job_scores = scores.of_jobs(shown.ledger, backdrop.calendar, now.minute)
  live columns = [
    data_table.column("name", "Holder", sortable: false, cell_class: "wrap"),
    data_table.column("allowance", "Allowed", numeric: true, has_data: false),
    data_table.column("minutes", "Charged", sortable: false),
    data_table.column("counted", "Counted", numeric: true, has_data: false),
    data_table.column("rent_lost", "Rent lost", sortable: false, hidden: shown.rent is none),
    data_table.column("verdict", "Result", has_data: false),
    data_table.actions_column("Change"),
  ]

  // The rows have to add up, so they're all on one page. An unpaged table draws only those in view.
  live one_page = data_table.Query { page_size: @rows.size }
  live table = data_table.table(@rows, row => row.id, @columns, @one_page)

  <data_table.Table table={@table} label="Shares" class="shares">
    view cell(row, field) {
      score = @job_scores.get(row.place)
      match field {
        "name" => {
          <HolderName roster={backdrop.roster} holder={@parties.get(row.place) else :office}/>
          <small class="muted detail">
            {score?.job.work else "Between crews, and waiting for a tenant"}
          </small>
        }
        "minutes" => "{in_hours(row.minutes)}"
        "counted" => if score is some(it) { "{in_hours(it.used)}" }
        "rent_lost" => "{dollars(row.rent_lost)}"
        "allowance" => if score is some(it) { "{it.job.allowance}h" }
        "actions" => if me.is_office and score is some(it) {
          <JobMenu
            shown={shown}
            job={it.job}
            key={it.job.crew_id}
            roster={backdrop.roster}
            is_manager={me.is_manager}
          />
        }
        else => if score is some(it) { <Verdict score={it}/> }
      }
    }
  </data_table.Table>
}

pub view Verdict(score: JobScore) {
  live gap = in_hours((score.allowed() - score.used).abs())

  match score.stage {
    _ if score.is_over() => <span class="badge danger">"{@gap} over"</span>
    :waiting => <span class="badge">"Not started"</span>
    :under_way => <span class="badge primary">"{@gap} left"</span>
    :recalled(_) => <span class="badge warning">"Keys recalled"</span>
    :done(_) => <span class="badge success">"{@gap} to spare"</span>
  }
}
