// The jobs in an apartment, and their allowances.
import calls { Seen }
import server/backend { Staff, Tx }
import ../share/crew { Hours }
import ../share/history { Job, Reason }
import ./crews
import ./journal
import ./state { State }

export mutation add_job(_: Staff, edit db: State, edit tx: Tx, id: Text, job: Job) {
  crews.check_takes_jobs(db, job.crew_id)
  journal.record(edit db, tx, id, :job_added(job))
}

export mutation drop_job(edit db: State, edit tx: Tx, id: Text, crew_id: Text) {
  journal.record(edit db, tx, id, :job_dropped(crew_id))
}

export mutation set_allowance(
  edit db: State,
  edit tx: Tx,
  id: Text,
  seen: Seen<Job>,
  hours: Hours,
  reason: Reason,
) {
  job = seen.value
  if journal.ledger_of(db, id).job_of(:crew(job.crew_id)) is some(saved) {
    seen.check_unchanged(saved)
  }

  journal.record(edit db, tx, id, :allowance_changed(job, hours, reason))
}
