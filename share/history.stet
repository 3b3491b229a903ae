// All that's saved about a vacancy's clock is a list of what happened. ledger.stet works out the
// rest from that, for now or for any earlier time.
import ./crew { Holder, Hours, Work }
import ./minutes { Minute, Span }

pub type Note = Text where it.char_count() <= 300, "Keep the note to 300 characters."

pub type Reason = Text
  where not it.is_blank() and it.char_count() <= 300, "Give a reason, in up to 300 characters."

// A crew has at most one job in an apartment, however often it gets the keys.
pub data Job { key crew_id: Text, work: Work, allowance: Hours }

pub fn is_one_job_each(jobs: [Job]) -> Bool {
  every i, job in jobs {
    every j in 0..i { jobs[j].crew_id != job.crew_id }
  }
}

// Someone's word on whose a span of time was.
pub data Attribution { span: Span, whose: Holder, reason: Reason }

// A vacancy's contests are numbered from 0, in the order that they were raised. stop.stet explains
// `voided`, `reopened` and `restored`.
pub type Event =
  | offered(to: Holder, note: Note, hours_to_answer: Hours)
  | accepted
  | sent_back(reason: Reason)
  | withdrawn
  | recalled(reason: Reason)  // The manager took the keys back to the office.
  | moved_in(at: Minute)
  | voided(reason: Reason)
  | reopened(reason: Reason)  // Older histories have this after `voided` too.
  | job_added(job: Job)
  | job_dropped(crew_id: Text)
  | allowance_changed(was: Job, hours: Hours, reason: Reason)
  | contested(plea: Attribution)
  | contest_dropped(number: Int)
  | ruled(number: Int, ruling: Attribution)
  | reassigned(ruling: Attribution)
  | restored(reason: Reason)
  | move_out_corrected(was: Minute, to: Minute, reason: Reason)

pub fn Event.is_about_keys(self) -> Bool {
  match self {
    :offered(..) | :accepted | :sent_back(_) | :withdrawn | :recalled(_) => true
    :moved_in(_) | :voided(_) | :reopened(_) | :restored(_) => true
    :job_added(_) | :job_dropped(_) | :allowance_changed(..) => false
    :contested(_) | :contest_dropped(_) | :ruled(..) | :reassigned(_) => false
    :move_out_corrected(..) => false
  }
}

// `by` is the person's name, and `side` is whom they acted for.
pub data Entry { at: Minute, by: Text, side: Holder, event: Event }

// `moved_out` and `jobs` are as they were first recorded. A Ledger has them as they stand.
pub data History { moved_out: Minute, jobs: List<Job>, entries: List<Entry> = [] }

pub fn History.latest(self) -> Minute { @entries.last()?.at else @moved_out }

// What had been recorded by the end of that minute.
pub fn History.recorded_by(self, minute: Minute) -> History {
  History {
    moved_out: @moved_out,
    jobs: @jobs,
    entries: @entries.filter(entry => entry.at <= minute),
  }
}
