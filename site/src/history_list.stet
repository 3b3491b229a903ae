// A vacancy's history in words, newest first.
import ../../share/history { Entry, Event, History }
import ../../share/minutes { Minute, in_hours }
import ./holders { Roster }
import ./now

// `moved_out` is the time as it stands, after any corrections.
pub view HistoryList(past: History, moved_out: Minute, roster: Roster) {
  <ol class="history">
    for i, entry in past.entries.reversed() key past.entries.size - i {
      <li class={roster.color(entry.side)}>
        <p>{headline(entry, roster)}</p>
        if entry.event is :contested(stated) | :ruled(_, stated) | :reassigned(stated) {
          <small>{now.describe_span(stated.span)}</small>
        }
        if entry.event is :move_out_corrected(was, to, _) {
          <small>"From {now.describe_with_year(was)} to {now.describe_with_year(to)}"</small>
        }
        if not remark(entry.event).is_blank() { <q>{remark(entry.event)}</q> }
        <small class="muted">"{now.describe(entry.at)} · {entry.by}"</small>
      </li>
    }
    <li class="color-office">
      <p>"The tenant moved out"</p>
      <small class="muted">
        {now.describe(moved_out)}
        if moved_out != past.moved_out { ", as corrected" }
      </small>
    </li>
  </ol>
}

pub fn headline(entry: Entry, roster: Roster) -> Text {
  who = roster.name(entry.side)
  match entry.event {
    :offered(to, _, _) => "{who} offered the keys to {roster.name(to)}"
    :accepted => "{who} accepted the keys"
    :sent_back(_) => "{who} sent the keys back"
    :withdrawn => "{who} withdrew the handoff"
    :recalled(_) => "The manager recalled the keys"
    :moved_in(at) => "The new tenant moved in on {now.describe(at)}"
    :move_out_corrected(..) => "The move-out was corrected"
    :voided(_) => "The manager struck out this vacancy"
    :reopened(_) => "The manager restarted the clock"
    :restored(_) => "The manager put this vacancy back"
    :job_added(job) => "{roster.name(:crew(job.crew_id))} got a job, with {job.allowance}h allowed"
    :contested(plea) => "{who} contested {in_hours(plea.span.length())}"
    :contest_dropped(_) => "{who} dropped a contest"
    :ruled(_, ruling) => "The manager ruled that {in_hours(ruling.span.length())} belongs to {roster.name(ruling.whose)}"
    :reassigned(ruling) =>
      "The manager reassigned {in_hours(ruling.span.length())} to {roster.name(ruling.whose)}"
    :job_dropped(crew_id) => "The job for {roster.name(:crew(crew_id))} was dropped"
    :allowance_changed(was, hours, _) =>
      "The allowance for {roster.name(:crew(was.crew_id))} went from {was.allowance}h to {hours}h"
  }
}

// Returns what the person wrote, which may be nothing.
pub fn remark(event: Event) -> Text {
  match event {
    :offered(_, note, _) => note
    :sent_back(reason) | :recalled(reason) | :voided(reason) | :reopened(reason) => reason
    :restored(reason) | :allowance_changed(_, _, reason) => reason
    :move_out_corrected(_, _, reason) => reason
    :contested(stated) | :ruled(_, stated) | :reassigned(stated) => stated.reason
    :job_added(job) => job.work
    :accepted | :withdrawn | :moved_in(_) | :job_dropped(_) | :contest_dropped(_) => ""
  }
}
