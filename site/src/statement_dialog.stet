// The form in which someone says whose a span of time was. A crew's contest and the manager's
// ruling both use it.
import ../../share/crew { Holder }
import ../../share/history { Reason }
import ../../share/minutes { Span, in_hours, minute_of, moment_of }
import ../../share/timeline { Stretch }
import ../../src/contests { Statement }
import ./forms { Field, FormButtons, FormDialog, ReasonField }
import ./holders { HolderPicker, Roster }
import ./now

// The person picks one of `stretches`, and may then narrow it.
pub view StatementDialog(
  title: Str,
  detail: Str,
  submit: Str,
  stretches: List<Stretch>,
  parties: List<Holder>,
  suggested: Holder,
  roster: Roster,
  on.send: Statement,
  on.close,
) {
  // These stay as they were when it opened, since a ruling meanwhile could renumber them.
  var choices = stretches
  var picked = stretches.size - 1

  <FormDialog title={title} on.close={on.close()}>
    <p class="muted">{detail}</p>
    if @choices.size > 1 {
      <label>
        "Stretch"
        <select value={edit @picked}>
          for i, stretch in @choices key i {
            <option value={i}>
              "{roster.name(stretch.charged_to)}, {in_hours(stretch.span.length())} from {now.describe(stretch.span.from)}"
            </option>
          }
        </select>
      </label>
    }
    if @choices.get(@picked) is some(stretch) {
      <StatementForm
        key={stretch.span.from}
        span={stretch.span}
        submit={submit}
        parties={parties}
        suggested={suggested}
        roster={roster}
        on.send={
          await on.send(value)
          await on.close()
        }
        on.cancel={on.close()}
      />
    }
  </FormDialog>
}

view StatementForm(
  span: Span,
  submit: Str,
  parties: List<Holder>,
  suggested: Holder,
  roster: Roster,
  on.send: Statement,
  on.cancel,
) {
  var from = moment_of(span.from)
  var to = moment_of(span.to)
  var whose = if parties.has(suggested) { suggested } else { Holder.office }
  live length = max(0, minute_of(@to) - minute_of(@from))

  fn send(reason: Reason) {
    await on.send(Statement { from: @from, to: @to, whose: @whose, reason })
  }

  // allow(unchecked-edit): This adds to the history, and the times are only suggestions.
  <form on.submit={await send(form)}>
    <Field label="From" type="datetime-local" value={edit @from} required/>
    <Field label="Until" type="datetime-local" value={edit @to} required/>
    <HolderPicker
      label="Whose were those {in_hours(@length)}?"
      roster={roster}
      choices={parties}
      chosen={edit @whose}
    />
    <ReasonField/>
    <FormButtons submit={submit} on.cancel={on.cancel()}/>
  </form>
}
