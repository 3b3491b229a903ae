// The forms that record a move-in, correct a vacancy's details or its move-out, and put it back.
import calls
import editing { Draft }
import ../../share/history { Reason }
import ../../share/ledger { Ledger }
import ../../share/minutes { Minute }
import ../../share/stop { Stop, shares_since }
import ../../src/vacancies { Details }
import ./apartment { Apartment }
import ./forms { Field, FormButtons, FormDialog, ReasonDialog, ReasonField, TimeField }
import ./holders { Roster }
import ./now

pub view RecordMoveInDialog(unit: Str, on.send: Moment, on.close) {
  fn finish(at: Moment) {
    await on.send(at)
    await on.close()
  }

  <FormDialog title="Move-in at {unit}" on.close={on.close()}>
    // allow(unchecked-edit): The present time is only a suggestion.
    <form on.submit={await finish(form)}>
      <TimeField label="Moved in" name="at" start={now.minute}/>
      <FormButtons submit="Stop the clock" on.cancel={on.close()}/>
    </form>
  </FormDialog>
}

pub view CorrectDetailsDialog(shown: Apartment, on.close) {
  var draft = Draft.of(Details { unit: shown.unit, rent: shown.rent else 0 })

  <FormDialog title="Correct {shown.unit}" on.close={on.close()}>
    <form
      edits={edit @draft}
      key={shown.id}
      data-never-store=""
      on.submit={
        await Server.vacancies.correct(shown.id, form)
        on.close()
      }
    >
      <Field label="Apartment" value={edit @draft.unit} required/>
      <Field
        label="Monthly rent, in dollars"
        inputmode="numeric"
        value={edit @draft.rent}
        required
      />
      <FormButtons submit="Save" on.cancel={on.close()}/>
    </form>
  </FormDialog>
}

pub view CorrectMoveOutDialog(shown: Apartment, on.close) {
  live moved_out = shown.ledger.moved_out
  live decision = calls.deciding_on(@moved_out)

  <FormDialog title="Move-out at {shown.unit}" on.close={on.close()}>
    <form
      on.submit={
        await Server.vacancies.correct_move_out(shown.id, @decision.seen, form)
        await on.close()
      }
    >
      <p class="muted">"The history will show that it was {now.describe(@moved_out)}."</p>
      <TimeField label="Moved out" name="moved_out" start={@moved_out}/>
      <ReasonField/>
      <FormButtons submit="Save" on.cancel={on.close()}/>
    </form>
  </FormDialog>
}

pub view PutBackDialog(stop: Stop, shown: Apartment, roster: Roster, on.send: Reason, on.close) {
  live (place, submit, outcome) = if stop is :strike_out_when_let {
    ("in the scores", "Put it back", "It counts again as it did before, and its move-in stands.")
  } else {
    ("on the clock", "Restart the clock", forecast(shown.ledger, roster, now.minute))
  }

  <ReasonDialog
    title="Put {shown.unit} back {@place}"
    detail={stop.obstacle(shown.ledger.status) else @outcome}
    submit={@submit}
    on.send={await on.send(value)}
    on.close={on.close()}
  />
}

// Says who will be charged if the clock is restarted `at` that minute, and for how long.
fn forecast(ledger: Ledger, roster: Roster, at: Minute) -> Text {
  (before, since) = (ledger.shares(at), shares_since(ledger, at))
  var said = ""
  if ledger.is_struck_out() and not before.is_empty() {
    said.add("The time before the strike-out will be charged again: {roster.describe(before)}. ")
  }

  if not since.is_empty() {
    said.add("The time since the clock stopped will be charged: {roster.describe(since)}. ")
  }

  said + "The clock will then run for {roster.name(ledger.holder())}, who had the keys last."
}
