// The forms that end a vacancy, and correct its name, its rent or its move-out.
import calls
import editing { Draft }
import ../../src/vacancies { Details }
import ./apartment { Apartment }
import ./forms { Field, FormButtons, FormDialog, ReasonField, TimeField }
import ./now

pub view MoveInDialog(unit: Str, on.send: Moment, on.close) {
  fn finish(at: Moment) {
    await on.send(at)
    await on.close()
  }

  <FormDialog title="Move-in at {unit}" on.close={on.close()}>
    // allow(unchecked-edit): The present time is only a suggestion.
    <form on.submit={await finish(form)}>
      <TimeField label="Moved in" name="at" start={now.minute}/>
      <FormButtons submit="Stop the clock" on.cancel={on.close()}/>
    </form>
  </FormDialog>
}

pub view DetailsDialog(shown: Apartment, on.close) {
  var draft = Draft.of(Details { unit: shown.unit, rent: shown.rent else 0 })

  <FormDialog title="Correct {shown.unit}" on.close={on.close()}>
    <form
      edits={edit @draft}
      key={shown.id}
      data-never-store=""
      on.submit={
        await Server.vacancies.correct(shown.id, form)
        on.close()
      }
    >
      <Field label="Apartment" value={edit @draft.unit} required/>
      <Field
        label="Monthly rent, in dollars"
        inputmode="numeric"
        value={edit @draft.rent}
        required
      />
      <FormButtons submit="Save" on.cancel={on.close()}/>
    </form>
  </FormDialog>
}

pub view MoveOutDialog(shown: Apartment, on.close) {
  live moved_out = shown.ledger.moved_out
  live decision = calls.deciding_on(@moved_out)

  <FormDialog title="Move-out at {shown.unit}" on.close={on.close()}>
    <form
      on.submit={
        await Server.vacancies.correct_move_out(shown.id, @decision.seen, form)
        await on.close()
      }
    >
      <p class="muted">"The history will show that it was {now.describe(@moved_out)}."</p>
      <TimeField label="Moved out" name="moved_out" start={@moved_out}/>
      <ReasonField/>
      <FormButtons submit="Save" on.cancel={on.close()}/>
    </form>
  </FormDialog>
}
