// The forms that end a vacancy, and correct its name or rent.
import editing { Draft }
import ../../src/vacancies { Details }
import ./apartment { Apartment }
import ./forms { Field, FormButtons, FormDialog, TimeField }
import ./now

pub view MoveInDialog(unit: Str, on.send: Moment, on.close) {
  fn finish(at: Moment) {
    await on.send(at)
    await on.close()
  }

  <FormDialog title="Move-in at {unit}" on.close={on.close()}>
    // allow(unchecked-edit): The present time is only a suggestion.
    <form on.submit={await finish(form)}>
      <TimeField label="Moved in" name="at" start={now.minute}/>
      <FormButtons submit="Stop the clock" on.cancel={on.close()}/>
    </form>
  </FormDialog>
}

pub view DetailsDialog(shown: Apartment, on.close) {
  var draft = Draft.of(Details { unit: shown.unit, rent: shown.rent else 0 })

  <FormDialog title="Correct {shown.unit}" on.close={on.close()}>
    <form
      edits={edit @draft}
      key={shown.id}
      data-never-store=""
      on.submit={
        await Server.vacancies.correct(shown.id, form)
        on.close()
      }
    >
      <Field label="Apartment" value={edit @draft.unit} required/>
      <Field
        label="Monthly rent, in dollars"
        inputmode="numeric"
        value={edit @draft.rent}
        required
      />
      <FormButtons submit="Save" on.cancel={on.close()}/>
    </form>
  </FormDialog>
}
