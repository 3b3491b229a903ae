// The parts that the forms share.
import widgets/dialog
import ../../share/history { Reason }
import ../../share/minutes { Minute, moment_of }

// An input and its label. If what's typed is refused, Stet puts the reason after the label, inside
// the div.
pub view Field(label: Str, ...input) {<div><label>{label} <input .../></label></div>}

pub view TimeField(label: Str, start: Minute, ...input) {
  <Field label={label} type="datetime-local" value={moment_of(start)} required .../>
}

pub view FormDialog(title: Str, on.close, children: view()) {
  <dialog.Dialog aria-label={title} class="stack" on.close={on.close()}>
    <h2>{title}</h2>
    children()
  </dialog.Dialog>
}

pub view FormButtons(submit: Str, on.cancel) {
  <footer>
    <button type="button" on.click={on.cancel()}>"Cancel"</button>
    <button class="primary">{submit}</button>
  </footer>
}

pub view ReasonField(label: Str = "Reason", ...textarea) {
  <div><label>{label} <textarea name="reason" required .../></label></div>
}

// Asks why, for a step that goes in an apartment's history with its reason.
pub view ReasonDialog(title: Str, detail: Str, submit: Str, on.send: Reason, on.close) {
  fn finish(reason: Reason) {
    await on.send(reason)
    await on.close()
  }

  <FormDialog title={title} on.close={on.close()}>
    <form on.submit={await finish(form)}>
      <p class="muted">{detail}</p>
      <ReasonField/>
      <FormButtons submit={submit} on.cancel={on.close()}/>
    </form>
  </FormDialog>
}
