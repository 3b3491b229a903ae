// The buttons and forms with which one side handles an apartment's keys.
import calls { Seen }
import widgets/toasts
import ../../share/crew { Holder }
import ../../share/ledger { Handoff, Ledger }
import ../../src/keys
import ../../src/vacancies
import ./apartment { Apartment }
import ./forms { FormButtons, FormDialog, ReasonDialog }
import ./holders { HolderPicker, Roster }
import ./office_dialogs { RecordMoveInDialog }

pub view KeyActions(shown: Apartment, roster: Roster, side: Holder) {
  live has_keys = shown.ledger.status is :empty and shown.ledger.holder() == side

  match shown.ledger.handoff {
    some(handoff) if handoff.to == side => <Answer shown={shown} roster={roster}/>
    some(_) if @has_keys => <Withdrawal shown={shown}/>
    none if @has_keys => <HandOver shown={shown} roster={roster}/>
    else => {}
  }
}

view Answer(shown: Apartment, roster: Roster) {
  live decision = calls.deciding_on(shown.keys())
  var is_sending_back = false

  <button
    class="primary"
    aria-label="Accept {shown.unit}"
    on.click={
      await Server.keys.accept(@decision.seen)
      toasts.show("{shown.unit} is on your clock.", kind: :success)
    }
  >
    "Accept the keys"
  </button>
  <button aria-label="Send back {shown.unit}" on.click={@is_sending_back = true}>
    "Send back"
  </button>
  if @is_sending_back {
    <ReasonDialog
      title="Send the keys back"
      detail="The clock for {shown.unit} stays with {roster.name(shown.ledger.holder())}. Tell them what to put right."
      submit="Send them back"
      on.send={await Server.keys.send_back(@decision.seen, value)}
      on.close={@is_sending_back = false}
    />
  }
}

view Withdrawal(shown: Apartment) {
  live decision = calls.deciding_on(shown.keys())

  <button aria-label="Withdraw {shown.unit}" on.click={await Server.keys.withdraw(@decision.seen)}>
    "Withdraw the offer"
  </button>
}

view HandOver(shown: Apartment, roster: Roster) {
  live is_ready = shown.ledger.holder() is :office and next_crew(shown.ledger) is none
  var is_open = false

  if @is_ready { <MoveInButton shown={shown}/> }
  <button
    class.primary={not @is_ready}
    aria-label="Pass on {shown.unit}"
    on.click={@is_open = true}
  >
    "Pass the keys on"
  </button>
  if @is_open {
    <OfferDialog shown={shown} key={shown.id} roster={roster} on.close={@is_open = false}/>
  }
}

view MoveInButton(shown: Apartment) {
  live decision = calls.deciding_on(shown.keys())
  var is_open = false

  <button class="primary" aria-label="Move in to {shown.unit}" on.click={@is_open = true}>
    "Move in"
  </button>
  if @is_open {
    <RecordMoveInDialog
      unit={shown.unit}
      on.send={await Server.vacancies.move_in(@decision.seen, value)}
      on.close={@is_open = false}
    />
  }
}

view OfferDialog(shown: Apartment, roster: Roster, on.close) {
  live others = shown.ledger.parties().filter(party => party != shown.ledger.holder())
  live decision = calls.deciding_on(shown.keys())
  var receiver = (next_crew(shown.ledger) else @others.last()) else Holder.office

  <FormDialog title="Pass on the keys to {shown.unit}" on.close={on.close()}>
    <form on.submit={await Server.keys.offer(@decision.seen, @receiver, form)}>
      <HolderPicker
        label="Who gets them?"
        roster={roster}
        choices={@others}
        chosen={edit @receiver}
      />
      <div>
        <label>
          "Note, if any" <textarea name="note" placeholder="The keys are in the lockbox."/>
        </label>
      </div>
      <p class="muted">"Your clock runs until they accept."</p>
      <FormButtons submit="Offer the keys" on.cancel={on.close()}/>
    </form>
  </FormDialog>
}

// The first crew in the plan that hasn't had the keys yet.
fn next_crew(ledger: Ledger) -> Holder? {
  planned = ledger.jobs.map(job => Holder.crew(job.crew_id))
  planned.first_where(it => not ledger.timeline.turns.any(turn => turn.holder == it))
}
