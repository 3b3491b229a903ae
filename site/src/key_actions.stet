// The buttons and forms with which one side handles an apartment's keys.
import calls { Seen }
import widgets/toasts
import ../../share/crew { Holder }
import ../../share/ledger { Handoff, Ledger }
import ../../src/keys
import ./apartment { Apartment }
import ./forms { FormButtons, FormDialog, ReasonDialog }
import ./holders { HolderPicker, Roster }

pub view KeyActions(shown: Apartment, roster: Roster, side: Holder) {
  live has_keys = shown.ledger.status is :empty and shown.ledger.holder() == side

  match shown.ledger.handoff {
    some(handoff) if handoff.to == side => <Answer shown={shown} roster={roster}/>
    some(_) if @has_keys => <Withdrawal shown={shown}/>
    none if @has_keys => <HandOver shown={shown} roster={roster}/>
    else => {}
  }
}

view Answer(shown: Apartment, roster: Roster) {
  live decision = calls.deciding_on(shown.keys())
  var is_sending_back = false

  <button
    class="primary"
    aria-label="Accept {shown.unit}"
    on.click={
      await Server.keys.accept(@decision.seen)
      toasts.show("{shown.unit} is on your clock.", kind: :success)
    }
  >
    "Accept the keys"
  </button>
  <button aria-label="Send back {shown.unit}" on.click={@is_sending_back = true}>
    "Send back"
  </button>
  if @is_sending_back {
    <ReasonDialog
      title="Send the keys back"
      detail="The clock for {shown.unit} stays with {roster.name(shown.ledger.holder())}. Tell them what to put right."
      submit="Send them back"
      on.send={await Server.keys.send_back(@decision.seen, value)}
      on.close={@is_sending_back = false}
    />
  }
}

view Withdrawal(shown: Apartment) {
  live decision = calls.deciding_on(shown.keys())

  <button aria-label="Withdraw {shown.unit}" on.click={await Server.keys.withdraw(@decision.seen)}>
    "Withdraw the offer"
  </button>
}

view HandOver(shown: Apartment, roster: Roster) {
  var is_open = false

  <button class="primary" aria-label="Pass on {shown.unit}" on.click={@is_open = true}>
    "Pass the keys on"
  </button>
  if @is_open {
    <OfferDialog shown={shown} key={shown.id} roster={roster} on.close={@is_open = false}/>
  }
}

view OfferDialog(shown: Apartment, roster: Roster, on.close) {
  live others = shown.ledger.parties().filter(party => party != shown.ledger.holder())
  live decision = calls.deciding_on(shown.keys())
  var receiver = next_in_plan(shown.ledger)

  <FormDialog title="Pass on the keys to {shown.unit}" on.close={on.close()}>
    <form on.submit={await Server.keys.offer(@decision.seen, @receiver, form)}>
      <HolderPicker
        label="Who gets them?"
        roster={roster}
        choices={@others}
        chosen={edit @receiver}
      />
      <div>
        <label>
          "Note, if any" <textarea name="note" placeholder="The keys are in the lockbox."/>
        </label>
      </div>
      <p class="muted">"Your clock runs until they accept."</p>
      <FormButtons submit="Offer the keys" on.cancel={on.close()}/>
    </form>
  </FormDialog>
}

// Suggests the first crew that hasn't had the keys, or else the office.
fn next_in_plan(ledger: Ledger) -> Holder {
  others = ledger.parties().filter(party => party != ledger.holder())
  fresh = others.first_where(party => not ledger.timeline.turns.any(turn => turn.holder == party))
  (fresh else others.last()) else :office
}
