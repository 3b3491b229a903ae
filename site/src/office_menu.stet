// What the office and the manager can do to one vacancy.
import calls { Seen }
import icons { Icon }
import widgets/menus
import ../../src/keys
import ../../src/vacancies
import ./apartment { Apartment }
import ./forms { ReasonDialog }
import ./holders { Roster }
import ./office_dialogs { DetailsDialog, MoveInDialog, MoveOutDialog }
import ./plan_dialogs { NewJobDialog }

type Errand =
  | move_in
  | correct
  | correct_move_out
  | add_job
  | recall
  | strike_out
  | restore
  | reopen

pub view OfficeMenu(shown: Apartment, roster: Roster, is_manager: Bool) {
  live is_empty = shown.ledger.status is :empty
  var errand: Errand? = none

  <div class="row">
    if @is_empty {
      <button on.click={@errand = :move_in}>"Record the move-in"</button>
    }
    <menus.Menu class="icon" aria-label="More">
      view label() { <Icon name={icons.ellipsis}/> }
      <menus.MenuItem on.click={@errand = :correct}>"Correct the name or rent"</menus.MenuItem>
      if shown.ledger.status is not :void(..) {
        <menus.MenuItem on.click={@errand = :correct_move_out}>
          "Correct the move-out time"
        </menus.MenuItem>
      }
      if @is_empty {
        <menus.MenuItem on.click={@errand = :add_job}>"Add a job"</menus.MenuItem>
      }
      if is_manager {
        if shown.ledger.status is :void(_, true) {
          <menus.MenuItem on.click={@errand = :restore}>"Put back in the scores"</menus.MenuItem>
        } else if not @is_empty {
          <menus.MenuItem on.click={@errand = :reopen}>"Put back on the clock"</menus.MenuItem>
        } else if shown.ledger.holder() is not :office {
          <menus.MenuItem on.click={@errand = :recall}>"Recall the keys"</menus.MenuItem>
        }
        if shown.ledger.status is not :void(..) {
          <menus.MenuItem on.click={@errand = :strike_out}>
            "Strike out as a mistake"
          </menus.MenuItem>
        }
      }
    </menus.Menu>
    if @errand is some(errand) {
      <ErrandDialog errand={errand} shown={shown} roster={roster} on.close={@errand = none}/>
    }
  </div>
}

view ErrandDialog(errand: Errand, shown: Apartment, roster: Roster, on.close) {
  live decision = calls.deciding_on(shown.keys())

  match errand {
    :move_in => <MoveInDialog
      unit={shown.unit}
      on.send={await Server.vacancies.move_in(@decision.seen, value)}
      on.close={on.close()}
    />
    :correct => <DetailsDialog shown={shown} key={shown.id} on.close={on.close()}/>
    :correct_move_out => <MoveOutDialog shown={shown} key={shown.id} on.close={on.close()}/>
    :add_job => <NewJobDialog shown={shown} key={shown.id} roster={roster} on.close={on.close()}/>
    :recall => <ReasonDialog
      title="Recall the keys to the office"
      detail="The office's clock starts now. The crew keeps the hours that it has run up, and its job isn't counted as done."
      submit="Recall"
      on.send={await Server.keys.recall(@decision.seen, value)}
      on.close={on.close()}
    />
    :strike_out => <ReasonDialog
      title="Strike out this vacancy"
      detail="It leaves the wall and the scores. Its history stays, and you can put it back."
      submit="Strike out"
      on.send={await Server.vacancies.strike_out(@decision.seen, value)}
      on.close={on.close()}
    />
    :restore => <ReasonDialog
      title="Put {shown.unit} back in the scores"
      detail="It counts again as it did before, and its move-in stands."
      submit="Put it back"
      on.send={await Server.vacancies.reopen(@decision.seen, value)}
      on.close={on.close()}
    />
    :reopen => <ReasonDialog
      title="Put {shown.unit} back on the clock"
      detail="All the time since the clock stopped will be charged to {roster.name(shown.ledger.holder())}, who had the keys last."
      submit="Restart the clock"
      on.send={await Server.vacancies.reopen(@decision.seen, value)}
      on.close={on.close()}
    />
  }
}
