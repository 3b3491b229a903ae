// What the office and the manager can do to one vacancy.
import calls { Seen }
import icons { Icon }
import widgets/menus
import ../../share/ledger { Ledger }
import ../../share/stop { Stop }
import ../../src/keys
import ../../src/vacancies
import ./apartment { Apartment }
import ./forms { ReasonDialog }
import ./holders { Roster }
import ./office_dialogs {
  CorrectDetailsDialog, CorrectMoveOutDialog, PutBackDialog, RecordMoveInDialog,
}
import ./plan_dialogs { NewJobDialog }

type Errand =
  | move_in
  | correct_details
  | correct_move_out
  | add_job
  | recall
  | strike_out
  | put_back(Stop)

fn Errand.is_possible(self, ledger: Ledger) -> Bool {
  match self {
    :correct_details => true
    :move_in | :add_job => ledger.status is :empty
    :correct_move_out | :strike_out => not ledger.is_struck_out()
    :recall => ledger.status is :empty and ledger.holder() is not :office
    :put_back(stop) => Stop.of(ledger.status) == stop
  }
}

data Item { errand: Errand, label: Text }

const office_items: List<Item> = [
  Item { errand: :correct_details, label: "Correct the name or rent" },
  Item { errand: :correct_move_out, label: "Correct the move-out time" },
  Item { errand: :add_job, label: "Add a job" },
]

const manager_items: List<Item> = [
  Item { errand: :put_back(:strike_out_when_let), label: "Put back in the scores" },
  Item { errand: :put_back(:strike_out), label: "Put back on the clock" },
  Item { errand: :put_back(:move_in), label: "Put back on the clock" },
  Item { errand: :recall, label: "Recall the keys" },
  Item { errand: :strike_out, label: "Strike out as a mistake" },
]

pub view OfficeMenu(shown: Apartment, roster: Roster, is_manager: Bool) {
  live items = (office_items + if is_manager { manager_items } else { [] }).filter(
    item => item.errand.is_possible(shown.ledger)
  )
  var errand: Errand? = none

  <div class="row">
    if Errand.move_in.is_possible(shown.ledger) {
      <button on.click={@errand = :move_in}>"Record the move-in"</button>
    }
    <menus.Menu class="icon" aria-label="More">
      view label() { <Icon name={icons.ellipsis}/> }
      for item in @items key item.label {
        <menus.MenuItem on.click={@errand = item.errand}>{item.label}</menus.MenuItem>
      }
    </menus.Menu>
    if @errand is some(errand) {
      <ErrandDialog errand={errand} shown={shown} roster={roster} on.close={@errand = none}/>
    }
  </div>
}

view ErrandDialog(errand: Errand, shown: Apartment, roster: Roster, on.close) {
  live decision = calls.deciding_on(shown.keys())

  // A decision answers any change with "try again", which is no help once the errand is impossible.
  // allow(unchecked-edit): The server refuses it with the keys as they are, and says why.
  live seen = if errand.is_possible(shown.ledger) { @decision.seen } else { Seen.of(shown.keys()) }

  match errand {
    :move_in => <RecordMoveInDialog
      unit={shown.unit}
      on.send={await Server.vacancies.move_in(@seen, value)}
      on.close={on.close()}
    />
    :correct_details => <CorrectDetailsDialog shown={shown} key={shown.id} on.close={on.close()}/>
    :correct_move_out => <CorrectMoveOutDialog shown={shown} key={shown.id} on.close={on.close()}/>
    :add_job => <NewJobDialog shown={shown} key={shown.id} roster={roster} on.close={on.close()}/>
    :recall => <ReasonDialog
      title="Recall the keys to the office"
      detail="The office's clock starts now. The crew keeps the hours that it has run up, and its job isn't counted as done."
      submit="Recall"
      on.send={await Server.keys.recall(@seen, value)}
      on.close={on.close()}
    />
    :strike_out => <ReasonDialog
      title="Strike out this vacancy"
      detail="It leaves the wall and the scores. Its history stays, and you can put it back."
      submit="Strike out"
      on.send={await Server.vacancies.strike_out(@seen, value)}
      on.close={on.close()}
    />
    :put_back(stop) => <PutBackDialog
      stop={stop}
      shown={shown}
      roster={roster}
      on.send={await Server.vacancies.put_back(@seen, stop, value)}
      on.close={on.close()}
    />
  }
}
