// What has stopped a vacancy's clock. A form that puts a vacancy back names the one that it undoes,
// so it can't undo another that has come since it was opened.
import ./ledger { Status }

pub type Stop = move_in | strike_out | strike_out_when_let

pub table Stop.of(status: Status) -> Stop? {
  :empty          => none
  :occupied(_)    => :move_in
  :void(_, false) => :strike_out
  :void(_, true)  => :strike_out_when_let
}

// Returns why it can't be undone any more, or none if it can.
pub fn Stop.obstacle(self, status: Status) -> Text? {
  current = Stop.of(status) else return "This apartment is already back on the clock."
  if current == self { return none }
  match current {
    :move_in => "This vacancy has already been put back, and its tenant has moved in."
    :strike_out => "This vacancy's move-in has since been undone, and it has been struck out."
    :strike_out_when_let => "This vacancy has since been struck out with its move-in, so it can only be put back in the scores."
  }
}
