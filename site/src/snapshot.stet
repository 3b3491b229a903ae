// What the wall draws of one vacancy. replay.stet makes these for a minute in the past.
import ../../share/history { Attribution, Entry }
import ../../share/ledger { Ledger }
import ../../share/minutes { Minute }
import ../../share/rent { Rent }
import ./apartment { Apartment }

pub data Snapshot {
  key id: Text,
  unit: Text,
  rent: Rent?,
  ledger: Ledger,
  stripes: List<Attribution>,  // the time that's contested
  news: Entry?,                // the last thing to have happened since the move-out
}

// As it stands now.
pub fn Snapshot.of(apartment: Apartment) -> Snapshot {
  Snapshot {
    id: apartment.id,
    unit: apartment.unit,
    rent: apartment.rent,
    ledger: apartment.ledger,
    stripes: apartment.ledger.open_pleas(),
    news: apartment.history.entries.last(),
  }
}

pub fn Snapshot.rent_lost(self, at: Minute) -> Int? { rent.lost(try @rent, @ledger.length(at)) }
