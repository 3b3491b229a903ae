// A small property for scenes to start from.
import server/scenarios { TestClient, wait }
import ../share/crew { Profile }
import ../share/history { Job }
import ../share/ledger { Ledger }
import ../share/rent { Rent }
import ./account { signed_in }
import ./crews
import ./people { invited }
import ./vacancies { Details }

// Olive works in the office, Pat is a painter, and Cleo is a cleaner.
pub data Property {
  manager: TestClient,
  olive: TestClient,
  pat: TestClient,
  cleo: TestClient,
  painters: Text,
  cleaners: Text,
}

// It returns at 10:00 UTC on Monday, March 1, 2027.
pub fn new_property() -> Property {
  manager = signed_in("manager")
  painters = manager.send(Server.crews.add(Profile {
    name: "Painters",
    color: :pink,
    work: "Paint",
    allowance: 10,
  }))

  cleaners = manager.send(Server.crews.add(Profile {
    name: "Cleaners",
    color: :cyan,
    work: "Clean",
    allowance: 4,
  }))

  (olive, _) = invited("olive", :office)
  (pat, _) = invited("pat", :crew, painters)
  (cleo, _) = invited("cleo", :crew, cleaners)
  wait(Clock.now().round_up(1h) - Clock.now())
  Property { manager, olive, pat, cleo, painters, cleaners }
}

pub fn Property.usual_jobs(self) -> List<Job> {
  [
    Job { crew_id: @painters, work: "Paint", allowance: 10 },
    Job { crew_id: @cleaners, work: "Clean", allowance: 4 },
  ]
}

// The usual rent comes to $3 an hour.
pub fn Property.move_out(self, unit: Str, ago: Duration = 0s, rent: Rent = 2_160) -> Text {
  @olive.send(Server.vacancies.open(Details { unit, rent }, Clock.now() - ago, @usual_jobs()))
}

pub fn Property.ledger(self, id: Str) -> Ledger {
  Ledger.of(@manager.send(Server.vacancies.one(id)).history)
}
