// A vacancy as the page gets it.
import ./history { History }
import ./rent { Rent }

pub type Unit = Text
  where not it.is_blank() and it.char_count() <= 40, "Name the apartment, in up to 40 characters."

// `rent` is none for a crew member.
pub data Vacancy { key id: Text, unit: Unit, history: History, rent: Rent? }
