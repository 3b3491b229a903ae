// A vacancy with its history played through, which is what the screens draw.
import locale
import ../../share/crew { Holder }
import ../../share/history { History }
import ../../share/ledger { Keys, Ledger }
import ../../share/minutes { Minute, in_hours, minutes_a_day }
import ../../share/rent { Rent }
import ../../share/vacancy { Vacancy }

pub data Apartment { key id: Text, unit: Text, rent: Rent?, history: History, ledger: Ledger }

pub fn Apartment.of(sent: Vacancy) -> Apartment {
  Apartment {
    id: sent.id,
    unit: sent.unit,
    rent: sent.rent,
    history: sent.history,
    ledger: Ledger.of(sent.history),
  }
}

pub fn Apartment.keys(self) -> Keys { @ledger.keys(@id) }

// Whether that side has the keys, or has been offered them.
pub fn Apartment.concerns(self, side: Holder?) -> Bool {
  holder = side else return false
  @ledger.status is :empty and (@ledger.holder() == holder or @ledger.handoff?.to == holder)
}

pub fn Apartment.rent_lost(self, now: Minute) -> Int? { rent.lost(try @rent, @ledger.length(now)) }

pub fn dollars(amount: Int) -> Text { locale.money(amount, "USD", decimals: 0) }

// For the length of a whole vacancy, which people think of in days.
pub fn in_days(length: Int) -> Text {
  (days, hours) = (length / minutes_a_day, length % minutes_a_day / 60)
  if days == 0 { in_hours(length) } else { "{days}d {hours}h" }
}
