// A vacancy with its history played through, which is what the screens draw.
import locale
import ../../share/calendar { Calendar }
import ../../share/crew { Holder }
import ../../share/history { Entry, History }
import ../../share/ledger { Keys, Ledger }
import ../../share/minutes { Minute, in_hours }
import ../../share/rent { Rent }
import ../../share/scores { JobScore }
import ../../share/vacancy { Vacancy }

pub data Apartment { key id: Text, unit: Text, rent: Rent?, history: History, ledger: Ledger }

pub fn Apartment.of(sent: Vacancy) -> Apartment {
  Apartment {
    id: sent.id,
    unit: sent.unit,
    rent: sent.rent,
    history: sent.history,
    ledger: Ledger.of(sent.history),
  }
}

// How a replay shows it at that minute, or none if it's not on the wall yet.
pub fn Apartment.as_of(self, minute: Minute) -> Apartment? {
  // It's empty just from its move-out to its move-in as they stand today, and has lost rent for
  // just those minutes.
  spec let_at = @ledger.ended() else (minute + 1)
  claim (result is none) == (minute < @ledger.moved_out or @ledger.status is :void(..))
  claim if result is some(then) {
    (then.ledger.status is :empty) == (minute < let_at)
      and then.ledger.moved_out == @ledger.moved_out
      and then.ledger.end(minute) == max(@ledger.moved_out, min(minute, let_at))
      and then.rent == @rent
  }

  // Once it's let, no offer is waiting. All else is as it had been recorded by then.
  claim if result is some(then) and Ledger.of(@history.as_of(minute)) returns recorded {
    then.ledger.handoff == (if minute < let_at { recorded.handoff } else { none })
      and then.ledger.timeline == recorded.timeline
      and then.ledger.recalled_turns == recorded.recalled_turns
      and then.ledger.contests == recorded.contests
      and then.ledger.jobs == recorded.jobs
  }

  if minute < @ledger.moved_out or @ledger.is_struck_out() { return none }

  // A move-in or a strike-out that was undone is still played, since it ended any offer.
  var ledger = Ledger.of(@history.as_of(minute))
  (ledger.moved_out, ledger.status) = (@ledger.moved_out, :empty)
  if @ledger.ended() is some(moved_in) and moved_in <= minute {
    (ledger.status, ledger.handoff) = (:occupied(moved_in), none)
  }

  Apartment { id: @id, unit: @unit, rent: @rent, history: @news_by(minute), ledger }
}

// What a replay has told of by that minute. The move-in comes at its date, and a stop that was
// undone doesn't come at all.
fn Apartment.news_by(self, minute: Minute) -> History {
  var entries = List<Entry>()
  for entry in @history.entries {
    match entry.event {
      :moved_in(at) if at == @ledger.ended() and at <= minute => entries.push(Entry { ..entry, at })
      :moved_in(_) | :reopened(_) | :voided(_) | :restored(_) => {}
      else => if entry.at <= minute { entries.push(entry) }
    }
  }

  entries.sort_by(entry => entry.at)
  History { moved_out: @ledger.moved_out, jobs: @history.jobs, entries }
}

pub fn Apartment.keys(self) -> Keys { @ledger.keys(@id) }

// Whether that side has the keys, or has been offered them.
pub fn Apartment.concerns(self, side: Holder?) -> Bool {
  holder = side else return false
  @ledger.status is :empty and (@ledger.holder() == holder or @ledger.handoff?.to == holder)
}

pub fn Apartment.score_of(self, holder: Holder, calendar: Calendar, now: Minute) -> JobScore? {
  scores.of_jobs(@ledger, calendar, now).first_where(score => holder == :crew(score.job.crew_id))
}

pub fn Apartment.rent_lost(self, now: Minute) -> Int? { rent.lost(try @rent, @ledger.length(now)) }

pub fn dollars(amount: Int) -> Text { locale.money(amount, "USD", decimals: 0) }

// For the length of a whole vacancy, which people think of in days.
pub fn in_days(length: Int) -> Text {
  (days, hours) = (length / 1_440, length % 1_440 / 60)
  if days == 0 { in_hours(length) } else { "{days}d {hours}h" }
}
