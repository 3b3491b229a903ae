// Mail that tells a crew that keys are waiting, and tells it and the manager if they wait too long.
import calls { Edit }
import json { Json }
import smtp
import server/backend { User }
import server/jobs
import server/mail
import server/saved_state { Tx }
import ../share/calendar { Calendar }
import ../share/crew { Holder, Hours }
import ../share/ledger { Ledger }
import ../share/minutes { Minute, forever, minute_of }
import ./access
import ./journal
import ./mail_settings
import ./roles { Role }
import ./state { State, database }

// How many working hours a handoff may wait before it's overdue.
export query answer_hours(_: User, db: State) -> Hours { db.answer_hours }

export mutation set_answer_hours(edit db: State, edit tx: Tx, change: Edit<Hours>) -> Hours {
  access.check_manager(tx.role)
  db.answer_hours = change.over(db.answer_hours)
  db.answer_hours
}

// `key_moves` says which of the vacancy's offers this is about.
data Alert { user_id: Text, vacancy_id: Text, key_moves: Int, is_overdue: Bool }

Alert is Json { is_saved = true }

data Alerts {}

Alerts is jobs.Queue {
  name = "alerts"
  Value = Alert
}

pub fn add_jobs(edit router: backend.Router) {
  router.background(
    () => jobs.when_due(database, db => db.vacancies.times(it => it.overdue), chase)
  )
  router.background(() => Alerts {}.run_calls(database, :one_peer, job => send(job.value)))
}

// Queues a mail about the keys that are on offer, for each person who should hear.
pub fn announce(db: State, edit tx: Tx, vacancy_id: Str, is_overdue: Bool) {
  saved = db.vacancies.get(vacancy_id) else return
  ledger = Ledger.of(saved.history)
  handoff = ledger.handoff else return
  for user_id in db.names.all().keys() {
    member = tx.members.get(user_id) else continue
    should_hear = db.side_of(user_id, member.role) == handoff.to
      or (is_overdue and member.role >= Role.manager.rank)
    if should_hear {
      Alerts {}.add(edit tx, vacancy_id, Alert {
        user_id,
        vacancy_id,
        key_moves: ledger.key_moves,
        is_overdue,
      })
    }
  }
}

// Sets when to see whether that vacancy's offer is overdue, if it has one that hasn't been chased.
pub fn watch(edit db: State, calendar: Calendar, id: Str, now: Minute) {
  var saved = db.vacancies.get(id) else return
  ledger = Ledger.of(saved.history)
  handoff = ledger.handoff else return
  if saved.chased_move == ledger.key_moves { return }
  saved.check_at = handoff.soonest_overdue(calendar, now)
  db.vacancies.put(id, saved)
}

// New hours may make any offer overdue sooner than it was going to be.
pub fn watch_all(edit db: State, now: Minute) {
  calendar = db.calendar()
  for id in db.vacancies.all_with_key(it => it.ended, forever).keys() {
    invariant every key: Text {
      identical(db.vacancies.row(key)?.history, (old db).vacancies.row(key)?.history)
    }

    watch(edit db, calendar, id, now)
  }
}

fn chase(edit db: State, edit tx: Tx, id: Str) {
  var saved = db.vacancies.get(id) else panic("a row that's due is there")
  (ledger, calendar, now) = (Ledger.of(saved.history), db.calendar(), minute_of(tx.now))
  handoff = ledger.handoff else panic("a row that's due has an offer")
  if not handoff.is_overdue(calendar, now) { return watch(edit db, calendar, id, now) }
  saved.chased_move = ledger.key_moves
  db.vacancies.put(id, saved)
  announce(db, edit tx, id, is_overdue: true)
}

fn send(alert: Alert) {
  // account_mail.stet logs what's wrong with the settings, and the pages still show the handoff.
  (mailer, site_url) = (mail_settings.mailer(), mail_settings.site_url()) catch _ { return }
  member = database.members().get(alert.user_id) else return
  if member.disabled or member.invited { return }

  subject = subject_of(database.state(), alert) else return
  address = smtp.Address.parse_international(member.name) else return
  link: Href = "{site_url}/apartments/{alert.vacancy_id}"
  message = smtp.Mail {
    sender: smtp.Mailbox { name: "Empty Apartment Clock", address: mailer.sender },
    to: [smtp.Mailbox { name: "", address }],
    subject,
    text: "{subject}.\n\nThe sender's clock runs until the keys are accepted.\n{link}\n",
  }

  jobs.require_sent(mail.try_send_smtp(mailer.relay, "", message))
}

// Returns none if the offer has been answered or withdrawn meanwhile.
fn subject_of(db: State, alert: Alert) -> Text? {
  saved = try db.vacancies.get(alert.vacancy_id)
  ledger = Ledger.of(saved.history)
  if ledger.key_moves != alert.key_moves { return none }
  receiver = match (try ledger.handoff).to {
    :office => "the office"
    :crew(id) => (try db.crews.get(id)).profile.name
  }

  if alert.is_overdue {
    "Overdue: the keys to {saved.unit} are still waiting for {receiver}"
  } else {
    "The keys to {saved.unit} are waiting for {receiver}"
  }
}
