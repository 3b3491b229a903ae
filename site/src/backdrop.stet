// The crews and the working hours, which every vacancy is drawn against.
import ../../share/calendar { Calendar }
import ../../share/crew { Crew }
import ../../share/working_hours { Amendment }
import ./holders { Roster }

// Only a screen can await a query, so each loads the two lists itself.
pub helper property_backdrop(crews: List<Crew>, amendments: List<Amendment>) {
  pub live roster = Roster { crews }
  pub live calendar = Calendar.of(amendments)
}
