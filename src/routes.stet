// The server's routes.
import server/backend
import server/http
import ./account
import ./account_mail
import ./alerts
import ./clock
import ./contests
import ./crews
import ./hours
import ./keys
import ./people
import ./plans
import ./reset
import ./sample
import ./seasons
import ./state { database }
import ./vacancies

// To keep one user from filling the server, add `calls_per_tenant` (`stet doc OVERLOAD`).
pub fn config() -> http.Config {
  http.Config {
    logged_params: ["id"],  // The log shows each mutation's id, so it mustn't be a secret.
  }
}

// A file's add_routes serves its queries and mutations.
pub fn add(edit router: backend.Router) {
  account.add_routes(edit router)
  alerts.add_routes(edit router)
  clock.add_routes(edit router)
  contests.add_routes(edit router)
  crews.add_routes(edit router)
  hours.add_routes(edit router)
  keys.add_routes(edit router)
  people.add_routes(edit router)
  plans.add_routes(edit router)
  reset.add_routes(edit router)
  sample.add_routes(edit router)
  seasons.add_routes(edit router)
  vacancies.add_routes(edit router)
  backend.add_sign_out(edit router, database)
  alerts.add_jobs(edit router)
  router.background(() => account_mail.send_links(database))
}

// Says who sent each request.
pub fn identify(request: backend.Credentials) -> backend.Identity {
  backend.identify(request, database.members())
}
