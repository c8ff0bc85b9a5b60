// The server's routes.
import server/backend
import server/http
import server/jobs
import ./account
import ./account_mail
import ./board
import ./catch_up_mail
import ./catch_ups
import ./closing
import ./grid
import ./leave
import ./misses
import ./notice_mail
import ./people
import ./provisional
import ./recaps
import ./reminders
import ./reset
import ./responses
import ./seating
import ./state { database }
import ./team
import ./thread
import ./topics

// To keep one user from filling the server, add `calls_per_tenant` (`stet doc OVERLOAD`).
pub fn config() -> http.Config {
  http.Config {
    logged_params: ["id"],  // The log shows each mutation's id, so it mustn't be a secret.
  }
}

// A file's add_routes serves its queries and mutations.
pub fn add(edit router: backend.Router) {
  account.add_routes(edit router)
  board.add_routes(edit router)
  closing.add_routes(edit router)
  grid.add_routes(edit router)
  leave.add_routes(edit router)
  misses.add_routes(edit router)
  people.add_routes(edit router)
  provisional.add_routes(edit router)
  recaps.add_routes(edit router)
  reminders.add_routes(edit router)
  reset.add_routes(edit router)
  responses.add_routes(edit router)
  seating.add_routes(edit router)
  team.add_routes(edit router)
  thread.add_routes(edit router)
  topics.add_routes(edit router)
  backend.add_sign_out(edit router, database)
  router.background(() => account_mail.send_links(database))
  router.background(() => notice_mail.send_notices())
  router.background(() => catch_up_mail.send_catch_ups())
  router.background(() => {
    jobs.when_due(database, db => db.returns.times(it => it.due), catch_ups.welcome_back)
  })
}

// Says who sent each request.
pub fn identify(request: backend.Credentials) -> backend.Identity {
  backend.identify(request, database.members())
}
