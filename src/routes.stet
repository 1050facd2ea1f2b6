// The server's routes.
import server/backend
import server/http
import ./account
import ./account_mail
import ./answers
import ./bookings
import ./conversation
import ./days
import ./dive_log
import ./dives
import ./done_tasks
import ./edits
import ./examples
import ./lists
import ./notices
import ./overview
import ./partners
import ./people
import ./plans
import ./reset
import ./sites
import ./standard_tasks
import ./state { database }
import ./unlogged

pub fn config() -> http.Config {
  http.Config {
    logged_params: ["id"],  // The log shows each mutation's id, so it mustn't be a secret.
  }
}

// A file's add_routes serves its queries and mutations.
pub fn add(edit router: backend.Router) {
  account.add_routes(edit router)
  answers.add_routes(edit router)
  bookings.add_routes(edit router)
  conversation.add_routes(edit router)
  days.add_routes(edit router)
  dive_log.add_routes(edit router)
  dives.add_routes(edit router)
  done_tasks.add_routes(edit router)
  edits.add_routes(edit router)
  examples.add_routes(edit router)
  lists.add_routes(edit router)
  notices.add_routes(edit router)
  overview.add_routes(edit router)
  partners.add_routes(edit router)
  people.add_routes(edit router)
  plans.add_routes(edit router)
  reset.add_routes(edit router)
  sites.add_routes(edit router)
  standard_tasks.add_routes(edit router)
  unlogged.add_routes(edit router)
  backend.add_sign_out(edit router, database)
  router.background(() => account_mail.send_codes(database))
  router.background(() => account_mail.send_links(database))
}

// Says who sent each request.
pub fn identify(request: backend.Credentials) -> backend.Identity {
  backend.identify(request, database.members())
}
