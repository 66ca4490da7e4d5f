// The server's routes.
import server/backend
import server/http
import ./account
import ./account_mail
import ./changes
import ./crops
import ./households
import ./leavers
import ./links
import ./local_names
import ./people
import ./reset
import ./results
import ./samples
import ./state { database }
import ./suggestions
import ./variety_details
import ./villages

// To keep one user from filling the server, add `calls_per_tenant` (`stet doc OVERLOAD`).
pub fn config() -> http.Config {
  http.Config {
    logged_params: ["id"],  // The log shows each mutation's id, so it mustn't be a secret.
  }
}

// A file's add_routes serves its queries and mutations.
pub fn add(edit router: backend.Router) {
  account.add_routes(edit router)
  changes.add_routes(edit router)
  crops.add_routes(edit router)
  households.add_routes(edit router)
  links.add_routes(edit router)
  local_names.add_routes(edit router)
  people.add_routes(edit router)
  reset.add_routes(edit router)
  results.add_routes(edit router)
  samples.add_routes(edit router)
  suggestions.add_routes(edit router)
  variety_details.add_routes(edit router)
  villages.add_routes(edit router)

  // An officer can record until their own interviews fill a request's usual 256 MiB, and removing
  // them all in one change takes more than that.
  router.with(http.Options { memory: 1 << 30, cpu: 60s }, group => leavers.add_routes(edit group))

  backend.add_sign_out(edit router, database)
  router.background(() => account_mail.send_links(database))
}

// Says who sent each request.
pub fn identify(request: backend.Credentials) -> backend.Identity {
  backend.identify(request, database.members())
}
