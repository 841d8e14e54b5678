// The server's routes.
import server/backend
import server/http
import ./account
import ./account_mail
import ./follow_ups
import ./following
import ./home
import ./households
import ./incidents
import ./people
import ./reset
import ./state { database }
import ./streets
import ./tips

pub fn config() -> http.Config { http.Config {} }

// A file's add_routes serves its queries and mutations.
pub fn add(edit router: backend.Router) {
  account.add_routes(edit router)
  follow_ups.add_routes(edit router)
  following.add_routes(edit router)
  home.add_routes(edit router)
  households.add_routes(edit router)
  incidents.add_routes(edit router)
  people.add_routes(edit router)
  reset.add_routes(edit router)
  streets.add_routes(edit router)

  // A tip that opens a thousand others takes longer than the usual 10 seconds. The page waits 30.
  router.with(http.Options { cpu: 30s }, group => tips.add_routes(edit group))
  backend.add_sign_out(edit router, database)
  router.background(() => account_mail.send_codes(database))
  router.background(() => account_mail.send_links(database))
}

// Says who sent each request.
pub fn identify(request: backend.Credentials) -> backend.Identity {
  backend.identify(request, database.members())
}
