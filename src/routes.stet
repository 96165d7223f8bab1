// The server's routes.
import server/backend
import server/http
import ./account
import ./account_mail
import ./buyer_mail
import ./demand
import ./draft
import ./editions
import ./people
import ./publishing
import ./reset
import ./shortlist
import ./state { database }

// To keep one user from filling the server, add `calls_per_tenant` (`stet doc OVERLOAD`).
pub fn config() -> http.Config { http.Config {} }

// A file's add_routes serves its queries and mutations.
pub fn add(edit router: backend.Router) {
  account.add_routes(edit router)
  demand.add_routes(edit router)
  draft.add_routes(edit router)
  editions.add_routes(edit router)
  people.add_routes(edit router)
  publishing.add_routes(edit router)
  reset.add_routes(edit router)
  shortlist.add_routes(edit router)
  backend.add_sign_out(edit router, database)
  router.background(() => publishing.save_each_start())
  router.background(() => buyer_mail.send_all())
  router.background(() => account_mail.send_codes(database))
  router.background(() => account_mail.send_links(database))
}

// Says who sent each request.
pub fn identify(request: backend.Credentials) -> backend.Identity {
  backend.identify(request, database.members())
}
