// The server's routes.
import server/backend
import server/http
import server/jobs
import ./account
import ./account_mail
import ./approvals
import ./entries
import ./estimates
import ./gifts
import ./history
import ./payday
import ./payouts
import ./payslips
import ./people
import ./requests
import ./reset
import ./review
import ./state { database }
import ./strikes
import ./supporters
import ./terms

pub fn config() -> http.Config {
  http.Config {
    logged_params: ["id"],  // The log shows each mutation's id, so it mustn't be a secret.
  }
}

// A file's add_routes serves its queries and mutations.
pub fn add(edit router: backend.Router) {
  account.add_routes(edit router)
  approvals.add_routes(edit router)
  entries.add_routes(edit router)
  estimates.add_routes(edit router)
  gifts.add_routes(edit router)
  history.add_routes(edit router)
  payouts.add_routes(edit router)
  payslips.add_routes(edit router)
  people.add_routes(edit router)
  requests.add_routes(edit router)
  reset.add_routes(edit router)
  review.add_routes(edit router)
  strikes.add_routes(edit router)
  supporters.add_routes(edit router)
  terms.add_routes(edit router)
  backend.add_sign_out(edit router, database)
  router.background(() => account_mail.send_links(database))
  router.background(() => jobs.every(database, "payday", 1h, payday.pay_if_due))
}

// Says who sent each request.
pub fn identify(request: backend.Credentials) -> backend.Identity {
  backend.identify(request, database.members())
}
