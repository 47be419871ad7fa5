// The server's routes.
import error
import server/auth
import server/backend
import server/http
import ./account
import ./account_mail
import ./assignments
import ./classes
import ./enrollment
import ./home
import ./people
import ./practice
import ./pupils
import ./reports
import ./reset
import ./skills
import ./state { database }

pub fn config() -> http.Config {
  http.Config {
    logged_params: ["id"],  // The log shows each mutation's id, so it mustn't be a secret.
  }
}

// A file's add_routes serves its queries and mutations.
pub fn add(edit router: backend.Router) {
  account.add_routes(edit router)
  assignments.add_routes(edit router)
  classes.add_routes(edit router)
  enrollment.add_routes(edit router)
  home.add_routes(edit router)
  people.add_routes(edit router)
  practice.add_routes(edit router)
  pupils.add_routes(edit router)
  reports.add_routes(edit router)
  reset.add_routes(edit router)
  skills.add_routes(edit router)
  backend.add_sign_out(edit router, database)
  router.background(() => account_mail.send_links(database))
}

// Says who sent each request. A temporary password is turned away here, as its request arrives,
// since she may have chosen her own by the time that a slow one runs.
pub fn identify(request: backend.Credentials) -> backend.Identity {
  db = database.state()  // This is read first, so that it's no newer than the session.
  identity = backend.identify(request, database.members())
  if identity is :known(caller)
      and db.temporary_passwords.has(caller.caller_id)
      and needs_own_password(request.without_body().path) {
    return auth.bad_with_reason("temporary_password")
  }

  identity
}

// Even the form for choosing one needs the page itself, and has to know who is signed in.
fn needs_own_password(path: Str) -> Bool {
  call = path.strip_prefix("/_calls/") else return false
  call is not "account/change_password" | "session" | "sign_out"
}

// The page knows this code, and asks her to choose a password instead of to sign in again.
pub fn error_response(request: backend.Request, e: error.Error) -> http.Response {
  if e.cause is not :sign_in_refused("temporary_password") {
    return backend.error_response(request, e)
  }

  refusal = error.forbidden("Choose your own password first.", code: "temporary_password")
  backend.error_response(request, refusal)
}
