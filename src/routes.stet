// The server's routes.
import server/backend
import server/http
import server/verbs { Verbs }
import ./account
import ./account_mail
import ./example
import ./findings
import ./layers
import ./paintings
import ./people
import ./photos
import ./pigments
import ./reset
import ./spots
import ./spreadsheet
import ./state { database }
import ./studies

// To keep one user from filling the server, add `calls_per_tenant` (`stet doc OVERLOAD`).
pub fn config() -> http.Config {
  http.Config {
    logged_params: ["id"],  // The log shows each mutation's id, so it mustn't be a secret.
  }
}

// A file's add_routes serves its queries and mutations.
pub fn add(edit router: backend.Router) {
  account.add_routes(edit router)
  example.add_routes(edit router)
  findings.add_routes(edit router)
  layers.add_routes(edit router)
  paintings.add_routes(edit router)
  people.add_routes(edit router)
  photos.add_routes(edit router)
  pigments.add_routes(edit router)
  reset.add_routes(edit router)
  spots.add_routes(edit router)
  studies.add_routes(edit router)
  router.stream("GET /photos/:id", photos.send)
  router.stream("GET /photos/:id/earlier/:photo_id", photos.send_earlier)
  router.read("GET /paintings/:id/findings.csv", spreadsheet.send)
  backend.add_sign_out(edit router, database)
  router.background(() => account_mail.send_links(database))
}

// Says who sent each request.
pub fn identify(request: backend.Credentials) -> backend.Identity {
  backend.identify(request, database.members())
}
