// The server's routes.
import server/backend
import server/http
import server/members
import server/password_reset
import ./account
import ./account_mail
import ./answers
import ./diagram
import ./directory
import ./links
import ./overview
import ./owners
import ./people
import ./places
import ./reset
import ./sheet
import ./state { database }

pub fn config() -> http.Config {
  http.Config {
    logged_params: ["id"],  // The log shows each mutation's id, so it mustn't be a secret.
  }
}

// A file's add_routes serves its queries and mutations.
pub fn add(edit router: backend.Router) {
  // An email address is only looked up for a coordinator, or by Stet's own sign-in and mail.
  claim never uses members.Members.get except [
    owners.assign,
    people.withdraw_all_from,
    account.sign_in,
    account.change_password,
    reset.send_link,
    reset.set_password,
    add_sign_out_and_mail,
  ]
  claim never uses members.Members.list except [people.list]
  claim never uses members.Members.by_name
  claim never uses members.Members.any_by_name

  // These record who sent an invitation, and cancel a former coordinator's. Another way to invite,
  // demote or disable someone would have to as well.
  claim never uses password_reset.invite except [people.Invitation.save]
  claim never uses members.set_role except [people.set_role, people.Invitation.save]
  claim never uses members.disable except [people.set_disabled]

  account.add_routes(edit router)
  answers.add_routes(edit router)
  diagram.add_routes(edit router)
  directory.add_routes(edit router)
  links.add_routes(edit router)
  overview.add_routes(edit router)
  owners.add_routes(edit router)
  people.add_routes(edit router)
  places.add_routes(edit router)
  reset.add_routes(edit router)
  sheet.add_routes(edit router)
  add_sign_out_and_mail(edit router)
}

fn add_sign_out_and_mail(edit router: backend.Router) {
  backend.add_sign_out(edit router, database)
  router.background(() => account_mail.send_links(database))
}

// Says who sent each request.
pub fn identify(request: backend.Credentials) -> backend.Identity {
  backend.identify(request, database.members())
}
