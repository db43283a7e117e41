// Joining, logging in and roles.
import error
import json { Json }
import server/account
import server/http { Anyone, NoLimit, Request, Response, SignedIn, Staff }
import server/members
import server/verbs { Verbs }
import ./state { database }

// Anyone can join, but only as a visitor, who can't do anything until they're given a role.
pub table Role | rank: Int {
  visitor      | 0
  developer    | 1
  lead         | 2
  admin        | 3
}

pub Role is Json

// A caller whose role is developer or higher. A route for leads takes a `Staff`.
pub type Developer = verbs.HasRole<Text, 1>

pub fn add_routes(edit router: http.Router<Text>) {
  router.write("POST /logout", log_out)
  router.write("PUT /people/:name/role", set_role)

  // These hash a password, so they get a longer time limit.
  router.with(members.slow, group => {
    group.write("POST /join", join)
    group.write("POST /login", log_in)
    group.write("PUT /password", change_password)
  })
}

// server/members limits the rate of these two itself.
fn join(_: Anyone<NoLimit>, request: Request) -> Response {
  members.sign_up_by_name(request, database)
}

fn log_in(_: Anyone<NoLimit>, request: Request) -> Response {
  members.log_in_by_name(request, database)
}

fn log_out(caller: SignedIn<Text>, request: Request) -> Response {
  members.log_out(request, caller, database)
}

data PasswordChange is Json { old_password: account.Password, new_password: account.Password }

fn change_password(caller: SignedIn<Text>, request: Request, change: PasswordChange) -> Response {
  members.new_password(
    request,
    caller,
    change.old_password,
    change.new_password,
    database,
    (_, member) => member.to_response(),
  )
}

data RoleChange is Json { role: Role }

// The library lets a lead give roles up to their own, and only to people below them.
fn set_role(lead: Staff<Text>, request: Request, name: Str, change: RoleChange) -> Response {
  database.write(request, lead, (_, tx) => {
    // `by_name` wouldn't find an email address, since this service never confirms one.
    member = error.found(tx.members.any_by_name(name))
    members.set_role(edit tx, member.id, change.role.rank, members.as_staff(lead), database)
    http.empty(204)
  })
}
