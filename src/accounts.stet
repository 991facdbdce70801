// Logging in, and the admin's routes for accounts. Nobody can sign themselves up.
import json { Json }
import settings
import server/account
import server/http { Anyone, Created, NoLimit, Reply, Request, Response }
import server/members
import server/verbs { Verbs }
import ./access { Admin, Clerk, Role }
import ./state { database }

pub fn add_routes(edit router: http.Router<Text>) {
  router.write("POST /logout", log_out)
  router.read("GET /members", list)
  router.write("DELETE /members/:id", remove)

  // These hash a password, so they get a longer time limit.
  router.with(members.slow, group => {
    group.write("POST /login", log_in)
    group.write("POST /password", change_password)
    group.write("POST /members", add)
  })
}

// Adds the admin in ADMIN_NAME if that name is new, and otherwise warns unless an admin has it.
pub fn add_named_admin() {
  // The library warns if the member who has the name ranks below `role`.
  named = settings.text("ADMIN_NAME")
  is_member = named is some(name) and database.members().by_name(name) is not none
  role = if is_member { Role.admin.rank } else { new_admin_rank() }
  members.add_admin_from_env("ADMIN_NAME", "ADMIN_PASSWORD", database, role)
}

// A member can only be removed by one of a higher rank, so a new admin from ADMIN_NAME outranks all
// who are here, and any admin who's later added by a route.
fn new_admin_rank() -> Int {
  var highest = Role.admin.rank
  for member in database.members().list().items { highest = max(highest, member.role) }
  highest + 1
}

data MemberView is Json { id: Text, name: Text, role: Role }

fn view(member: members.Member) -> MemberView {
  MemberView { id: member.id, name: member.name, role: access.role_with_rank(member.role) }
}

// server/members limits the rate of logins itself.
fn log_in(_: Anyone<NoLimit>, request: Request) -> Response {
  members.log_in(request, members.login_in(request, "name"), database, (_, member) => {
    http.json_of(200, view(member))
  })
}

fn log_out(caller: Clerk, request: Request) -> Response {
  members.log_out(request, caller, database)
}

data Passwords is Json { old_password: account.Password, new_password: account.Password }

fn change_password(caller: Clerk, request: Request, sent: Passwords) -> Response {
  members.new_password(
    request,
    caller,
    sent.old_password,
    sent.new_password,
    database,
    (_, member) => { http.json_of(200, view(member)) },
  )
}

data MemberList is Json { members: List<MemberView> }

fn list(_: Admin) -> MemberList {
  MemberList { members: database.members().list().items.map(view) }
}

data NewMember is Json { name: Text, password: Text, role: Role }

fn add(admin: Admin, request: Request, new: NewMember) -> Response {
  password = members.hash_password(new.password, database)
  database.write(request, admin, (_, tx) => {
    member = members.add_account(edit tx, new.name, password, database)
    members.set_role(edit tx, member.id, new.role.rank, members.as_staff(admin), database)
    Created(MemberView { id: member.id, name: member.name, role: new.role }).respond()
  })
}

// What they uploaded and decided stays.
fn remove(admin: Admin, request: Request, id: Str) -> Response {
  database.write(request, admin, (_, tx) => {
    members.remove_account(edit tx, id, members.as_staff(admin), database)
    http.empty(204)
  })
}
