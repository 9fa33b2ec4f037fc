// Accounts and sessions. Nobody can sign up by themselves, since the prices belong to the firm.
import error
import json { Json }
import server/account { Password }
import server/http { Anyone, Created, NoLimit, Reply, Request, Response, SignedIn }
import server/members { Member }
import server/verbs { Verbs }
import ./access { Admin, Role }
import ./paging { Page, PageQuery }
import ./state { database }

pub fn add_routes(edit router: http.Router<Text>) {
  router.write("POST /logout", log_out)
  router.read("GET /members", list)
  router.write("PUT /members/:id/access", set_access)

  // These hash a password, so they get a longer time limit.
  router.with(members.slow, group => {
    group.write("POST /login", log_in)
    group.write("POST /password", change_password)
    group.write("POST /members", add)
    group.write("PUT /members/:id/password", reset_password)
  })
}

data MemberReply is Json { id: Text, name: Text, role: Role, disabled: Bool }

fn describe(member: Member) -> MemberReply {
  role = Role.of_rank(member.role)
  MemberReply { id: member.id, name: member.name, role, disabled: member.disabled }
}

// server/members limits the attempts itself.
fn log_in(_: Anyone<NoLimit>, request: Request) -> Response {
  login = members.login_in(request, "name")
  members.log_in(request, login, database, (_, member) => http.json_of(200, describe(member)))
}

fn log_out(caller: SignedIn<Text>, request: Request) -> Response {
  members.log_out(request, caller, database)
}

data PasswordChange is Json { password: Password, new_password: Password }

fn change_password(caller: SignedIn<Text>, request: Request, change: PasswordChange) -> Response {
  members.new_password(
    request,
    caller,
    change.password,
    change.new_password,
    database,
    (_, member) => { http.json_of(200, describe(member)) },
  )
}

fn list(_: Admin, wanted: PageQuery) -> Page<MemberReply> {
  page = database.members().list(wanted.cursor, wanted.limit)
  Page { items: page.items.map(describe), next: page.next }
}

data NewMember is Json { name: Text, password: Text, role: Role }

fn add(admin: Admin, request: Request, new: NewMember) -> Response {
  hash = members.hash_password(new.password, database)
  database.write(request, admin, (_, tx) => {
    member = members.add_account(edit tx, new.name, hash, database)
    members.set_role(edit tx, member.id, new.role.rank, members.as_staff(admin), database)
    Created(describe(error.found(tx.members.get(member.id)))).respond()
  })
}

data Access is Json { role: Role, disabled: Bool }

// Someone who leaves is disabled and not removed, so that releases go on naming them.
fn set_access(admin: Admin, request: Request, id: Str, wanted: Access) -> Response {
  database.write(request, admin, (_, tx) => {
    // `as_staff` wouldn't cover admins. The store has just checked that the caller is still one.
    permission = members.allowed_by_app()
    if wanted.disabled {
      members.disable(edit tx, id, permission, database)
    } else {
      members.enable(edit tx, id, permission, database)
    }

    members.set_role(edit tx, id, wanted.role.rank, permission, database)
    if not access.has_enabled_admin(tx.members) {
      fail error.conflict("That would leave no enabled admin.", code: "last_admin")
    }

    http.json_of(200, describe(error.found(tx.members.get(id))))
  })
}

data NewPassword is Json { password: Text }

// `as_staff` refuses this for anyone who is an admin.
fn reset_password(admin: Admin, request: Request, id: Str, new: NewPassword) -> Response {
  hash = members.hash_password(new.password, database)
  database.write(request, admin, (_, tx) => {
    members.set_password(edit tx, id, hash, members.as_staff(admin), database)
    http.empty(204)
  })
}
