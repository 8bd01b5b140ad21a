// The routes for logging in, and for managing people. Nobody signs up by themselves.
import error
import json { Json }
import settings
import server/account { Password }
import server/http { Anyone, Created, NoLimit, Reply, Request, Response, SignedIn }
import server/members { Member }
import server/verbs { Verbs }
import ./access { Admin, Role }
import ./state { database }

pub fn add_routes(edit router: http.Router<Text>) {
  router.write("POST /logout", log_out)
  router.read("GET /people", list)
  router.write("PATCH /people/:id", change)

  // These hash a password, so they get a longer time limit.
  router.with(members.slow, group => {
    group.write("POST /login", log_in)
    group.write("PUT /me/password", change_password)
    group.write("POST /people", add)
  })
}

data Person is Json { id: Text, name: Text, role: Role, disabled: Bool }

fn person(member: Member) -> Person {
  Person {
    id: member.id,
    name: member.name,
    role: access.role_with(member.role),
    disabled: member.disabled,
  }
}

// server/members limits the rate of logins itself.
fn log_in(_: Anyone<NoLimit>, request: Request) -> Response {
  login = members.login_in(request, "name")
  members.log_in(request, login, database, (_, member) => http.json_of(200, person(member)))
}

fn log_out(caller: SignedIn<Text>, request: Request) -> Response {
  members.log_out(request, caller, database)
}

data Passwords is Json { old_password: Password, new_password: Password }

fn change_password(caller: SignedIn<Text>, request: Request, sent: Passwords) -> Response {
  members.new_password(
    request,
    caller,
    sent.old_password,
    sent.new_password,
    database,
    (_, member) => { http.json_of(200, person(member)) },
  )
}

data People is Json { people: List<Person> }

// Everyone may see who their colleagues are, since a claim's history names people by id.
fn list(_: SignedIn<Text>) -> People {
  People { people: database.members().list().items.map(member => person(member)) }
}

data NewPerson is Json { name: Text, password: Text, role: Role }

fn add(admin: Admin, request: Request, new: NewPerson) -> Response {
  hash = members.hash_password(new.password, database)
  database.write(request, admin, (_, tx) => {
    id = members.add_account(edit tx, new.name, hash, database).id
    members.set_role(edit tx, id, new.role.rank, members.as_staff(admin), database)
    Created(person(error.found(tx.members.get(id)))).respond()
  })
}

data PersonChange is Json { role: Role?, disabled: Bool? }

// The one person who may change other admins. It's settled as the server starts and isn't saved, so
// only the operator can choose another.
pub data HeadAdmin { id: Text? }

pub fn find_head_admin() -> HeadAdmin {
  // `by_name` would miss someone who logs in by an email address, since none is ever confirmed.
  if settings.text("ADMIN_NAME") is some(name)
      and database.members().any_by_name(name) is some(member)
      and member.role == Role.admin.rank
      and not member.disabled {
    HeadAdmin { id: member.id }
  } else {
    HeadAdmin { id: none }
  }
}

// `as_staff` refuses a change to any admin. Only the head admin gets past that, and never to change
// themselves, so there's always an enabled admin.
fn permission_to_change(admin: Admin, id: Str) -> members.Permission {
  head = settings.Given<HeadAdmin>.get().id
  if head == admin.id and head != id { members.allowed_by_app() } else { members.as_staff(admin) }
}

fn change(admin: Admin, request: Request, id: Str, wanted: PersonChange) -> Response {
  database.write(request, admin, (_, tx) => {
    permission = permission_to_change(admin, id)
    if wanted.disabled == true { members.disable(edit tx, id, permission, database) }
    if wanted.disabled == false { members.enable(edit tx, id, permission, database) }
    if wanted.role is some(role) {
      members.set_role(edit tx, id, role.rank, permission, database)
    }

    http.json_of(200, person(error.found(tx.members.get(id))))
  })
}
