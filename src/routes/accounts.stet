// Staff accounts. Nobody signs up by themselves, since any account can read every application.
import error
import json { Json }
import server/account { Password }
import server/http { Anyone, Created, NoLimit, Reply, Request, Response, SignedIn, Staff }
import server/members
import server/verbs { Verbs }
import /src/state { database, Role }

pub fn add_routes(edit router: http.Router<Text>) {
  router.write("POST /logout", log_out)
  router.read("GET /staff", list)
  router.write("POST /staff/:id/disable", disable)

  // Hashing a password needs a longer time limit.
  router.with(members.slow, group => {
    group.write("POST /login", log_in)
    group.write("POST /password", change_password)
    group.write("POST /staff", add)
    group.write("POST /staff/:id/restore", restore)
  })
}

// server/members limits wrong guesses itself.
fn log_in(_: Anyone<NoLimit>, request: Request) -> Response {
  members.log_in_by_name(request, database)
}

fn log_out(caller: SignedIn<Text>, request: Request) -> Response {
  members.log_out(request, caller, database)
}

data PasswordChange is Json { old_password: Password, password: Password }

fn change_password(caller: SignedIn<Text>, request: Request, sent: PasswordChange) -> Response {
  members.new_password(request, caller, sent.old_password, sent.password, database, (_, member) => {
    member.to_response()
  })
}

data Person is Json { id: Text, name: Text, role: Role, disabled: Bool }
data People is Json { staff: List<Person> }

fn list(_: Staff<Text>) -> People {
  People {
    staff: database.members().list().items.map(member => Person {
      id: member.id,
      name: member.name,
      role: Role.all.first_where(role => role.rank == member.role) else panic("an unknown role"),
      disabled: member.disabled,
    }),
  }
}

data NewPerson is Json { name: Text, password: Text, role: Role }

fn add(caller: Staff<Text>, request: Request, new: NewPerson) -> Response {
  // Nobody outranks a head, so nobody could ever disable this account.
  if new.role is :head { fail error.forbidden() }

  hash = members.hash_password(new.password, database)
  database.write(request, caller, (_, tx) => {
    member = members.add_account(edit tx, new.name, hash, database)
    members.set_role(edit tx, member.id, new.role.rank, members.as_staff(caller), database)
    Created(Person { id: member.id, name: member.name, role: new.role, disabled: false }).respond()
  })
}

fn disable(caller: Staff<Text>, request: Request, id: Str) -> Response {
  database.write(request, caller, (_, tx) => {
    members.disable(edit tx, id, members.as_staff(caller), database)
    http.empty(204)
  })
}

data NewPassword is Json { password: Text }

// Lets someone back in who was disabled, or who forgot their password.
fn restore(caller: Staff<Text>, request: Request, id: Str, new: NewPassword) -> Response {
  hash = members.hash_password(new.password, database)
  database.write(request, caller, (_, tx) => {
    members.set_password(edit tx, id, hash, members.as_staff(caller), database)
    members.enable(edit tx, id, members.as_staff(caller), database)
    http.empty(204)
  })
}
