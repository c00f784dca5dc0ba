// Accounts. An administrator makes them, since any member can take up the disk.
import error
import json { Json }
import server/account { Password }
import server/http { Anyone, NoLimit, Request, Response, SignedIn, Staff }
import server/members
import server/verbs { Verbs }
import ./state { database }

pub fn add_routes(edit router: http.Router<Text>) {
  router.write("POST /logout", log_out)
  router.write("DELETE /members/:name", remove_member)

  // These hash a password, so they get a longer time limit.
  router.with(members.slow, group => {
    group.write("POST /members", add_member)
    group.write("POST /login", log_in)
    group.write("POST /password", change_password)
  })
}

data NewMember is Json { name: Text, password: Text }

fn add_member(admin: Staff<Text>, request: Request, new: NewMember) -> Response {
  hash = members.hash_password(new.password, database)
  database.write(request, admin, (_, tx) => {
    members.add_account(edit tx, new.name, hash, database).to_member().to_response(201)
  })
}

// Their files stay, since only an owner can end a guarantee.
fn remove_member(admin: Staff<Text>, request: Request, name: Str) -> Response {
  database.write(request, admin, (_, tx) => {
    // `by_name` skips a name with an @ until that address is confirmed, which none is here.
    member = error.found(tx.members.any_by_name(name))
    members.remove_account(edit tx, member.id, members.as_staff(admin), database)
    http.empty(204)
  })
}

// server/members limits the rate of logins itself.
fn log_in(_: Anyone<NoLimit>, request: Request) -> Response {
  members.log_in_by_name(request, database)
}

fn log_out(caller: SignedIn<Text>, request: Request) -> Response {
  members.log_out(request, caller, database)
}

data PasswordChange is Json { old_password: Password, new_password: Password }

fn change_password(caller: SignedIn<Text>, request: Request, change: PasswordChange) -> Response {
  PasswordChange { old_password, new_password } = change
  members.new_password(request, caller, old_password, new_password, database, (_, member) => {
    member.to_response()
  })
}
