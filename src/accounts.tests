import server/scenarios { anonymous }
import ./scenes { login_of, new_member, with_server }

with scenarios

test "only an administrator adds and removes members" {
  with_server(() => {
    (boss, ann) = (scenes.log_in("boss"), new_member("ann"))
    expect anonymous().post("/members", login_of("bo")).status() == 401
    expect ann.post("/members", login_of("bo")).status() == 403
    expect boss.post("/members", login_of("ann")).status() == 409
    expect ann.delete("/members/boss").status() == 403

    expect boss.delete("/members/ann").status() == 204
    expect ann.post("/logout", "").status() == 401
    expect anonymous().post("/login", login_of("ann")).status() == 401
  })
}

test "a member replaces the password that they were given" {
  with_server(() => {
    change = `{"old_password":"ann password","new_password":"only ann knows"}`
    expect new_member("ann").post("/password", change).status() == 200
    expect anonymous().post("/login", login_of("ann")).status() == 401
    expect anonymous().post("/login", `{"name":"ann","password":"only ann knows"}`).status() == 200
  })
}
