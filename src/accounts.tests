import json
import server/scenarios { anonymous, as_user, TestClient }
import ./connections { send_last_byte, stall_upload }
import ./scenes { login_of, new_member, with_server }

with scenarios

test "only an administrator adds and removes members" {
  with_server(() => {
    (boss, ann) = (scenes.log_in("boss"), new_member("ann"))
    expect anonymous().post("/members", login_of("bob")).status() == 401
    expect ann.post("/members", login_of("bob")).status() == 403
    expect boss.post("/members", login_of("ann")).status() == 409
    expect ann.delete("/members/boss").status() == 403

    expect boss.delete("/members/ann").status() == 204
    expect ann.post("/logout", "").status() == 401
    expect anonymous().post("/login", login_of("ann")).status() == 401
  })
}

test "a member replaces the password that they were given" {
  with_server(() => {
    change = `{"old_password":"ann password","new_password":"only ann knows"}`
    expect new_member("ann").post("/password", change).status() == 200
    expect anonymous().post("/login", login_of("ann")).status() == 401
    expect anonymous().post("/login", `{"name":"ann","password":"only ann knows"}`).status() == 200
  })
}

test "a wrong old password changes nothing" {
  with_server(() => {
    ann = new_member("ann")
    refusal =
      ann.post("/password", `{"old_password":"a wrong guess","new_password":"only ann knows"}`)
    expect refusal.status() == 403 and refusal.text_at("error") == "bad_password"

    expect is_signed_in(ann)
    expect anonymous().post("/login", login_of("ann")).status() == 200
    expect anonymous().post("/login", `{"name":"ann","password":"only ann knows"}`).status() == 401
  })
}

test "the administrator can't be removed" {
  with_server(() => {
    boss = scenes.log_in("boss")
    refusal = boss.delete("/members/boss")
    expect refusal.status() == 403 and refusal.text_at("error") == "outranked"
    expect is_signed_in(boss)
  })
}

fn remove(admin: TestClient, name: Str) -> Int {
  admin.delete("/members/{name.percent_encode()}").status()
}

test "a member who is named by an email address can be shut out, and their file stays" {
  with_server(() => {
    (boss, ann, bob) = (scenes.log_in("boss"), new_member("ann"), new_member("bob@example.com"))
    id = scenes.store(bob, size: 10, days: 5)
    scenarios.kill()
    scenarios.start([])

    expect ann.delete("/members/bob@example.com").status() == 403
    expect boss.delete("/members/bob@example.com").status() == 204
    expect boss.delete("/members/bob@example.com").status() == 404
    expect bob.get("/files").status() == 401
    expect anonymous().post("/login", login_of("bob@example.com")).status() == 401
    expect ann.get("/files/{id}/content").body == "x".repeat(10)
    expect boss.post("/members", login_of("bob@example.com")).status() == 201
  })
}

test "a member is removed by their percent-encoded name" {
  with_server(() => {
    boss = scenes.log_in("boss")
    for name in ["Bob.Smith@corp.example", "bob@corp", "bob+x@example.com", "Bob Smith"] {
      expect boss.post("/members", login_of(name)).status() == 201
      expect remove(boss, name) == 204
    }

    expect remove(boss, "nobody@example.com") == 404
  })
}

// Texts that a name, an address or a path might treat specially.
fn odd_pieces() -> List<Text> {
  ascii = List.filled_by(95, i => "{Char(u8(32 + i))}")
  ascii + ["..", "%2F", "%40", "É", "İ", "ß", "ς", "売", "x".repeat(50), "x".repeat(64)]
}

test "anyone whom the administrator can add, the administrator can shut out" {
  set_time_limit(120s)
  shape = each("_", "a_b", "_@example.com", "Bob@a_b.example")
  with_server(() => {
    boss = scenes.log_in("boss")
    var added = 0
    for piece in odd_pieces() {
      name = shape.replace("_", piece)
      login = json.object().put("name", name).put("password", "a long password").finish()
      answer = boss.post("/members", login)
      if answer.status() == 400 and answer.text_at("error") == "bad_name" { continue }
      expect (name, answer.status()) == (name, 201)
      added += 1

      member = as_user("member").with_login(anonymous().post("/login", login))
      expect (name, remove(boss, name)) == (name, 204)
      expect (name, member.get("/files").status()) == (name, 401)
      expect (name, anonymous().post("/login", login).status()) == (name, 401)
    }

    expect added >= 100
  })
}

test "an upload outlasts 100 more logins, and logging out ends just that session" {
  with_server(() => {
    first = new_member("ann")
    id = scenes.ask(first, size: 50, days: 1).text_at("id")
    stall_upload("upload", first, id, size: 50)
    later = List.filled_by(100, _ => scenes.log_in("ann"))
    expect send_last_byte("upload") == "HTTP/1.1 200 OK"

    expect first.get("/files").status() == 200
    expect first.post("/logout", "").status() == 204
    expect first.get("/files").status() == 401
    expect later[99].get("/files").status() == 200
  })
}

fn is_signed_in(session: TestClient) -> Bool { session.get("/files").status() == 200 }

test "a member keeps 1,000 sessions, and each login beyond that ends one that's been left idle" {
  set_time_limit(120s)
  in_use_every = each(2, 100)
  with_server(() => {
    (bob, oldest) = (new_member("bob"), new_member("ann"))
    sessions = [oldest] + List.filled_by(999, _ => scenes.log_in("ann"))
    expect sessions.count(is_signed_in) == 1_000

    scenarios.wait(1h)
    in_use = List.filled_by(1_000 / in_use_every, i => copy sessions[i * in_use_every])
    expect in_use.all(is_signed_in)
    later = List.filled_by(20, _ => scenes.log_in("ann"))
    expect in_use.all(is_signed_in) and later.all(is_signed_in) and is_signed_in(bob)
    expect sessions.count(is_signed_in) == 980
  })
}

test "a session lasts 30 days from its login, whether or not it's used" {
  with_server(() => {
    (busy, idle) = (new_member("ann"), scenes.log_in("ann"))
    for _ in 0..29 {
      scenarios.move_clock(24h)
      expect is_signed_in(busy)
    }

    scenarios.move_clock(23h + 59m)
    expect is_signed_in(busy) and is_signed_in(idle)
    scenarios.move_clock(1m)
    expect not is_signed_in(busy) and not is_signed_in(idle)
  })
}

test "a new password or a removal ends all of a member's sessions" {
  is_removed = each(false, true)
  with_server(() => {
    sessions = [new_member("ann")] + List.filled_by(50, _ => scenes.log_in("ann"))
    expect sessions.all(is_signed_in)
    if is_removed {
      expect remove(scenes.log_in("boss"), "ann") == 204
    } else {
      change = `{"old_password":"ann password","new_password":"only ann knows"}`
      expect sessions[0].post("/password", change).status() == 200
    }

    expect not sessions.any(is_signed_in)
  })
}

test "a removed member's file keeps its guarantee" {
  with_server(() => {
    id = scenes.store(new_member("ann"), size: 5, days: 3)
    expect scenes.log_in("boss").delete("/members/ann").status() == 204
    scenarios.move_clock(72h)
    namesake = new_member("ann")
    expect namesake.delete("/files/{id}").status() == 404
    expect namesake.get("/files/{id}/content").status() == 200
  })
}
