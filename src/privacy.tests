// Members share a disk, so they can tell how large each other's files are, when their guarantees
// end and how they rank. These tests play a scene twice, and fail if any reply tells them more.
import server/scenarios { anonymous, Reply, TestClient }
import server/two_worlds
import ./scenes { ask, extend, log_in, new_member, reserve, resize, send, store, with_server }

with scenarios

type Status = offered | guaranteed | lingering

// Whoever has a file's id may download it, and `two_worlds` hands the outsiders every id. This
// header turns their downloads into 412s, and no other route reads it.
fn without_downloads(member: TestClient) -> TestClient { member.with_header("if-match", `"none"`) }

// `two_worlds` needs a reply, so this returns the offer, even if it then takes it up.
fn make_secret(owner: TestClient, name: Text, contents: Str, status: Status) -> Reply {
  offer = ask(owner, contents.size, days: 1, name: name)
  if status != :offered {
    expect send(owner, offer.text_at("id"), contents).status() == 200
  }

  offer
}

test "no reply to anyone else depends on a file's name, its contents or whose it is" {
  set_time_limit(120s)
  status = each(Status.all)
  two_worlds.run(with_server, worlds => {
    (ann, bob, cy, boss) = (new_member("ann"), new_member("bob"), new_member("cy"), log_in("boss"))

    // Bob has a file on each side of it in the queue.
    _ = store(bob, size: 10, days: 1)
    _ = worlds.secretly_either(
      owner: ann,
      outsiders: [without_downloads(bob), without_downloads(boss), anonymous()],
      () => make_secret(ann, "layoffs.csv", "north", status),
      () => make_secret(cy, "q1.csv", "south", status),
    )
    _ = store(bob, size: 10, days: 1)
    if status == :lingering { scenarios.move_clock(48h) }
    for outsider in [bob, boss, anonymous()] { _ = reserve(outsider, 10, 5, 6) }
    worlds.also_get(["/next-to-go?limit=1", "/next-to-go?limit=2", "/files?limit=1"])
  })
}

// Both worlds above have the same ids, so they wouldn't notice one that got out.
test "no reply to anyone else has a file's id" {
  with_server(() => {
    (ann, bob, boss) = (new_member("ann"), new_member("bob"), log_in("boss"))
    (first, hidden, last) = (store(bob, 10, 1), store(ann, 10, 1), store(bob, 10, 1))
    scenarios.move_clock(48h)
    secrets = [hidden, store(ann, 10, 1), ask(ann, 10, 1).text_at("id")]
    expect secrets.all(id => ann.get("/files").contains(id))

    for outsider in [bob, boss, anonymous()] {
      var replies: List<Reply> = [
        ask(outsider, 100, 1),
        extend(outsider, first, days: 9),
        resize(outsider, 1),
        reserve(outsider, 100, 3, 3),
      ]
      for (method, pattern) in scenarios.served_routes() {
        if method != "GET" { continue }
        for path in scenarios.fill_in_path(pattern, [first, last]) {
          for query in ["", "?limit=1", "?limit=1&from={first}"] {
            replies.push(outsider.get(path + query))
          }
        }
      }

      expect replies.any(reply => reply.contains("queue_length")) == (outsider.name != "guest")
      expect replies.all(reply => secrets.all(id => not reply.contains(id)))
    }
  })
}

// Ids sort by when they were made, so a place among ties could tell part of one.
test "a hidden file's place among the holders doesn't depend on its id" {
  hidden_at = each(0..3)
  with_server(() => {
    (ann, bob) = (new_member("ann"), new_member("bob"))
    for i in 0..3 {
      _ = store(if i == hidden_at { ann } else { bob }, size: 10, days: 1)
    }

    expect bob.get("/holders").json_at("holders.2.id") == "null"
  })
}
