import server/scenarios
import ./scenes { ask, log_in, new_member, send, with_server }

with scenarios

test "members page through their own files, and can't touch another's" {
  with_server(() => {
    (ann, bob) = (new_member("ann"), new_member("bob"))
    ids = [1, 2, 3].map(size => ask(ann, size, days: 1).text_at("id"))
    page = ann.get("/files?limit=2")
    expect page.int_at("files.size") == 2
    expect ann.get("/files?from={page.text_at("next")}").text_at("files.0.id") == ids[2]

    for other in [bob, log_in("boss")] {
      expect other.get("/files").int_at("files.size") == 0
      expect other.get("/files/{ids[0]}").status() == 404
      expect other.delete("/files/{ids[0]}").status() == 404
    }
  })
}

test "a page has 1 to 1,000 files, and the next to go have no such maximum" {
  with_server(() => {
    ann = new_member("ann")
    for path in ["/files?limit=0", "/files?limit=1001", "/next-to-go?limit=0"] {
      expect ann.get(path).status() == 400
    }

    for path in ["/files?limit=1000", "/next-to-go?limit=1001"] {
      expect ann.get(path).status() == 200
    }
  })
}

test "a file shows its deadline until it's uploaded, and its hash from then on" {
  with_server(() => {
    ann = new_member("ann")
    offer = ask(ann, size: 11, days: 1)
    expect offer.contains("upload_by") and not offer.contains("sha256")

    hash = "14faacbfb576004b85adda249168d32ba964ea8d5f6f722827721a876f541296"
    uploaded = send(ann, offer.text_at("id"), "north,12345")
    expect uploaded.text_at("sha256") == hash and not uploaded.contains("upload_by")

    scenarios.move_clock(48h)
    expect ann.get("/next-to-go").text_at("yours.0.file.sha256") == hash
  })
}
