import server/scenarios
import ./scenes { ask, log_in, new_member, with_server }

with scenarios

test "members page through their own files, and can't touch another's" {
  with_server(() => {
    (ann, bo) = (new_member("ann"), new_member("bo"))
    ids = [1, 2, 3].map(size => ask(ann, size, days: 1).text_at("id"))
    page = ann.get("/files?limit=2")
    expect page.int_at("files.size") == 2
    expect ann.get("/files?from={page.text_at("next")}").text_at("files.0.id") == ids[2]

    for other in [bo, log_in("boss")] {
      expect other.get("/files").int_at("files.size") == 0
      expect other.get("/files/{ids[0]}").status() == 404
      expect other.delete("/files/{ids[0]}").status() == 404
    }
  })
}
