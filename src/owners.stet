// The routes by which owners see and delete their files.
import json { Json }
import server/http { Request, Response, SignedIn }
import server/verbs { Verbs }
import ./access
import ./state { database }
import ./views { FileView }

pub fn add_routes(edit router: http.Router<Text>) {
  router.read("GET /files", list)
  router.read("GET /files/:id", show)
  router.write("DELETE /files/:id", delete)
}

type PageSize = Int where 1 <= it <= 1_000
data Paging is http.Query { from: Text = "", limit: PageSize = 100 }
data FilePage is Json { files: List<FileView>, next: Text? }

fn list(caller: SignedIn<Text>, request: Request, paging: Paging) -> FilePage {
  now = Clock.now()
  database.read(request, state => {
    own = state.files.all_with_key(it => it.owner, caller.id)
    page = own.page(paging.from, paging.limit, (id, file) => {
      if access.is_own(file, caller.id, now) { some(FileView(state, id, file, now)) } else { none }
    })

    FilePage { files: page.items, next: page.next }
  })
}

fn show(caller: SignedIn<Text>, request: Request, id: Str) -> FileView {
  now = Clock.now()
  database.read(
    request,
    state => FileView(state, id, access.own_file(state, caller.id, id, now), now),
  )
}

// This is also how an offer is declined.
fn delete(caller: SignedIn<Text>, request: Request, id: Str) -> Response {
  database.write(request, caller, (state, tx) => {
    _ = access.own_file(state, tx.user_id, id, tx.now)
    state.remove_file(id)
    http.empty(204)
  })
}
