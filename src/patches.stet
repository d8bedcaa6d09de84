// The routes for patches. A patch leads from one stored build to another.
import error
import json { Json }
import server/http { Accepted, Anyone, Reply, Request, SignedIn, Staff }
import server/saved_state { Database }
import server/verbs { Verbs }
import ./downloads
import ./game_files
import ./queries { PageQuery }
import ./state { database, BuildName, Patch, State }
import ./uploads { Saved }
import ./verification

pub fn add_routes(edit router: http.Router<Text>) {
  router.read("GET /patches", list)
  router.read("GET /patches/:id", show)
  router.write("DELETE /patches/:id", delete)
  router.stream_with_access("GET /patches/:id/file", download)
  router.with(uploads.options, group => group.write_stream("POST /patches", upload))
}

data PatchView is Json {
  id: Text,
  from: Text,
  to: Text,
  bytes: Int,
  sha256: Text,
  status: Text,
  flaw: Text?,
  shift_bytes: Int?,
}

fn view(id: Str, patch: Patch) -> PatchView {
  (status, flaw) = match patch.status {
    :pending => ("pending", none)
    :verified => ("verified", none)
    :rejected(flaw) => ("rejected", some(flaw.message()))
  }

  file = patch.file
  PatchView {
    id,
    from: patch.from,
    to: patch.to,
    bytes: file.size,
    sha256: file.sha256,
    status,
    flaw,
    shift_bytes: patch.shift,
  }
}

data PatchPage { patches: List<PatchView>, next: Text? }
PatchPage is Json { writes_null = true }

fn list(_: SignedIn<Text>, request: Request, query: PageQuery) -> PatchPage {
  database.read(request, state => {
    page = state.patches.all().page(query.cursor, query.limit, (id, patch) => view(id, patch))
    PatchPage { patches: page.items, next: page.next }
  })
}

fn show(_: SignedIn<Text>, id: Str) -> PatchView {
  view(id, error.found(database.state().patches.get(id)))
}

fn download(_: Anyone<http.NoLimit>, edit out: http.Stream, id: Str, request: Request) {
  // What's sent is the file of the patch that was asked for, and players may have it.
  claim before downloads.send(_, sent, _, _) {
    last Database<State>.state(_) returned state
      and state.patches.row(id) is some(stored)
      and stored.file == sent.file
      and stored.status is :verified
      and state.builds.row(stored.to)?.is_withdrawn == false
      and not state.has_mark(sent.file)
  }

  (look, name) = {
    state = database.state()
    patch = state.offered_patch(id)
    (state.look_for_download(patch.file), "{patch.from}-to-{patch.to}.patch")
  }

  downloads.send(request, look, name, edit out) catch e {
    _ = database.state().offered_patch(id)  // If it has just been deleted, that's the answer.
    fail e
  }
}

data Ends is http.Query { from: BuildName, to: BuildName }

fn check_ends(state: State, ends: Ends) {
  error.check(ends.from != ends.to, "a patch has to lead to another build", code: "same_build")
  if not (state.builds.has(ends.from) and state.builds.has(ends.to)) {
    fail error.conflict("upload both builds before their patch", code: "unknown_build")
  }
}

// Sending the same patch again returns the stored one, so a build machine can retry without harm.
fn upload(caller: SignedIn<Text>, edit out: http.Stream, ends: Ends, request: Request) {
  check_ends(database.state(), ends)  // so that a mistake is refused before the body is read
  uploads.receive(caller, request, edit out, (state, tx, file) => {
    check_ends(state, ends)
    key = (ends.from, ends.to, file.sha256)
    if state.patches.find(it => it.contents, key) is some((id, stored)) {
      return Saved { file: stored.file, response: http.json_of(200, view(id, stored)) }
    }

    new_id = tx.new_id()
    patch = Patch(ends.from, ends.to, file)
    state.patches.insert(new_id, patch)
    state.loose_files.remove(file.name)
    verification.request(edit tx, new_id)
    Saved { file, response: Accepted(view(new_id, patch)).respond() }
  })
}

fn delete(caller: Staff<Text>, id: Str) {
  file = database.change(caller, (state, tx) => {
    patch = error.found(state.patches.get(id))
    state.patches.remove(id)
    state.let_go_of_file(patch.file.name, tx.now)
    patch.file
  })

  game_files.folder().discard(file.name)
}
