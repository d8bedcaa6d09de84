// The routes for builds. A build is one full data file, under a name that its uploader chooses.
import error
import json { Json }
import server/http { Anyone, Created, Reply, Request, SignedIn }
import server/saved_state { Database }
import server/verbs { Verbs }
import ./downloads
import ./queries { PageQuery }
import ./state { database, Build, BuildName, State }
import ./uploads { Saved }

pub fn add_routes(edit router: http.Router<Text>) {
  router.read("GET /builds", list)
  router.read("GET /builds/:name", show)
  router.stream_with_access("GET /builds/:name/file", download)
  router.with(uploads.options, group => group.write_stream("PUT /builds/:name", upload))
}

data BuildView is Json { name: Text, bytes: Int, sha256: Text, is_withdrawn: Bool }

fn view(name: Str, build: Build) -> BuildView {
  BuildView {
    name,
    bytes: build.file.size,
    sha256: build.file.sha256,
    is_withdrawn: build.is_withdrawn,
  }
}

data BuildPage { builds: List<BuildView>, next: Text? }
BuildPage is Json { writes_null = true }

fn list(_: SignedIn<Text>, request: Request, query: PageQuery) -> BuildPage {
  database.read(request, state => {
    page = state.builds.all().page(query.cursor, query.limit, (name, build) => view(name, build))
    BuildPage { builds: page.items, next: page.next }
  })
}

fn show(_: SignedIn<Text>, name: BuildName) -> BuildView {
  view(name, error.found(database.state().builds.get(name)))
}

fn download(_: Anyone<http.NoLimit>, edit out: http.Stream, name: BuildName, request: Request) {
  // What's sent is the file of the build that was asked for, and it isn't withdrawn or marked.
  claim before downloads.send(_, sent, _, _) {
    last Database<State>.state(_) returned state
      and state.builds.row(name) == Build { file: sent.file, is_withdrawn: false }
      and not state.has_mark(sent.file)
  }

  look = {
    state = database.state()
    state.look_for_download(state.available_build(name).file)
  }

  downloads.send(request, look, "{name}.data", edit out)
}

// Sending the same bytes again succeeds, so a build machine can retry without harm.
fn upload(caller: SignedIn<Text>, edit out: http.Stream, name: BuildName, request: Request) {
  uploads.receive(caller, request, edit out, (state, _, file) => {
    if state.builds.get(name) is some(stored) {
      if stored.file.sha256 != file.sha256 {
        fail error.conflict("a different build has that name", code: "build_differs")
      }

      return Saved { file: stored.file, response: http.json_of(200, view(name, stored)) }
    }

    error.check(file.size > 0, "a build can't be empty", code: "empty_build")
    build = Build { file }
    state.builds.insert(name, build)
    state.loose_files.remove(file.name)
    Saved { file, response: Created(view(name, build)).respond() }
  })
}
