// The routes for builds. A build is one full data file, under a name that its uploader chooses.
import error
import json { Json }
import server/attachments
import server/http { Created, Reply, Request, SignedIn }
import server/rules
import server/verbs { Verbs }
import ./state { database, file_owner, max_file_bytes, Build, BuildName }

// A route that streams in a build or a patch.
pub const upload_options: http.Options = http.Options {
  max_body: max_file_bytes,
  stream_body: true,
  time_limit: 24h,
}

pub fn add_routes(edit router: http.Router<Text>) {
  router.with(upload_options, group => group.write_stream("PUT /builds/:name", upload))
}

data BuildView is Json { name: Text, bytes: Int, sha256: Text }

fn view(name: Str, build: Build) -> BuildView {
  BuildView { name, bytes: build.file.blob.size, sha256: build.file.sha256 }
}

// Sending the same bytes again succeeds, so a build machine can retry without harm.
fn upload(caller: SignedIn<Text>, edit out: http.Stream, name: BuildName, request: Request) {
  attachments.receive(
    request,
    rules.caller(caller),
    database.upload_folder(),
    max_file_bytes,
    edit out,
    database,
    (_, _) => file_owner,
    (state, _, file) => {
      if state.builds.get(name) is some(stored) {
        if stored.file.sha256 != file.sha256 {
          fail error.conflict("a different build has that name", code: "build_differs")
        }

        return http.json_of(200, view(name, stored))
      }

      build = Build { file }
      state.builds.insert(name, build)
      Created(view(name, build)).respond()
    },
  )
}
