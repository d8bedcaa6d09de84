// The job that tests each uploaded patch against the stored builds.
import error
import tasks
import server/attachments
import server/blobs
import server/http
import server/jobs
import server/saved_state { Tx }
import ./state { database, State }
import ./verifier { FileRole, Flaw, PatchFiles }

// A job holds a patch's id.
data Verifications {}
Verifications is jobs.Queue { name = "verifications" }

// Call this in the change that saves the patch, so that a crash can't leave it untested.
pub fn request(edit tx: Tx, patch_id: Str) { Verifications {}.add(edit tx, tx.user_id, patch_id) }

// The time that a test takes grows with its files. It only fails if one of them can't be read, so
// it's tried until an operator has mended that.
const options: jobs.Options = jobs.Options {
  give_up: :not_ever,
  max_concurrent: 4,
  try_timeout: forever,
  limits: tasks.Limits { cpu: :total(forever) },
}

pub fn run_in_background(edit router: http.Router<Text>) {
  router.background(() => Verifications {}.run(database, :exact, verify, save, options))
}

type StoredFiles { patch: attachments.File, source: attachments.File, target: attachments.File }

StoredFiles is PatchFiles {
  fn read(self, role: FileRole, at: Size, count: Size) -> PatchFiles.read {
    file = match role {
      :patch => @patch
      :source => @source
      :target => @target
    }

    :ok(read_part(file, at, count) catch e { return :failed(e) })
  }
}

fn read_part(file: attachments.File, at: Size, count: Size) -> List<u8> {
  if not tasks.yield_now() { fail error.stopped("the test of a patch was canceled") }
  var bytes = List<u8>()
  blobs.read(database.upload_folder(), file.blob, at, at + count, chunk => bytes.extend(chunk))
  if bytes.size != count {
    fail error.other("a stored file is shorter than its recorded size")
  }

  bytes
}

fn files_of(state: State, patch_id: Str) -> StoredFiles? {
  patch = try state.patches.get(patch_id)
  source = state.builds.get(patch.from) else panic("a patch's builds are stored")
  target = state.builds.get(patch.to) else panic("a patch's builds are stored")
  StoredFiles { patch: patch.file, source: source.file, target: target.file }
}

type Outcome = tested(Flaw?) | patch_was_deleted

fn verify(job: jobs.Job<Text>) -> Outcome {
  files = files_of(database.state(), job.value) else return :patch_was_deleted
  sizes = verifier.Sizes {
    patch: files.patch.blob.size,
    source: files.source.blob.size,
    target: files.target.blob.size,
  }

  with PatchFiles = files { :tested(verifier.find_flaw(sizes)) }
}

// An id is never reused and no file ever changes, so the outcome is still true of this row.
fn save(edit state: State, edit _tx: Tx, patch_id: Str, outcome: Outcome) {
  :tested(flaw) = outcome else return
  _ = state.patches.update(patch_id, patch => patch.record_test(flaw))
}
