// The job that works out the shift of a patch that an older version verified without one.
//
// Each start adds a job for every such patch. A marked patch has none, and gets one when its mark
// is cleared.
import io
import server/http
import server/jobs
import server/rules
import server/saved_state { Database, Tx }
import ./damage
import ./patch_jobs { Looks }
import ./state { database, GameFile, State, damaged_file }
import ./verifier { FileRole, PatchFiles }

// A job holds a patch's id, which is also its owner. New patches have their own queue, so they
// don't wait for these.
data Measurements {}
Measurements is jobs.Queue { name = "shifts" }

pub fn run_in_background(edit router: http.Router<Text>) {
  router.background(request_all)
  router.background(() => Measurements {}.run(database, :exact, measure, save, patch_jobs.options))
}

fn request_all() {
  waiting = database.state().patches.all_by(it => it.file_without_shift).keys()
  for ids in waiting.chunks(1_000) {
    database.change(rules.no_caller(), (state, tx) => {
      for id in ids { request(state, edit tx, id) }
    })
  }
}

// Call this in the change that records a file as sound. If it's a patch that lacks its shift, its
// job is then tried at once, whether it was marked or only unreadable before.
pub fn request_for_sound_file(state: State, edit tx: Tx, file: GameFile) {
  for id in state.patches.all_with_key(it => it.file_without_shift, file.name).keys() {
    request(state, edit tx, id)
  }
}

fn request(state: State, edit tx: Tx, patch_id: Str) {
  if not is_due(state, patch_id) { return }
  Measurements {}.remove_for(edit tx, patch_id)  // That one may have seen the mark, or be put off.
  Measurements {}.add(edit tx, patch_id, patch_id)
}

fn is_due(state: State, patch_id: Str) -> Bool {
  state.patches.get(patch_id) is some(patch)
    and patch.lacks_shift()
    and not state.is_marked(patch.file)
}

// Returns none if there's nothing to do.
fn measure(job: jobs.Job<Text>) -> Size? {
  // The shift is the one that was worked out for this patch's recorded SHA-256.
  claim if succeeds and result is some(shift) {
    last verifier.measure_shift(_, _, _) returned found and found == shift
  }

  claim before verifier.measure_shift(given, digest, _) {
    last Database<State>.state(_) returned state
      and state.patches.row(job.value) is some(patch)
      and (given.patch, digest) == (patch.file.size, patch.file.sha256)
      and state.builds.row(patch.from)?.file.size == given.source
      and state.builds.row(patch.to)?.file.size == given.target
  }

  looks = {
    state = database.state()
    if not is_due(state, job.value) { return none }
    patch_jobs.look_at_files(state, job.value) else panic("a patch that's due is stored")
  }

  measure_file(looks)
}

type OpenPatch { file: io.File }

OpenPatch is PatchFiles {
  fn read(self, role: FileRole, at: Size, count: Size) -> PatchFiles.read {
    if role is not :patch { panic("a shift is worked out from the patch alone") }
    patch_jobs.read_part(@file, at, count)
  }
}

// Returns the shift of a patch that's already verified. Marks its file and fails, if it's damaged.
fn measure_file(looks: Looks) -> Size {
  patch = looks.patch
  shift = with PatchFiles = OpenPatch { file: damage.open(patch) } {
    verifier.measure_shift(looks.sizes(), patch.file.sha256) catch verifier.Damaged(_) {
      damage.mark(patch)
      fail damaged_file()
    }
  }

  shift else panic("a verified patch has no invalid instruction")
}

fn save(edit state: State, edit _tx: Tx, patch_id: Str, measured: Size?) {
  claim every id: Text {
    state.patches.row(id)?.shift
      == if id == patch_id and (old state).patches.row(id)?.lacks_shift() == true {
        measured
      } else {
        (old state).patches.row(id)?.shift
      }
  }

  shift = measured else return
  if state.patches.get(patch_id)?.lacks_shift() != true { return }
  _ = state.patches.update(patch_id, patch => patch.record_shift(shift))
}
