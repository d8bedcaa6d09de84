// The job that tests each uploaded patch against the stored builds.
import error
import io
import tasks
import server/http
import server/jobs
import server/saved_state { Database, Tx }
import ./game_files
import ./state { database, Look, State, damaged_file }
import ./verifier { FileRole, PatchFiles, Verdict }

// A job holds a patch's id.
data Verifications {}
Verifications is jobs.Queue { name = "verifications" }

// Call this in the change that saves the patch, so that a crash can't leave it untested.
pub fn request(edit tx: Tx, patch_id: Str) { Verifications {}.add(edit tx, tx.user_id, patch_id) }

// The time that a test takes grows with its files. It only fails if one of them can't be read or
// is damaged, so it's tried until an operator has mended that.
pub const options: jobs.Options = jobs.Options {
  give_up: :not_ever,
  max_concurrent: 4,
  try_timeout: forever,
  limits: tasks.Limits { cpu: :total(forever) },
}

pub fn run_in_background(edit router: http.Router<Text>) {
  router.background(() => Verifications {}.run(database, :exact, verify, save, options))
}

fn read_part(file: io.File, at: Size, count: Size) -> PatchFiles.read {
  if not tasks.yield_now() {
    return :failed(error.stopped("the test of a patch was canceled"))
  }

  bytes = file.read_exact(at, count) catch e { return :failed(e.error()) }
  :ok(bytes else return :failed(error.other("a stored file has become shorter")))
}

type OpenFiles { patch: io.File, source: io.File, target: io.File }

OpenFiles is PatchFiles {
  fn read(self, role: FileRole, at: Size, count: Size) -> PatchFiles.read {
    match role {
      :patch => read_part(@patch, at, count)
      :source => read_part(@source, at, count)
      :target => read_part(@target, at, count)
    }
  }
}

// A file is read once for its digest and again for the test, so it mustn't be written in between.
fn OpenFiles.fail_if_changed(self, judge: fn() -> Verdict fails error.Error) -> Verdict {
  @patch.fail_if_changed(
    () => @source.fail_if_changed(() => @target.fail_if_changed(judge))
  ) catch io.Error(e) {
    fail error.other("a stored file can't be read: {e}")
  }
}

type Outcome = tested(Verdict) | patch_was_deleted

fn verify(job: jobs.Job<Text>) -> Outcome {
  // A failure to read is never taken for a verdict.
  claim if succeeds and result is :tested(verdict) {
    last verifier.judge(_, _, _) returned found and found == verdict
  }

  // The verdict is about this patch and its own two builds.
  claim before verifier.judge(sizes, digests, _) {
    last Database<State>.state(_) returned state
      and state.patches.row(job.value) is some(patch)
      and state.builds.row(patch.from) is some(source)
      and state.builds.row(patch.to) is some(target)
      and (sizes.patch, digests.patch) == (patch.file.size, patch.file.sha256)
      and (sizes.source, digests.source) == (source.file.size, source.file.sha256)
      and (sizes.target, digests.target) == (target.file.size, target.file.sha256)
  }

  (patch, source, target) = {
    state = database.state()
    row = state.patches.get(job.value) else return :patch_was_deleted
    (
      state.look_at(row.file),
      state.look_at(state.builds.get(row.from)?.file else panic("a patch's builds are stored")),
      state.look_at(state.builds.get(row.to)?.file else panic("a patch's builds are stored")),
    )
  }

  :tested(judge_files(patch, source, target))
}

fn judge_files(patch: Look, source: Look, target: Look) -> Verdict {
  sizes = verifier.Sizes {
    patch: patch.file.size,
    source: source.file.size,
    target: target.file.size,
  }

  digests = verifier.Digests {
    patch: patch.file.sha256,
    source: source.file.sha256,
    target: target.file.sha256,
  }

  files = OpenFiles {
    patch: game_files.open(patch),
    source: game_files.open(source),
    target: game_files.open(target),
  }

  files.fail_if_changed(() => with PatchFiles = files {
    verifier.judge(sizes, digests) catch verifier.Damaged { file } {
      game_files.mark_damaged(match file {
        :patch => patch
        :source => source
        :target => target
      })

      fail damaged_file()
    }
  })
}

// An id is never reused and no file ever changes, so the outcome is still true of this row.
fn save(edit state: State, edit _tx: Tx, patch_id: Str, outcome: Outcome) {
  // Only the patch that has passed becomes verified.
  claim every id: Text {
    if state.patches.row(id)?.status is some(:verified) {
      (old state).patches.row(id)?.status is some(:verified)
        or (id == patch_id and outcome is :tested(:passed(_)))
    }
  }

  // It gets the shift that its test found, and no other patch's changes.
  claim every id: Text {
    if id == patch_id
        and outcome is :tested(:passed(shift))
        and (old state).patches.row(id)?.status is some(:pending) {
      state.patches.row(id)?.shift == shift
    } else {
      state.patches.row(id)?.shift == (old state).patches.row(id)?.shift
    }
  }

  :tested(verdict) = outcome else return
  _ = state.patches.update(patch_id, patch => patch.record_test(verdict))
}

type OpenPatch { file: io.File }

OpenPatch is PatchFiles {
  fn read(self, role: FileRole, at: Size, count: Size) -> PatchFiles.read {
    if role is not :patch { panic("a shift is worked out from the patch alone") }
    read_part(@file, at, count)
  }
}

// Returns the shift of a patch that's already verified. Marks its file and fails, if it's damaged.
pub fn measure_file(patch: Look, sizes: verifier.Sizes) -> Size {
  shift = with PatchFiles = OpenPatch { file: game_files.open(patch) } {
    verifier.measure_shift(sizes, patch.file.sha256) catch verifier.Damaged(_) {
      game_files.mark_damaged(patch)
      fail damaged_file()
    }
  }

  shift else panic("a verified patch has no invalid instruction")
}
