// The job that tests each uploaded patch against the stored builds.
import error
import io
import server/http
import server/jobs
import server/saved_state { Database, Tx }
import ./damage
import ./patch_jobs { Looks }
import ./state { database, State, damaged_file }
import ./verifier { FileRole, PatchFiles, Verdict }

// A job holds a patch's id.
data Verifications {}
Verifications is jobs.Queue { name = "verifications" }

// Call this in the change that saves the patch, so that a crash can't leave it untested.
pub fn request(edit tx: Tx, patch_id: Str) { Verifications {}.add(edit tx, tx.user_id, patch_id) }

pub fn run_in_background(edit router: http.Router<Text>) {
  router.background(() => Verifications {}.run(database, :exact, verify, save, patch_jobs.options))
}

type OpenFiles { patch: io.File, source: io.File, target: io.File }

OpenFiles is PatchFiles {
  fn read(self, role: FileRole, at: Size, count: Size) -> PatchFiles.read {
    match role {
      :patch => patch_jobs.read_part(@patch, at, count)
      :source => patch_jobs.read_part(@source, at, count)
      :target => patch_jobs.read_part(@target, at, count)
    }
  }
}

// A file is read once for its digest and again for the test, so it mustn't be written in between.
fn OpenFiles.fail_if_changed(self, judge: fn() -> Verdict fails error.Error) -> Verdict {
  @patch.fail_if_changed(
    () => @source.fail_if_changed(() => @target.fail_if_changed(judge))
  ) catch io.Error(e) {
    fail error.other("a stored file can't be read: {e}")
  }
}

type Outcome = tested(Verdict) | patch_was_deleted

fn verify(job: jobs.Job<Text>) -> Outcome {
  // A failure to read is never taken for a verdict.
  claim if succeeds and result is :tested(verdict) {
    last verifier.judge(_, _, _) returned found and found == verdict
  }

  // The verdict is about this patch and its own two builds.
  claim before verifier.judge(sizes, digests, _) {
    last Database<State>.state(_) returned state
      and state.patches.row(job.value) is some(patch)
      and state.builds.row(patch.from) is some(source)
      and state.builds.row(patch.to) is some(target)
      and (sizes.patch, digests.patch) == (patch.file.size, patch.file.sha256)
      and (sizes.source, digests.source) == (source.file.size, source.file.sha256)
      and (sizes.target, digests.target) == (target.file.size, target.file.sha256)
  }

  looks = patch_jobs.look_at_files(database.state(), job.value) else return :patch_was_deleted
  :tested(judge_files(looks))
}

fn judge_files(looks: Looks) -> Verdict {
  Looks { patch, source, target } = looks
  digests = verifier.Digests {
    patch: patch.file.sha256,
    source: source.file.sha256,
    target: target.file.sha256,
  }

  files = OpenFiles {
    patch: damage.open(patch),
    source: damage.open(source),
    target: damage.open(target),
  }

  files.fail_if_changed(() => with PatchFiles = files {
    verifier.judge(looks.sizes(), digests) catch verifier.Damaged { file } {
      damage.mark(match file {
        :patch => patch
        :source => source
        :target => target
      })

      fail damaged_file()
    }
  })
}

// An id is never reused and no file ever changes, so the outcome is still true of this row.
fn save(edit state: State, edit _tx: Tx, patch_id: Str, outcome: Outcome) {
  // Only the patch that has passed becomes verified.
  claim every id: Text {
    if state.patches.row(id)?.status is some(:verified) {
      (old state).patches.row(id)?.status is some(:verified)
        or (id == patch_id and outcome is :tested(:passed(_)))
    }
  }

  // It gets the shift that its test found, and no other patch's changes.
  claim every id: Text {
    if id == patch_id
        and outcome is :tested(:passed(shift))
        and (old state).patches.row(id)?.status is some(:pending) {
      state.patches.row(id)?.shift == shift
    } else {
      state.patches.row(id)?.shift == (old state).patches.row(id)?.shift
    }
  }

  :tested(verdict) = outcome else return
  _ = state.patches.update(patch_id, patch => patch.record_test(verdict))
}
