// What the two jobs on a patch share: its test, and working out the shift of an older one.
import error
import io
import tasks
import server/jobs
import ./state { Look, State }
import ./verifier { PatchFiles, Sizes }

// The time that either job takes grows with its files. It only fails if one of them can't be read
// or is damaged, so it's tried until an operator has mended that.
pub const options: jobs.Options = jobs.Options {
  give_up: :not_ever,
  max_concurrent: 4,
  try_timeout: forever,
  limits: tasks.Limits { cpu: :total(forever) },
}

// The files of a patch and of its two builds.
pub data Looks { patch: Look, source: Look, target: Look }

// Returns none if the patch has been deleted.
pub fn look_at_files(state: State, patch_id: Str) -> Looks? {
  patch = try state.patches.get(patch_id)
  Looks {
    patch: state.look_at(patch.file),
    source: look_at_build(state, patch.from),
    target: look_at_build(state, patch.to),
  }
}

fn look_at_build(state: State, name: Str) -> Look {
  state.look_at(state.builds.get(name)?.file else panic("a patch's builds are stored"))
}

pub fn Looks.sizes(self) -> Sizes {
  Sizes { patch: @patch.file.size, source: @source.file.size, target: @target.file.size }
}

pub fn read_part(file: io.File, at: Size, count: Size) -> PatchFiles.read {
  if not tasks.yield_now() {
    return :failed(error.stopped("the test of a patch was canceled"))
  }

  bytes = file.read_exact(at, count) catch e { return :failed(e.error()) }
  :ok(bytes else return :failed(error.other("a stored file has become shorter")))
}
