// The folder with the files of builds and patches, which the verifier has to read at any offset.
//
// A file is whole and synced before a row holds it. While no row does, its name is in
// `State.loose_files`, so that it can be removed even after a crash. No other file is ever removed,
// and a stored one is only ever replaced by an upload of the same bytes.
import file_changes
import io
import semaphore
import settings
import server/rules
import server/saved_state
import ./state { database, State }

pub data Folder { path: Path }

// Its one permit is held to remove or renew a file, so that a renewal can't bring back the file of
// a patch that has just been deleted.
pub locked port FileTurn = semaphore.Semaphore

// Call this once the store is open, and before any upload can begin.
pub fn Folder.prepare(self) {
  io.make_folders(@path)
  if file_changes.remove_temps(@path) > 0 { io.sync(@path) }
  for name in database.state().loose_files.all().keys() { @discard(name) }
}

pub fn Folder.path_of(self, name: Str) -> Path { "{@path}/{name}" }

pub fn folder() -> Folder { settings.Given<Folder>.get() }

// Removes a file if it's loose. That's only tidying up, so a failure is left for the next start.
pub fn Folder.discard(self, name: Str) {
  claim never uses files except [io.remove, saved_state.Store]
  claim before io.remove(path, _) {
    path == @path_of(name)
      and last saved_state.Database<State>.state(_) returned state
      and state.loose_files.row(name) is not none
  }

  if not database.state().loose_files.has(name) { return }
  as_cleanup(() => {
    semaphore.with_permit(FileTurn, () => io.remove(@path_of(name)))
    database.change(rules.no_caller(), (state, _) => state.loose_files.remove(name))
  }) catch e {
    Log.line("couldn't remove a file that's no longer needed: {e}")
  }
}
