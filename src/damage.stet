// Opens and inspects stored files, and marks those that turn out to be damaged.
import error
import io
import tasks
import server/rules
import ./game_files
import ./hashing { Hasher, is_digest_of }
import ./state { database, Finding, GameFile, Look, damaged_file }

// Whoever meets a damaged file gives up on it anyway, so a mark that can't be saved is only logged.
pub fn mark(look: Look) {
  if not database.state().holds_file(look.file.name) { return }  // Its patch has just been deleted.
  Log.line(
    "the stored file {look.file.name} is missing, or doesn't have its recorded size and SHA-256"
  )
  if database.state().is_marked(look.file) { return }

  as_cleanup(() => database.change(rules.no_caller(), (state, tx) => {
    tx.allow_when_full()
    state.record_finding(Finding { look, is_damaged: true })
  })) catch e {
    Log.line("couldn't mark a damaged file: {e}")
  }
}

// Marks the file and fails, if it's missing or has the wrong size.
pub fn open(look: Look) -> io.File fails error.Error {
  opened = open_whole(look) catch e { fail error.other("a stored file can't be read: {e}") }
  opened else {
    mark(look)
    fail damaged_file()
  }
}

// Returns none if the file is missing or has the wrong size. No other failure shows that it's
// damaged.
fn open_whole(look: Look) -> io.File? fails io.Error {
  opened = io.open(game_files.folder().path_of(look.file.name)) catch e {
    if e.reason is :missing | :not_folder | :not_file { return none }
    fail e
  }

  stat = opened.stat()
  if stat.kind is :file and stat.size == look.file.size { opened } else { none }
}

// Reads all of a stored file, to find out whether it's damaged.
pub fn inspect(look: Look) -> Finding fails io.Error {
  opened = open_whole(look) else return Finding { look, is_damaged: true }
  Finding { look, is_damaged: not opened.fail_if_changed(() => is_intact(opened, look.file)) }
}

fn is_intact(opened: io.File, file: GameFile) -> Bool fails io.Error {
  claim never uses files except [files.read]
  claim every contents: List<u8> {
    if succeeds and io.holds(opened.name, contents) {
      result == (contents.size == file.size and is_digest_of(file.sha256, contents))
    }
  }

  if opened.size() != file.size { return false }

  var hasher = Hasher(file.size)
  while hasher.next_chunk() is some((at, count)) {
    invariant every contents: List<u8> {
      if io.holds(opened.name, contents) { hasher.is_hashing(contents) }
    }

    if not tasks.yield_now() { fail opened.error(:canceled) }
    hasher.add(opened.read_exact(at, count) else return false)
  }

  hasher.digest() == file.sha256
}
