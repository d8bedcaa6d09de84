// Keeps the files of builds and patches, which the verifier has to read at any offset.
//
// A file is whole and synced before a row holds it. While no row does, its name is in
// `State.loose_files`, so that it can be removed even after a crash. No other file is ever removed,
// and a stored one is only ever replaced by an upload of the same bytes.
import codec
import error
import file_changes
import io
import semaphore
import settings
import sha256
import tasks
import server/http { Request, Response, SignedIn }
import server/rules
import server/saved_state { Tx }
import ./shifts
import ./state { database, Finding, GameFile, Look, State, damaged_file }
import ./verifier

pub const upload_options: http.Options = http.Options {
  max_body: 1 << 40,
  stream_body: true,
  time_limit: 24h,
}

pub data Folder { path: Path }

// Its one permit is held to remove or renew a file, so that a renewal can't bring back the file of
// a patch that has just been deleted.
pub locked port FileTurn = semaphore.Semaphore

// Call this once the store is open, and before any upload can begin.
pub fn Folder.prepare(self) {
  io.make_folders(@path)
  if file_changes.remove_temps(@path) > 0 { io.sync(@path) }
  for name in database.state().loose_files.all().keys() { @discard(name) }
}

fn Folder.path_of(self, name: Str) -> Path { "{@path}/{name}" }

fn folder() -> Folder { settings.Given<Folder>.get() }

// Removes a file if it's loose. That's only tidying up, so a failure is left for the next start.
fn Folder.discard(self, name: Str) {
  claim never uses files except [io.remove, saved_state.Store]
  claim before io.remove(path, _) {
    path == @path_of(name)
      and last saved_state.Database<State>.state(_) returned state
      and state.loose_files.row(name) is not none
  }

  if not database.state().loose_files.has(name) { return }
  as_cleanup(() => {
    semaphore.with_permit(FileTurn, () => io.remove(@path_of(name)))
    database.change(rules.no_caller(), (state, _) => state.loose_files.remove(name))
  }) catch e {
    Log.line("couldn't remove a file that's no longer needed: {e}")
  }
}

pub fn discard(file: GameFile) { folder().discard(file.name) }

// Puts a new copy of a stored file in its place, in case the disk has damaged or lost the old one,
// and clears its mark.
fn Folder.renew(self, stored: GameFile, fresh: GameFile) fails error.Error {
  require fresh.size == stored.size and fresh.sha256 == stored.sha256
  claim never uses files except [io.rename, saved_state.Store]
  claim before io.rename(from, to, _) {
    from == @path_of(fresh.name) and to == @path_of(stored.name)
  }

  // The version goes up after the move, so whoever opened the old copy has an older one.
  claim before saved_state.Database.change(_, _, _) { io.rename returned _ }
  claim if succeeds {
    after io.rename(_, _, _) returned _ { saved_state.Database.change returned _ }
  }

  is_moved = semaphore.with_permit(FileTurn, () => {
    if not database.state().holds_file(stored.name) { return false }
    io.rename(@path_of(fresh.name), @path_of(stored.name))
    true
  }) catch e {
    fail match e {
      io.Error(failure) => failure.error()
      tasks.CancelReason(_) => error.stopped("an upload was canceled")
    }
  }

  if not is_moved { return }
  database.change(rules.no_caller(), (state, tx) => {
    tx.allow_when_full()
    state.record_renewal(stored)
    shifts.request_for_sound_file(state, edit tx, stored)
  })
}

// What's accepted is kept for good, so refuse a body that says that it isn't just the file.
fn check_is_whole_file(request: Request) {
  if request.header("content-range") is some(range) {
    is_whole = request.header("content-length")?.to_int() is some(size)
      and range == "bytes 0-{size - 1}/{size}"
    error.check(is_whole, "an upload can't be resumed, so send all of it", code: "partial_upload")
  }

  is_encoded =
    not (request.header("content-encoding") else "identity").equals_no_case_ascii("identity")
  is_form = (request.media_type() else "").starts_with("multipart/")
  if is_encoded or is_form {
    fail error.new(415, "send the file itself, not encoded or in a form", code: "wrapped_upload")
  }
}

// `file` is the one in the upload's row. After a repeated upload, it's an earlier one's.
pub data Saved { file: GameFile, response: Response }

// Stores the request's body, and runs `save` as a change. It either puts the file in a row, or
// finds the row that has the same bytes.
pub fn receive(
  caller: SignedIn<Text>,
  request: Request,
  edit out: http.Stream,
  save: saved_state.EditWith<State, GameFile, Saved>,
) {
  check_is_whole_file(request)
  name = database.change(rules.caller(caller), (state, tx) => {
    new_name = tx.new_id()
    if state.holds_file(new_name) { panic("an id is never used twice") }
    state.loose_files.insert(new_name, tx.now)
    new_name
  })

  file = write_body(name, request, edit out) catch e {
    folder().discard(name)
    fail e
  }

  saved = database.change(
    rules.caller(caller),
    (state, tx) => save(edit state, edit tx, file),
  ) catch e {
    // If the change may have been saved, only the next start can tell whether the file is loose.
    if e.had_no_effect() { discard(file) }
    fail e
  }

  if saved.file.name != file.name {
    folder().renew(saved.file, file) catch e {
      discard(file)
      fail e
    }
  }

  discard(file)
  out.send(saved.response)
}

fn write_body(name: Str, request: Request, edit out: http.Stream) -> GameFile {
  // The folder may be lost. Even if it's there, whoever made it again may not have synced it yet.
  io.make_folders(folder().path) catch e { fail e.error() }

  var hash = sha256.Sha256.new(), size: Size = 0
  io.save_with(folder().path_of(name), add => out.each_chunk(request, chunk => {
    add(chunk)
    hash.add(chunk)
    size += chunk.size
  })) catch io.Error(e) {
    fail e.error()
  }

  GameFile { name, size, sha256: codec.hex(hash.digest()) }
}

// Whoever meets a damaged file gives up on it anyway, so a mark that can't be saved is only logged.
pub fn mark_damaged(look: Look) {
  if not database.state().holds_file(look.file.name) { return }  // Its patch has just been deleted.
  Log.line(
    "the stored file {look.file.name} is missing, or doesn't have its recorded size and SHA-256"
  )
  if database.state().is_marked(look.file) { return }

  as_cleanup(() => database.change(rules.no_caller(), (state, tx) => {
    tx.allow_when_full()
    state.record_finding(Finding { look, is_damaged: true })
  })) catch e {
    Log.line("couldn't mark a damaged file: {e}")
  }
}

// Marks the file and fails, if it's missing or has the wrong size.
pub fn open(look: Look) -> io.File fails error.Error {
  opened = open_whole(look) catch e { fail error.other("a stored file can't be read: {e}") }
  opened else {
    mark_damaged(look)
    fail damaged_file()
  }
}

// Returns none if the file is missing or has the wrong size. No other failure shows that it's
// damaged.
fn open_whole(look: Look) -> io.File? fails io.Error {
  opened = io.open(folder().path_of(look.file.name)) catch e {
    if e.reason is :missing | :not_folder | :not_file { return none }
    fail e
  }

  stat = opened.stat()
  if stat.kind is :file and stat.size == look.file.size { opened } else { none }
}

// Reads all of a stored file, to find out whether it's damaged.
pub fn inspect(look: Look) -> Finding fails io.Error {
  opened = open_whole(look) else return Finding { look, is_damaged: true }
  Finding { look, is_damaged: not opened.fail_if_changed(() => is_intact(opened, look.file)) }
}

const chunk_size = 128 << 10

fn is_intact(opened: io.File, file: GameFile) -> Bool fails io.Error {
  claim never uses files except [files.read]
  claim every contents: List<u8> {
    if succeeds and io.holds(opened.name, contents) {
      result == (contents.size == file.size and verifier.is_digest_of(file.sha256, contents))
    }
  }

  if opened.size() != file.size { return false }

  var hash = sha256.Sha256.new(), done: Size = 0
  while done < file.size {
    invariant every contents: List<u8> {
      if io.holds(opened.name, contents) {
        contents.size == file.size and hash.has_input(contents[..done])
      }
    }

    if not tasks.yield_now() { fail opened.error(:canceled) }
    count = min(file.size - done, chunk_size)
    hash.add(opened.read_exact(done, count) else return false)
    done += count
  }

  codec.hex(hash.digest()) == file.sha256
}

// The bytes at a URL never change, so any range may be sent, and a player can resume a download.
pub fn send(request: Request, look: Look, name: Str, edit out: http.Stream) {
  // Marking the file is the only change that a player can set off. It needs no rate limit, since a
  // marked file's download doesn't get this far.
  claim never uses saved_state.Store except [mark_damaged]

  head = http.user_file_download("application/octet-stream", name, [])
  http.any_write_in_read(edit out, stream => {
    opened = open(look)
    stream.send_file(request, opened, head.header("etag", "\"{look.file.sha256}\"")) catch e {
      _ = as_cleanup(() => open(look)) catch _ {}  // This marks it if it was cut short meanwhile.
      fail e
    }
  })
}
