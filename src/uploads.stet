// Receives the uploads of builds and patches.
import codec
import error
import io
import semaphore
import sha256
import tasks
import server/http { Request, Response, SignedIn }
import server/rules
import server/saved_state
import ./game_files { FileTurn, Folder }
import ./shifts
import ./state { database, GameFile, State }

pub const options: http.Options = http.Options {
  max_body: 1 << 40,
  stream_body: true,
  time_limit: 24h,
}

// `file` is the one in the upload's row. After a repeated upload, it's an earlier one's.
pub data Saved { file: GameFile, response: Response }

// Stores the request's body, and runs `save` as a change. It either puts the file in a row, or
// finds the row that has the same bytes.
pub fn receive(
  caller: SignedIn<Text>,
  request: Request,
  edit out: http.Stream,
  save: saved_state.EditWith<State, GameFile, Saved>,
) {
  check_is_whole_file(request)
  folder = game_files.folder()
  name = new_loose_name(caller)
  outcome = {
    file = write_body(folder, name, request, edit out)
    save_file(folder, file, caller, save)
  } catch e {
    Outcome.failed(e)
  }

  // This leaves a file that's now in a row. In doubt, only the next start can tell whether it is.
  if outcome is not :in_doubt(_) { folder.discard(name) }
  match take outcome {
    :saved(response) => out.send(response)
    :failed(e) | :in_doubt(e) => fail e
  }
}

// An upload is in doubt if its change failed, but may have been saved all the same.
type Outcome = saved(Response) | failed(error.Error) | in_doubt(error.Error)

// Lists the upload's file as loose before it exists, so that no crash can leave it behind.
fn new_loose_name(caller: SignedIn<Text>) -> Text {
  database.change(rules.caller(caller), (state, tx) => {
    name = tx.new_id()
    if state.holds_file(name) { panic("an id is never used twice") }
    state.loose_files.insert(name, tx.now)
    name
  })
}

fn save_file(
  folder: Folder,
  file: GameFile,
  caller: SignedIn<Text>,
  save: saved_state.EditWith<State, GameFile, Saved>,
) -> Outcome {
  saved = database.change(
    rules.caller(caller),
    (state, tx) => save(edit state, edit tx, file),
  ) catch e {
    if e.had_no_effect() { fail e }
    return :in_doubt(e)
  }

  if saved.file.name != file.name { renew(folder, saved.file, file) }
  :saved(saved.response)
}

// What's accepted is kept for good, so refuse a body that says that it isn't just the file.
fn check_is_whole_file(request: Request) {
  if request.header("content-range") is some(range) {
    is_whole = request.header("content-length")?.to_int() is some(size)
      and range == "bytes 0-{size - 1}/{size}"
    error.check(is_whole, "an upload can't be resumed, so send all of it", code: "partial_upload")
  }

  is_encoded =
    not (request.header("content-encoding") else "identity").equals_no_case_ascii("identity")
  is_form = (request.media_type() else "").starts_with("multipart/")
  if is_encoded or is_form {
    fail error.new(415, "send the file itself, not encoded or in a form", code: "wrapped_upload")
  }
}

fn write_body(folder: Folder, name: Str, request: Request, edit out: http.Stream) -> GameFile {
  // The folder may be lost. Even if it's there, whoever made it again may not have synced it yet.
  io.make_folders(folder.path) catch e { fail e.error() }

  var hash = sha256.Sha256.new(), size: Size = 0
  io.save_with(folder.path_of(name), add => out.each_chunk(request, chunk => {
    add(chunk)
    hash.add(chunk)
    size += chunk.size
  })) catch io.Error(e) {
    fail e.error()
  }

  GameFile { name, size, sha256: codec.hex(hash.digest()) }
}

// Puts a new copy of a stored file in its place, in case the disk has damaged or lost the old one,
// and clears its mark.
fn renew(folder: Folder, stored: GameFile, fresh: GameFile) fails error.Error {
  require fresh.size == stored.size and fresh.sha256 == stored.sha256
  claim never uses files except [io.rename, saved_state.Store]
  claim before io.rename(from, to, _) {
    from == folder.path_of(fresh.name) and to == folder.path_of(stored.name)
  }

  // The version goes up after the move, so whoever opened the old copy has an older one.
  claim before saved_state.Database.change(_, _, _) { io.rename returned _ }
  claim if succeeds {
    after io.rename(_, _, _) returned _ { saved_state.Database.change returned _ }
  }

  is_moved = semaphore.with_permit(FileTurn, () => {
    if not database.state().holds_file(stored.name) { return false }
    io.rename(folder.path_of(fresh.name), folder.path_of(stored.name))
    true
  }) catch e {
    fail match e {
      io.Error(failure) => failure.error()
      tasks.CancelReason(_) => error.stopped("an upload was canceled")
    }
  }

  if not is_moved { return }
  database.change(rules.no_caller(), (state, tx) => {
    tx.allow_when_full()
    state.record_renewal(stored)
    shifts.request_for_sound_file(state, edit tx, stored)
  })
}
