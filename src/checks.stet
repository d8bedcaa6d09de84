// The check, which reads every stored file to find those that are damaged.
//
// It's a chain of jobs. Each reads a batch of files, in the order of their names, and saves what it
// found along with the next job. So a restart repeats only one batch. The files that it couldn't
// read go to a second queue, so that nothing waits for their later tries.
import error
import io
import json { Json }
import tasks
import server/http { Accepted, Request, Staff }
import server/jobs
import server/saved_state { Tx }
import server/verbs { Verbs }
import ./damage
import ./shifts
import ./state { database, Finding, GameFile, State }

// A queue takes turns among its jobs' owners. There's only one check at a time, so all have this
// one.
const owner = ""

// A job holds the name that its batch comes after.
data Batches {}
Batches is jobs.Queue { name = "check batches" }

const before_every_name = ""

// A file gets a round of four tries, with these waits between them. If the last ends in a passing
// failure, it gets a new round.
const waits_between_tries = [1s, 2s, 4s]
const wait_between_rounds = 5s

type Tries = Int where 0 <= it <= waits_between_tries.size

// Files that couldn't be read, and how many tries they've had in this round. A batch makes the
// first round's first try, so that's 0 only between rounds.
data Unread { files: List<GameFile>, tries: Tries }
Unread is Json { is_saved = true }

fn Unread.wait(self) -> Duration {
  if @tries == 0 { wait_between_rounds } else { waits_between_tries[@tries - 1] }
}

data Retries {}

Retries is jobs.Queue {
  name = "check retries"
  Value = Unread
}

const options: jobs.Options = jobs.Options {
  waits: [5s],
  give_up: :not_ever,
  max_concurrent: 4,
  try_timeout: forever,
  limits: tasks.Limits { cpu: :total(forever) },
}

pub fn add_routes(edit router: http.Router<Text>) {
  router.write("POST /check", begin)
  router.read("GET /check", show)
  router.background(() => Batches {}.run(database, :exact, check_batch, save, options))
  router.background(() => Retries {}.run(database, :exact, retry, save, options))
}

data Begun is Json { running: Bool }

// This isn't a `database.write`, which would answer a repeated idempotency key without a new check.
fn begin(caller: Staff<Text>) -> Accepted<Begun> {
  database.change(caller, (state, tx) => {
    if state.is_checking {
      state.is_check_queued = true  // The running one may have read a file before it was damaged.
    } else {
      state.is_checking = true
      add_first_batch(edit tx)
    }
  })

  Accepted(Begun { running: true })
}

fn add_first_batch(edit tx: Tx) { Batches {}.add(edit tx, owner, before_every_name) }

data CheckView is Json { running: Bool, damaged_builds: List<Text>, damaged_patches: List<Text> }

fn show(_: Staff<Text>, request: Request) -> CheckView {
  database.read(request, state => {
    var builds = List<Text>(), patches = List<Text>()
    for row in state.conditions.all() {
      if not row.value().is_damaged { continue }
      builds.append(state.builds.all_with_key(it => it.file, row.key()).keys())
      patches.append(state.patches.all_with_key(it => it.file, row.key()).keys())
    }

    CheckView {
      running: state.is_checking,
      damaged_builds: builds.sorted(),
      damaged_patches: patches.sorted(),
    }
  })
}

// `next` is what the next job holds, if there are more files.
data Batch { files: List<GameFile>, next: Text? }

// Saving a batch makes the players' catalog stale, so small files are read many at a time. A large
// one is read by itself, so that no finding has to wait for it.
fn batch_after(
  state: State,
  name: Str,
  max_files: Size = 1_000,
  max_bytes: Size = 256 << 20,
) -> Batch {
  builds = state.builds.all_by(it => it.file).after(name).limit(max_files + 1)
  patches = state.patches.all_by(it => it.file).after(name).limit(max_files + 1)
  waiting = builds.map(row => row.value().file) + patches.map(row => row.value().file)

  var files = List<GameFile>(), bytes = 0
  for file in waiting.sorted_by(file => file.name[..]) {
    bytes += file.size
    if files.last() is some(last) and (files.size == max_files or bytes > max_bytes) {
      return Batch { files, next: last.name }
    }

    files.push(file)
  }

  Batch { files, next: none }
}

data Outcome { findings: List<Finding>, unread: Unread, next: Text? = none }

fn check_batch(job: jobs.Job<Text>) -> Outcome {
  batch = batch_after(database.state(), job.value)
  (findings, files) = try_each(batch.files, is_last_try: false)
  Outcome { findings, unread: Unread { files, tries: 1 }, next: batch.next }
}

fn retry(job: jobs.Job<Unread>) -> Outcome {
  // A job that slept would keep one of the queue's few places from the others. If the clock has
  // been set back, the job goes ahead, or it would wait until the clock had caught up.
  (waited, wait) = (Clock.now() - job.added_at, job.value.wait())
  was_clock_set_back = waited < 0s
  if waited < wait and not was_clock_set_back { fail jobs.again_in(wait - waited) }

  is_last_try = job.value.tries == waits_between_tries.size
  (findings, files) = try_each(job.value.files, is_last_try)
  tries = if is_last_try { 0 } else { job.value.tries + 1 }
  Outcome { findings, unread: Unread { files, tries } }
}

// What becomes of a file that couldn't be read.
type Remedy = try_again | mark | leave_alone

fn remedy_for(failure: io.Error, is_last_try: Bool) -> Remedy {
  if not is_last_try or failure.reason.is_transient() { return :try_again }

  // One that's being written may be sound, and waiting for it could keep the check from ending.
  if failure.reason is :changed { return :leave_alone }

  :mark  // No player could download it either, as when it may not be read.
}

// Returns what it found, and the files that are to be tried again.
fn try_each(files: [GameFile], is_last_try: Bool) -> (List<Finding>, List<GameFile>) {
  var findings = List<Finding>(), unread = List<GameFile>()
  for file in files {
    if not tasks.yield_now() { fail error.stopped("the check was canceled") }
    look = database.state().look_at(file)
    finding = damage.inspect(look) catch e {
      if tasks.is_canceled() { fail e.no_effect_error() }
      match remedy_for(e, is_last_try) {
        :try_again => {
          if is_last_try and unread.is_empty() { Log.line("the check is waiting for a file: {e}") }
          unread.push(file)
        }
        :mark => {
          Log.line("the check can't read a file: {e}")
          findings.push(Finding { look, is_damaged: true })
        }
        :leave_alone => Log.line("the check can't read a file: {e}")
      }

      continue
    }

    findings.push(finding)
  }

  (findings, unread)
}

fn save<Job>(edit state: State, edit tx: Tx, _job: Job, outcome: Outcome) {
  for finding in outcome.findings {
    state.record_finding(finding)
    if not finding.is_damaged {
      shifts.request_for_sound_file(state, edit tx, finding.look.file)
    }
  }

  if outcome.next is some(name) { Batches {}.add(edit tx, owner, name) }
  if not outcome.unread.files.is_empty() { Retries {}.add(edit tx, owner, outcome.unread) }

  // These counts leave out the job that's being saved.
  if Batches {}.count_for(tx, owner) > 0 or Retries {}.count_for(tx, owner) > 0 { return }
  if state.is_check_queued {
    state.is_check_queued = false
    add_first_batch(edit tx)
  } else {
    state.is_checking = false
  }
}
