import system
import tasks
import server/scenarios {
  anonymous, becomes_true, checkpoint, consistently, kill, power_loss, start, wait,
}
import ./scenes {
  build_a, build_b, builder, check_files, deny_reading, file_name, get_file, is_checking, lose_file,
  manager, marks, marks_after_check, marks_in, overwrite, path_of, refusal, release, restart, spoil,
  stall_reading, status_after_test, status_of, upload_build, upload_patch, with_a_and_b,
  with_server,
}
import ./state { Build, Patch, empty_state }

with scenarios

test "a check marks each file that's missing or has other bytes, and the marks survive a restart" {
  with_a_and_b(id => {
    expect manager().get("/check").body
      == `{"running":false,"damaged_builds":[],"damaged_patches":[]}`
    for name in ["short", "lost", "long"] { _ = upload_build(name, "abc") }
    rejected = upload_patch("b", "a", "junk").text_at("id")
    expect status_after_test(rejected) == "rejected" and check_files().is_empty()

    overwrite("builds", "short", "ab")
    overwrite("builds", "long", "abcd")
    lose_file("builds", "lost")
    for patch in [id, rejected] { spoil("patches", patch) }
    expect check_files() == ["long", "lost", "short", id, rejected]
    expect status_of(id) == "verified"

    restart()
    expect manager().get("/check").json_at("damaged_builds") == `["long","lost","short"]`
    expect marks() == ["long", "lost", "short", id, rejected]
  })
}

test "a mark goes when the file is uploaded again, found sound or deleted" {
  with_a_and_b(id => {
    for name in ["a", "b"] { spoil("builds", name) }
    spoil("patches", id)
    expect check_files() == ["a", "b", id]

    expect upload_build("a", "other bytes").status() == 409 and marks() == ["a", "b", id]
    expect upload_build("a", build_a()).status() == 200 and marks() == ["b", id]
    overwrite("builds", "b", build_b())
    expect check_files() == [id]
    expect manager().delete("/patches/{id}").status() == 204 and marks().is_empty()
  })
}

test "the check is for release managers" {
  with_server(() => {
    for method in ["POST", "GET"] {
      expect anonymous().call(method, "/check", "").status() == 401
      expect builder().call(method, "/check", "").status() == 403
    }

    expect check_files().is_empty()
  })
}

test "whatever fails, an acknowledged check finishes, and marks just what's damaged" {
  set_time_limit(5m)
  with_a_and_b(_ => {
    spoil("builds", "b")
    reply = simulate(() => {
      sent = manager().post("/check", "")
      wait(1s)
      sent
    })

    found = marks_after_check()
    expect found == ["b"] or (found.is_empty() and reply.end is not :status(202))
  })
}

test "whatever fails between its tries, a file that can't be read is marked" {
  set_time_limit(5m)
  with_a_and_b(_ => {
    deny_reading(["a"])
    expect manager().post("/check", "").status() == 202
    simulate(() => wait(8s))
    expect marks_after_check() == ["a"]

    // Stet repeats a scene's writes as it ends, and takes a check that goes on for a stray change.
    deny_reading([])
    expect check_files().is_empty()
  })
}

test "while too many files are open, a check marks nothing and waits" {
  with_a_and_b(_ => {
    spoil("builds", "b")
    for _ in 0..36 { Disk.open.answer_next(:failed(:too_many)) }  // 12 for each file
    _ = manager().post("/check", "")
    wait(10s)
    expect is_checking() and marks().is_empty()
    expect marks_after_check() == ["b"]
  })
}

test "a file that can't be read is logged and marked, until a later check finds it sound" {
  with_a_and_b(id => {
    spoil("builds", "b")
    expect check_files() == ["b"]

    since = checkpoint()
    spoil("patches", id)
    deny_reading(["a", "b"])
    expect check_files() == ["a", "b", id] and since.was_logged(file_name("builds", "a"))
    expect refusal(get_file("builds", "a")) == "410 damaged_file"

    deny_reading([])
    expect check_files() == ["b", id]
  })
}

test "a file that can be read at a later try isn't marked" {
  with_a_and_b(_ => {
    deny_reading(["a"])
    _ = manager().post("/check", "")
    wait(1s)
    expect is_checking()
    deny_reading([])
    expect marks_after_check().is_empty()
  })
}

test "a file is only marked or left alone at its last try, and never for a passing failure" {
  for (reason, at_last_try) in [
    (system.FsError.too_many, Remedy.try_again),
    (system.FsError.changed, Remedy.leave_alone),
    (system.FsError.denied, Remedy.mark),
  ] {
    failure = io.Error { path: "file", reason }
    expect remedy_for(failure, is_last_try: false) == :try_again
    expect remedy_for(failure, is_last_try: true) == at_last_try
  }
}

test "an unread file waits 5 s between rounds, and 1, 2 and 4 s between the tries of one" {
  expect [0, 1, 2, 3].map(tries => Unread { files: [], tries }.wait()) == [5s, 1s, 2s, 4s]
}

test "a check still ends soon if the clock is set back between a file's tries" {
  with_a_and_b(_ => {
    deny_reading(["a"])
    _ = manager().post("/check", "")
    wait(500ms)
    scenarios.move_clock(0s - 1h)
    expect ends_within(2m) and marks() == ["a"]
  })
}

fn ends_within(time: Duration) -> Bool { becomes_true(time, () => not is_checking()) }

test "a check of 100 unreadable builds and a spoiled release ends within 15 s" {
  with_server(() => {
    names = List.filled_by(100, number => number.zero_pad(2))
    _ = (upload_build("a", build_a()), release("a"))
    for name in names { _ = upload_build(name, name) }
    spoil("builds", "a")
    deny_reading(names)

    _ = manager().post("/check", "")
    expect ends_within(15s) and marks() == names + ["a"]
    expect refusal(get_file("builds", "a")) == "410 damaged_file"

    deny_reading([])
    expect check_files() == ["a"]
  })
}

type Plight = sound | spoiled | lost | unreadable | briefly_unreadable
type Plights = List<Plight> where it.size <= 20

// Each build is named by its place in the list.
fn names_where(plights: [Plight], is_wanted: fn(Plight) -> Bool) -> List<Text> {
  var names = List<Text>()
  for number, plight in plights {
    if is_wanted(plight) { names.push(number.zero_pad(2)) }
  }

  names
}

test "whichever files can't be read, a check marks other damage at once, and soon ends" (
  plights: Plights,
) {
  set_time_limit(5m)
  with_server(() => {
    for name in names_where(plights, _ => true) { _ = upload_build(name, name) }
    for name in names_where(plights, it => it is :spoiled) { spoil("builds", name) }
    for name in names_where(plights, it => it is :lost) { lose_file("builds", name) }
    deny_reading(names_where(plights, it => it is :unreadable | :briefly_unreadable))

    _ = manager().post("/check", "")
    wait(3s)
    expect marks() == names_where(plights, it => it is :spoiled | :lost)

    deny_reading(names_where(plights, it => it is :unreadable))
    expect ends_within(12s)
    expect marks() == names_where(plights, it => it is :spoiled | :lost | :unreadable)
  })
}

test "an upload outranks the damage that a check has found but not yet saved" {
  with_a_and_b(_ => {
    spoil("builds", "a")
    spoil("builds", "b")
    stall_reading("b")  // This holds the check up after it has read "a".
    _ = manager().post("/check", "")
    wait(1s)
    expect marks().is_empty() and upload_build("a", build_a()).status() == 200 and is_checking()
    stall_reading(none)
    expect marks_after_check() == ["b"]
  })
}

fn times_opened(name: Str) -> Int {
  file = path_of("builds", name)
  Disk.open.calls.count(call => call.args.at is :path(path) and path.text() == file)
}

test "however often a check is asked for while one is running, one more follows it" {
  with_a_and_b(_ => {
    earlier_opens = times_opened("b")
    stall_reading("b")  // This holds the check up after it has read "a".
    _ = manager().post("/check", "")
    wait(1s)
    spoil("builds", "a")
    for _ in 0..3 { expect manager().post("/check", "").status() == 202 }

    is_killed = each(false, true)
    if is_killed { kill() }
    stall_reading(none)
    if is_killed { start([]) }
    expect marks_after_check() == ["a"] and consistently(1m, () => not is_checking())
    if not is_killed { expect times_opened("b") == earlier_opens + 2 }
  })
}

type Few = Int where 1 <= it <= 5

// One build is spoiled, or put back if it's spoiled already, and then a manager asks for a check.
data Turn { build: Few, repeats_key: Bool, crashes: Bool, pause: Few }

test "whenever no check is running, just what was damaged at the last request is marked" (
  turns: [Turn; 8],
) {
  set_time_limit(5m)
  with_server(() => {
    for number in 0..=5 { _ = upload_build("{number}", "sound") }
    deny_reading(["0"])  // so that each check lasts for seconds after it has read the others

    var damaged = Set<Text>.of(["0"])
    for turn in turns {
      name = "{turn.build}"
      if damaged.has(name) { _ = damaged.swap_remove(name) } else { damaged.add(name) }
      overwrite("builds", name, if damaged.has(name) { "wrong" } else { "sound" })

      client = if turn.repeats_key {
        manager().with_header("idempotency-key", "k")
      } else {
        manager()
      }

      expect client.post("/check", "").status() == 202
      if turn.crashes { restart() }

      wait(3s * turn.pause)
      reply = manager().get("/check")
      expect reply.json_at("running") == "true" or Set.of(marks_in(reply)) == damaged
    }

    expect Set.of(marks_after_check()) == damaged
  })
}

test "whatever fails, managers who ask just as a check ends get another" {
  set_time_limit(5m)
  with_a_and_b(_ => {
    stall_reading("b")
    _ = manager().post("/check", "")
    wait(1s)
    spoil("builds", "a")
    stall_reading(none)
    replies = simulate(() => {
      sent = tasks.map_index(2, _ => manager().post("/check", ""))
      wait(1s)
      sent
    })

    found = marks_after_check()
    expect found == ["a"] or (found.is_empty() and replies.all(it => it.end is not :status(202)))
  })
}

test "a check that a restart interrupts still finishes" {
  with_a_and_b(id => {
    spoil("patches", id)

    // A shutdown doesn't wait for their later tries.
    names = List.filled_by(12, number => "{number}")
    for name in names { _ = upload_build(name, name) }
    deny_reading(names)
    _ = manager().post("/check", "")
    wait(1s)
    if each(true, false) { power_loss() } else { scenarios.send_sigterm() }
    start([])
    expect is_checking()
    expect marks_after_check() == names.sorted() + [id]
  })
}

test "the batches have every stored file once" (
  files: Map<u8, (Bool, Few)>,
  max_files: Few,
  max_bytes: Few,
) {
  var state = empty_state()
  for number, (is_build, size) in files {
    file = GameFile { name: "{number}", size: size - 1, sha256: "{number}" }
    if is_build {
      state.builds.insert("{~number}", Build { file })
    } else {
      state.patches.insert("{~number}", Patch("a", "b", file))
    }
  }

  var names = List<Text>(), next: Text? = before_every_name
  while next is some(name) {
    batch = batch_after(state, name, max_files, max_bytes)
    expect batch.files.size <= max_files
    expect batch.files.size == 1 or batch.files.sum(file => file.size) <= max_bytes
    names.append(batch.files.map(file => file.name))
    next = batch.next
  }

  expect names == files.keys().map(number => "{number}").sorted()
}
