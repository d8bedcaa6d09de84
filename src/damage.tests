// What players and release managers see once a stored file is damaged.
import tasks
import server/scenarios { anonymous, kill, start, wait }
import ./patch_writing { encode }
import ./scenes {
  ask, build_a, build_b, check_files, deny_reading, get_file, lose_file, lose_folder, manager,
  marks, overwrite, patch_a_to_b, refusal, reinstate, release, restart, spoil, status_after_test,
  status_of, steps_for, upload_build, upload_patch, with_a_and_b, withdraw,
}

with scenarios

test "routes avoid a damaged patch until it's uploaded again" {
  with_a_and_b(id => {
    expect steps_for("from=a&free_bytes=2000") == "patch b"
    spoil("patches", id)
    expect check_files() == [id]
    if each(false, true) { restart() }

    expect marks() == [id] and status_of(id) == "verified"
    expect steps_for("from=a&free_bytes=2000") == "full b"
    expect ask("from=a&free_bytes=2000").int_at("download_bytes") == 1_003
    expect refusal(get_file("patches", id)) == "410 damaged_file"
    expect manager().get("/report").body
      == `{"to":"b","unused_patches":[],"full_downloads":[{"build":"a","reason":"no_patches"}]}`

    again = upload_patch("a", "b", patch_a_to_b())
    expect again.status() == 200 and again.text_at("id") == id and marks().is_empty()
    expect steps_for("from=a&free_bytes=2000") == "patch b"
    expect ask("from=a&free_bytes=2000").int_at("download_bytes") == 33
    expect get_file("patches", id).bytes() == patch_a_to_b()
  })
}

test "a damaged build loses only its full download, until a check finds it sound" {
  with_a_and_b(id => {
    spoil("builds", "b")
    expect check_files() == ["b"] and release("b").status() == 200
    expect refusal(get_file("builds", "b")) == "410 damaged_file"
    expect get_file("patches", id).bytes() == patch_a_to_b()
    expect steps_for("from=a&free_bytes=2000") == "patch b"
    expect steps_for("free_bytes=2036") == "full a, patch b"
    expect ask("free_bytes=2036").int_at("download_bytes") == 1_033
    expect refusal(ask("free_bytes=2035")) == "409 damaged_file"
    expect steps_for("free_bytes=1&installed_bytes=2035") == "full a, patch b"
    expect steps_for("from=b&free_bytes=0") == ""

    overwrite("builds", "b", build_b())
    expect check_files().is_empty() and steps_for("free_bytes=1003") == "full b"
  })
}

test "a patch from a damaged build is still offered" {
  with_a_and_b(_ => {
    spoil("builds", "a")
    expect check_files() == ["a"] and steps_for("from=a&free_bytes=2000") == "patch b"
    expect refusal(ask("from=a&free_bytes=2")) == "409 not_enough_space"
  })
}

test "the report lists a build that has no route at all as having no patches" {
  with_a_and_b(id => {
    spoil("builds", "b")
    spoil("patches", id)
    expect check_files() == ["b", id]
    expect refusal(ask("from=a&free_bytes=9000")) == "409 damaged_file"
    expect manager().get("/report").body
      == `{"to":"b","unused_patches":[],"full_downloads":[{"build":"a","reason":"no_patches"}]}`
  })
}

test "a download that's refused for another reason doesn't mention damage" {
  with_a_and_b(id => {
    rejected = upload_patch("a", "b", "junk").text_at("id")
    expect status_after_test(rejected) == "rejected"
    spoil("builds", "b")
    for patch in [id, rejected] { spoil("patches", patch) }
    expect check_files() == ["b", id, rejected] and get_file("patches", rejected).status() == 404

    _ = withdraw("b")
    expect refusal(get_file("builds", "b")) == "410 withdrawn"
    expect refusal(get_file("patches", id)) == "410 withdrawn"
  })
}

test "a check marks a withdrawn build, whose download says so once it's reinstated" {
  with_a_and_b(_ => {
    _ = withdraw("a")
    spoil("builds", "a")
    expect check_files() == ["a"] and refusal(get_file("builds", "a")) == "410 withdrawn"
    expect reinstate("a").status() == 204
    expect refusal(get_file("builds", "a")) == "410 damaged_file"
  })
}

test "a download marks a patch that's missing or cut short" {
  with_a_and_b(id => {
    if each(true, false) {
      lose_file("patches", id)
    } else {
      overwrite("patches", id, patch_a_to_b()[..32])
    }

    expect refusal(get_file("patches", id)) == "410 damaged_file"
    expect marks() == [id] and steps_for("from=a&free_bytes=2000") == "full b"
  })
}

test "uploads work after the folder of files is lost, and each mends just its own file" {
  with_a_and_b(id => {
    lose_folder()
    expect refusal(get_file("builds", "b")) == "410 damaged_file"
    expect upload_build("b", build_b()).status() == 200
    expect get_file("builds", "b").bytes() == build_b() and check_files() == ["a", id]

    lose_folder()
    again = upload_patch("a", "b", patch_a_to_b())
    expect again.status() == 200 and again.text_at("id") == id
    expect ask("from=a&free_bytes=2000").text_at("steps.0.url") == "/patches/{id}/file"

    lose_folder()
    expect upload_build("c", "abc").status() == 201
    kill()
    start([])
    expect get_file("builds", "c").body == "abc"
  })
}

type Damage = lost | emptied | grown | changed

fn damage(table: Str, key: Str, kind: Damage) {
  match kind {
    :lost => lose_file(table, key)
    :emptied => overwrite(table, key, "")
    :grown => overwrite(table, key, concat([build_b(), "er"]))
    :changed => spoil(table, key)
  }
}

test "a download that can't be sent is marked, so the next route does without it" {
  with_a_and_b(id => {
    (table, key, query) = each(
      ("builds", "a", "to=a&free_bytes=9000"),
      ("builds", "b", "free_bytes=9000"),
      ("patches", id, "from=a&free_bytes=9000"),
    )

    url = "/{table}/{key}/file"
    damage(table, key, each(:lost, :emptied, :grown))
    expect ask(query).contains(url)

    (header, value) = each(("accept", "*/*"), ("range", "bytes=1-"))
    expect refusal(anonymous().with_header(header, value).get(url)) == "410 damaged_file"
    expect marks() == [key] and not ask(query).contains(url)
  })
}

fn other_patch() -> List<u8> { encode([:copy_from(0, 999), :insert(build_b()[999..])]) }

test "a patch's test marks whichever of its files it finds damaged" {
  with_a_and_b(_ => {
    deny_reading(["a"])  // This holds up the test until the damage is done.
    id = upload_patch("a", "b", other_patch()).text_at("id")
    wait(2s)
    expect marks().is_empty()

    (table, key) = each(("builds", "a"), ("builds", "b"), ("patches", id))
    damage(table, key, each(Damage.all))
    deny_reading([])
    wait(1m)
    expect marks() == [key] and status_of(id) == "pending"

    _ = (
      upload_build("a", build_a()),
      upload_build("b", build_b()),
      upload_patch("a", "b", other_patch()),
    )
    wait(2m)
    expect status_after_test(id) == "verified" and marks().is_empty()
  })
}

// The ways in which the server comes to read the file of "b".
type Reader = check | download | patch_test

fn set_off(reader: Reader) {
  _ = match reader {
    :check => manager().post("/check", "")
    :download => get_file("builds", "b")
    :patch_test => upload_patch("a", "b", other_patch())
  }
}

test "whatever fails, no sound file is marked" {
  set_time_limit(5m)
  with_a_and_b(_ => {
    reader = each(Reader.all)
    simulate(() => {
      set_off(reader)
      wait(1s)
    })

    wait(1m)
    expect marks().is_empty()
  })
}

test "having too many files open marks none" {
  with_a_and_b(_ => {
    Disk.open.answer_next(:failed(:too_many))
    expect get_file("builds", "b").status() == 500 and marks().is_empty()
    expect get_file("builds", "b").bytes() == build_b()
  })
}

test "whoever is reading the old copy, a file that's uploaded again is left with no mark" {
  set_time_limit(10m)
  with_a_and_b(_ => {
    reader = each(Reader.all)
    damage("builds", "b", if reader is :download { :emptied } else { :changed })
    head_start = Duration.from_ms(5 * each(-4..=4))
    simulate(only: [], () => tasks.each_index(2, i => {
      _ = tasks.sleep(max(0s, if i == 0 { head_start } else { 0s - head_start }))
      if i == 0 {
        set_off(reader)
      } else {
        expect upload_build("b", build_b()).status() == 200 and marks().is_empty()
      }

      wait(1s)
    }))

    wait(1m)
    expect marks().is_empty()
  })
}
