// What players and release managers see once a stored file is damaged.
import server/scenarios { Reply, anonymous, power_loss, start }
import ./scenes {
  ask, build_b, builder, check_files, lose_file, manager, marks, overwrite, patch_a_to_b, release,
  spoil, steps_for, upload_patch, with_a_and_b, withdraw, status_after_test,
}

with scenarios

fn refusal(reply: Reply) -> Text { "{reply.status()} {reply.text_at("error")}" }
fn download(table: Str, key: Str) -> Reply { anonymous().get("/{table}/{key}/file") }

test "routes avoid a damaged patch until it's uploaded again" {
  with_a_and_b(id => {
    expect steps_for("from=a&free_bytes=2000") == "patch b"
    spoil("patches", id)
    expect check_files() == [id]
    if each(false, true) {
      power_loss()
      start([])
    }

    expect marks() == [id] and builder().get("/patches/{id}").text_at("status") == "verified"
    expect steps_for("from=a&free_bytes=2000") == "full b"
    expect ask("from=a&free_bytes=2000").int_at("download_bytes") == 1_003
    expect refusal(download("patches", id)) == "410 damaged_file"
    expect manager().get("/report").body
      == `{"to":"b","unused_patches":[],"full_downloads":[{"build":"a","reason":"no_patches"}]}`

    again = upload_patch("a", "b", patch_a_to_b())
    expect again.status() == 200 and again.text_at("id") == id and marks().is_empty()
    expect steps_for("from=a&free_bytes=2000") == "patch b"
    expect ask("from=a&free_bytes=2000").int_at("download_bytes") == 33
    expect download("patches", id).bytes() == patch_a_to_b()
  })
}

test "a damaged build loses only its full download, until a check finds it sound" {
  with_a_and_b(id => {
    spoil("builds", "b")
    expect check_files() == ["b"] and release("b").status() == 200
    expect refusal(download("builds", "b")) == "410 damaged_file"
    expect download("patches", id).bytes() == patch_a_to_b()
    expect steps_for("from=a&free_bytes=2000") == "patch b"
    expect steps_for("free_bytes=2036") == "full a, patch b"
    expect ask("free_bytes=2036").int_at("download_bytes") == 1_033
    expect refusal(ask("free_bytes=2035")) == "409 damaged_file"
    expect steps_for("free_bytes=1&installed_bytes=2035") == "full a, patch b"
    expect steps_for("from=b&free_bytes=0") == ""

    overwrite("builds", "b", build_b())
    expect check_files().is_empty() and steps_for("free_bytes=1003") == "full b"
  })
}

test "a patch from a damaged build is still offered" {
  with_a_and_b(_ => {
    spoil("builds", "a")
    expect check_files() == ["a"] and steps_for("from=a&free_bytes=2000") == "patch b"
    expect refusal(ask("from=a&free_bytes=2")) == "409 not_enough_space"
  })
}

test "the report lists a build that has no route at all as having no patches" {
  with_a_and_b(id => {
    spoil("builds", "b")
    spoil("patches", id)
    expect check_files() == ["b", id]
    expect refusal(ask("from=a&free_bytes=9000")) == "409 damaged_file"
    expect manager().get("/report").body
      == `{"to":"b","unused_patches":[],"full_downloads":[{"build":"a","reason":"no_patches"}]}`
  })
}

test "a download that's refused for another reason doesn't mention damage" {
  with_a_and_b(id => {
    rejected = upload_patch("a", "b", "junk").text_at("id")
    expect status_after_test(rejected) == "rejected"
    spoil("builds", "b")
    for patch in [id, rejected] { spoil("patches", patch) }
    expect check_files() == ["b", id, rejected] and download("patches", rejected).status() == 404

    _ = withdraw("b")
    expect refusal(download("builds", "b")) == "410 withdrawn"
    expect refusal(download("patches", id)) == "410 withdrawn"
  })
}

test "a download marks a patch that's missing or cut short" {
  with_a_and_b(id => {
    if each(true, false) {
      lose_file("patches", id)
    } else {
      overwrite("patches", id, patch_a_to_b()[..32])
    }

    expect refusal(download("patches", id)) == "410 damaged_file"
    expect marks() == [id] and steps_for("from=a&free_bytes=2000") == "full b"
  })
}
