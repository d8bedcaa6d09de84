import server/scenarios { anonymous, becomes_true, start, wait }
import ./patch_writing { encode }
import ./scenes {
  add_rotated_build, add_verified, add_versions, ask, build_a, build_b, builder, check_files,
  deny_paths, link, manager, refusal, release, shift_of, stall_path, steps_for, upload_build,
  with_data, with_server, with_shifting_patch, withdraw,
}

with scenarios

test "the report names the unused patches and the builds that need a full download" {
  with_server(() => {
    add_versions(4)
    detour = link(2, 3)
    _ = (link(3, 4), link(2, 4))

    report = manager().get("/report")
    expect report.text_at("to") == "4"
    expect report.json_at("unused_patches")
      == `[{"id":"` + detour + `","from":"2","to":"3","bytes":31}]`
    expect report.json_at("full_downloads") == `[{"build":"1","reason":"no_patches"}]`

    other = manager().get("/report?to=3")
    expect other.int_at("unused_patches.size") == 2 and not other.contains(detour)
  })
}

test "the report shows who a withdrawal has cut off" {
  with_server(() => {
    add_versions(3)
    cut = link(1, 2)
    _ = link(2, 3)
    expect manager().get("/report").body == `{"to":"3","unused_patches":[],"full_downloads":[]}`

    _ = withdraw("2")
    report = manager().get("/report")
    expect report.int_at("unused_patches.size") == 1
      and report.text_at("unused_patches.0.id") == cut
    expect report.json_at("full_downloads") == `[{"build":"1","reason":"no_patches"}]`
  })
}

test "a patch that's larger than its build is unused, and the report gives that as the reason" {
  with_server(() => {
    _ = (upload_build("a", build_a()), upload_build("b", build_b()), release("b"))
    id = add_verified("a", "b", encode([:insert(build_b())]))
    expect steps_for("from=a&free_bytes=9000") == "full b"

    report = manager().get("/report")
    expect report.json_at("unused_patches")
      == `[{"id":"` + id + `","from":"a","to":"b","bytes":1016}]`
    expect report.json_at("full_downloads") == `[{"build":"a","reason":"patches_are_larger"}]`
    expect manager().get("/report?free_bytes=0").body == report.body
  })
}

test "the report is for release managers, and needs a target" {
  with_server(() => {
    expect anonymous().get("/report").status() == 401 and builder().get("/report").status() == 403
    expect refusal(manager().get("/report")) == "409 no_release"
  })
}

fn full_downloads(options: Str) -> Text {
  manager().get("/report?{options}").json_at("full_downloads")
}

test "the report lists who gets a full download with a given space and launcher" {
  with_shifting_patch(_ => {
    _ = upload_build("z", "z".repeat(1_000))
    for options in ["free_bytes=67", "free_bytes=66&in_place=true", "free_bytes=0&in_place=true"] {
      expect full_downloads(options)
        == `[{"build":"a","reason":"not_enough_space"},{"build":"z","reason":"no_patches"}]`
    }

    for options in ["free_bytes=67&in_place=true", "free_bytes={1 << 56}", "in_place=true", ""] {
      expect full_downloads(options) == `[{"build":"z","reason":"no_patches"}]`
    }

    for options in [
      "free_bytes=-1",
      "free_bytes=",
      "free_bytes={(1 << 56) + 1}",
      "in_place=maybe",
    ] {
      expect manager().get("/report?{options}").status() == 400
    }
  })
}

test "a larger patch that serves those with less space isn't unused, whatever space is asked about" {
  with_shifting_patch(id => {
    _ = add_rotated_build()
    free = each("", "&free_bytes=0", "&free_bytes=130", "&free_bytes=9000")
    report = manager().get("/report?to=s{free}&in_place={each(true, false)}")
    expect report.int_at("unused_patches.size") == 1 and report.text_at("unused_patches.0.id") == id
  })
}

// The last version without shifts wrote this. The release "e" is "a" with its first 10 bytes moved
// to the end. The patch x copies those bytes, and y, which is larger, inserts them.
const old_data = embed "../test/data_without_shifts_to_e/"
const x = "0664860463caa02017bbf8c04f04793e"
const y = "06648604642860f25cd31fd9170ffc58"
const y_file = "data/files/0664860464247860cefbc91d6bdb6ab2"

test "after an upgrade, no report lists the only patch that fits in place" {
  with_data(old_data, () => {
    stall_path(y_file)  // so that y's shift comes after the first report
    start([])
    simulate(only: [], () => {
      for _ in 0..10 {
        report = manager().get("/report")
        stall_path(none)
        if report.status() == 200 {
          expect report.json_at("unused_patches") == "[]"
        } else {
          expect refusal(report) == "409 shifts_pending"
        }
      }
    })

    expect becomes_true(2s, () => shift_of(x) == 990 and shift_of(y) == 0)
    expect manager().get("/report").json_at("unused_patches") == "[]"
    route = ask("from=a&free_bytes=100&in_place=true")
    expect route.text_at("steps.0.url") == "/patches/{y}/file"
    expect route.text_at("steps.0.kind") == "patch_in_place"
  })
}

fn with_y_unreadable(scene: fn()) {
  with_data(old_data, () => {
    deny_paths([y_file])
    start([])
    expect becomes_true(2s, () => shift_of(x) == 990)
    scene()
  })
}

test "there's no report while a patch can't get its shift, until a check marks it" {
  with_y_unreadable(() => {
    expect refusal(manager().get("/report")) == "409 shifts_pending"
    expect builder().get("/report").status() == 403
    expect ask("from=a&free_bytes=2000").text_at("steps.0.url") == "/patches/{x}/file"
    expect check_files() == [y] and manager().get("/report").json_at("unused_patches") == "[]"
  })
}

test "a missing shift holds up the report for any target, but every other refusal comes first" {
  with_y_unreadable(() => {
    expect refusal(manager().get("/report?to=a&free_bytes=0")) == "409 shifts_pending"
    expect manager().get("/report?free_bytes=").status() == 400
    expect manager().get("/report?to=other").status() == 404

    _ = withdraw("e")
    expect refusal(manager().get("/report?to=e")) == "410 withdrawn"
    expect refusal(manager().get("/report")) == "409 no_release"
  })
}

test "a check also ends the wait for a patch that can be read again" {
  with_y_unreadable(() => {
    wait(1h)  // By now, the tries for its shift are minutes apart.
    deny_paths([])
    expect check_files().is_empty()
    expect becomes_true(2s, () => manager().get("/report").status() == 200)
  })
}
