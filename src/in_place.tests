// What players and release managers see now that a launcher may patch in place.
import server/scenarios
import ./patch_writing { Instruction, encode, insert }
import ./sample_bytes { noise }
import ./scenes {
  add_verified, ask, build_a, check_files, manager, refusal, release, restart, shift_of, spoil,
  steps_for, upload_build, with_server, withdraw,
}

with scenarios

const a = build_a()
const b = concat([a[..400], "0123456789", a[400..]])

// Stores a build and a verified patch that makes it, and returns the patch's id.
fn add_build(name: Str, contents: [u8], from: Str, patch: [Instruction]) -> Text {
  _ = upload_build(name, contents)
  add_verified(from, name, encode(patch))
}

// Runs a scene in which "b" is released, and passes it the id of a patch of 57 bytes from "a".
fn with_patch(scene: fn(Str)) {
  with_server(() => {
    _ = upload_build("a", a)
    id = add_build("b", b, "a", [:copy_from(0, 400), insert("0123456789"), :copy_from(400, 600)])
    _ = release("b")
    scene(id)
  })
}

fn query(to: Str, free: Int) -> Text { "from=a&in_place=true&to={to}&free_bytes={free}" }
fn steps_to(to: Str, free: Int) -> Text { steps_for(query(to, free)) }

test "a patch is applied in place only if the launcher can, and it fits in no other way" {
  with_patch(id => {
    if each(false, true) { restart() }

    expect shift_of(id) == 10
    expect steps_to("b", 1_067) == "patch b" and not ask(query("b", 1_067)).contains("shift_bytes")
    for free in [1_066, 67] {
      expect steps_to("b", free) == "patch_in_place b"
      expect ask(query("b", free)).int_at("steps.0.shift_bytes") == 10
    }

    expect steps_to("b", 66) == "full b" and not ask(query("b", 66)).contains("shift_bytes")
    expect steps_for("from=a&free_bytes=1066&in_place=false") == "full b"
    expect steps_for("from=a&free_bytes=1066") == "full b"
  })
}

test "in_place is true or false" {
  with_patch(_ => {
    for word in ["maybe", "", "1", "0", "on", "yes", "TRUE"] {
      expect ask("from=a&free_bytes=1066&in_place={word}").status() == 400
    }
  })
}

test "a patch with a shift of 0 needs space for itself, and for what the build gains" {
  with_patch(_ => {
    to_d = add_build("d", a[400..], "a", [:copy_from(400, 600)])
    to_e = add_build("e", concat([a, "new"]), "a", [
      :copy_from(0, 1_000),
      insert("new"),
      :copy_from(0, 0),
    ])
    expect shift_of(to_d) == 0 and shift_of(to_e) == 0
    expect steps_to("d", 21) == "patch_in_place d" and steps_to("d", 20) == "full d"
    expect steps_to("e", 53) == "patch_in_place e" and steps_to("e", 52) == "full e"
    expect ask(query("d", 21)).int_at("steps.0.shift_bytes") == 0
  })
}

// Describes a route of one step as in "patch 38", with the bytes of its download.
fn only_step(to: Str, free: Int) -> Text {
  reply = ask(query(to, free))
  expect reply.int_at("steps.size") == 1
  "{reply.text_at("steps.0.kind")} {reply.int_at("download_bytes")}"
}

test "a larger patch with a smaller shift serves those with less space, so it isn't unused" {
  with_patch(id => {
    s = concat([a[100..], a[..100]])
    small = add_build("s", s, "a", [:copy_from(100, 900), :copy_from(0, 100)])
    large = add_build("s", s, "a", [:copy_from(100, 900), :insert(a[..100])])
    expect shift_of(small) == 900 and shift_of(large) == 0
    expect [129, 130, 937, 938, 1_038].map(bytes => only_step("s", bytes))
      == ["full 1000", "patch_in_place 130", "patch_in_place 130", "patch_in_place 38", "patch 38"]

    free = each("", "&free_bytes=0", "&free_bytes=130", "&free_bytes=9000")
    report = manager().get("/report?to=s{free}&in_place={each(true, false)}")
    expect report.int_at("unused_patches.size") == 1 and report.text_at("unused_patches.0.id") == id
  })
}

test "between routes of equal bytes, the one with no step in place isn't preferred" {
  with_patch(_ => {
    _ = add_build("t", a[..21], "a", [:copy_from(0, 21)])
    expect only_step("t", 21) == "patch_in_place 21"
    expect steps_for("from=a&to=t&free_bytes=21") == "full t"
  })
}

test "a route may mix the two kinds of patch, and passes through no withdrawn build" {
  with_patch(_ => {
    _ = add_build("f", b + noise(500), "b", [:copy_from(0, 1_010), :insert(noise(500))])
    expect steps_to("f", 1_067) == "patch b, patch_in_place f"
    expect ask(query("f", 1_067)).int_at("download_bytes") == 587
    expect steps_to("f", 1_040) == "patch_in_place b, patch_in_place f"
    expect steps_to("f", 1_039) == "full f"

    _ = withdraw("b")
    expect steps_to("f", 1_067) == "full f"
  })
}

test "a patch in place leads to a damaged build, even after a full download, unless it's marked" {
  with_patch(id => {
    spoil("builds", "b")
    expect check_files() == ["b"] and steps_to("b", 67) == "patch_in_place b"
    expect refusal(ask(query("b", 66))) == "409 damaged_file"

    recovery = "in_place=true&free_bytes=67&installed_bytes=1000"
    expect steps_for(recovery) == "full a, patch_in_place b"
    expect ask(recovery).int_at("download_bytes") == 1_057

    spoil("patches", id)
    expect check_files() == ["b", id] and refusal(ask(query("b", 67))) == "409 damaged_file"
  })
}

fn full_downloads(options: Str) -> Text {
  manager().get("/report?{options}").json_at("full_downloads")
}

test "the report lists who gets a full download with a given space and launcher" {
  with_patch(_ => {
    _ = upload_build("z", "z".repeat(1_000))
    for options in ["free_bytes=67", "free_bytes=66&in_place=true", "free_bytes=0&in_place=true"] {
      expect full_downloads(options)
        == `[{"build":"a","reason":"not_enough_space"},{"build":"z","reason":"no_patches"}]`
    }

    for options in ["free_bytes=67&in_place=true", "free_bytes={1 << 56}", "in_place=true", ""] {
      expect full_downloads(options) == `[{"build":"z","reason":"no_patches"}]`
    }

    for options in [
      "free_bytes=-1",
      "free_bytes=",
      "free_bytes={(1 << 56) + 1}",
      "in_place=maybe",
    ] {
      expect manager().get("/report?{options}").status() == 400
    }
  })
}
