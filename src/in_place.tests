// The routes of players whose launcher can patch in place.
import server/scenarios
import ./patch_writing { encode, insert }
import ./sample_bytes { noise }
import ./scenes {
  add_rotated_build, add_verified, ask, build_a, check_files, refusal, restart, shift_of,
  shifted_build, spoil, steps_for, upload_build, with_shifting_patch, withdraw,
}

with scenarios

const a = build_a()

fn query(to: Str, free: Int) -> Text { "from=a&in_place=true&to={to}&free_bytes={free}" }
fn steps_to(to: Str, free: Int) -> Text { steps_for(query(to, free)) }

test "a patch is applied in place only if the launcher can, and it fits in no other way" {
  with_shifting_patch(id => {
    if each(false, true) { restart() }

    expect shift_of(id) == 10
    expect steps_to("b", 1_067) == "patch b" and not ask(query("b", 1_067)).contains("shift_bytes")
    for free in [1_066, 67] {
      expect steps_to("b", free) == "patch_in_place b"
      expect ask(query("b", free)).int_at("steps.0.shift_bytes") == 10
    }

    expect steps_to("b", 66) == "full b" and not ask(query("b", 66)).contains("shift_bytes")
    expect steps_for("from=a&free_bytes=1066&in_place=false") == "full b"
    expect steps_for("from=a&free_bytes=1066") == "full b"
  })
}

test "in_place is true or false" {
  with_shifting_patch(_ => {
    for word in ["maybe", "", "1", "0", "on", "yes", "TRUE"] {
      expect ask("from=a&free_bytes=1066&in_place={word}").status() == 400
    }
  })
}

test "a patch with a shift of 0 needs space for itself, and for what the build gains" {
  with_shifting_patch(_ => {
    _ = (upload_build("d", a[400..]), upload_build("e", concat([a, "new"])))
    to_d = add_verified("a", "d", encode([:copy_from(400, 600)]))
    to_e = add_verified("a", "e", encode([:copy_from(0, 1_000), insert("new"), :copy_from(0, 0)]))
    expect shift_of(to_d) == 0 and shift_of(to_e) == 0
    expect steps_to("d", 21) == "patch_in_place d" and steps_to("d", 20) == "full d"
    expect steps_to("e", 53) == "patch_in_place e" and steps_to("e", 52) == "full e"
    expect ask(query("d", 21)).int_at("steps.0.shift_bytes") == 0
  })
}

// Describes a route of one step as in "patch 38", with the bytes of its download.
fn only_step(to: Str, free: Int) -> Text {
  reply = ask(query(to, free))
  expect reply.int_at("steps.size") == 1
  "{reply.text_at("steps.0.kind")} {reply.int_at("download_bytes")}"
}

test "a larger patch with a smaller shift serves those with less space" {
  with_shifting_patch(_ => {
    (small, large) = add_rotated_build()
    expect shift_of(small) == 900 and shift_of(large) == 0
    expect [129, 130, 937, 938, 1_038].map(bytes => only_step("s", bytes))
      == ["full 1000", "patch_in_place 130", "patch_in_place 130", "patch_in_place 38", "patch 38"]
  })
}

test "between routes of equal bytes, the one with no step in place isn't preferred" {
  with_shifting_patch(_ => {
    _ = upload_build("t", a[..21])
    _ = add_verified("a", "t", encode([:copy_from(0, 21)]))
    expect only_step("t", 21) == "patch_in_place 21"
    expect steps_for("from=a&to=t&free_bytes=21") == "full t"
  })
}

test "a route may mix the two kinds of patch, and passes through no withdrawn build" {
  with_shifting_patch(_ => {
    _ = upload_build("f", shifted_build() + noise(500))
    _ = add_verified("b", "f", encode([:copy_from(0, 1_010), :insert(noise(500))]))
    expect steps_to("f", 1_067) == "patch b, patch_in_place f"
    expect ask(query("f", 1_067)).int_at("download_bytes") == 587
    expect steps_to("f", 1_040) == "patch_in_place b, patch_in_place f"
    expect steps_to("f", 1_039) == "full f"

    _ = withdraw("b")
    expect steps_to("f", 1_067) == "full f"
  })
}

test "a patch in place leads to a damaged build, even after a full download, unless it's marked" {
  with_shifting_patch(id => {
    spoil("builds", "b")
    expect check_files() == ["b"] and steps_to("b", 67) == "patch_in_place b"
    expect refusal(ask(query("b", 66))) == "409 damaged_file"

    recovery = "in_place=true&free_bytes=67&installed_bytes=1000"
    expect steps_for(recovery) == "full a, patch_in_place b"
    expect ask(recovery).int_at("download_bytes") == 1_057

    spoil("patches", id)
    expect check_files() == ["b", id] and refusal(ask(query("b", 67))) == "409 damaged_file"
  })
}
