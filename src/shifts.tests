// These start the server on data that was written by the last version without shifts.
import json
import tasks
import server/scenarios {
  becomes_true, consistently, remove_file, start, stored_rows, wait, write_file,
}
import ./scenes {
  check_files, deny_paths, manager, marks, restart, shift_of, shifting_patch, spoil_path, status_of,
  steps_for, upload_patch, with_data,
}

with scenarios

// "a" has 1,000 bytes, and the release "b" has 10 more after the first 400. "s" is "a" with its
// first 100 bytes moved to the end.
const old_data = embed "../test/data_without_shifts/"
const a_to_b = "066481cb0151a0069351dc32e910dc79"
const a_to_s = "066481cb01ab78e0ea5d7fc89816837a"
const rejected = "066481cb0218d89a91ad334810c9623b"

const a_file = "data/files/066481cb013a3017bd4447c205b9d11d"
const b_file = "data/files/066481cb014200f27c2e43724bfc5c9d"
const a_to_b_file = "data/files/066481cb014db8bfc4ec4451a9b8707c"

// The scene has to start the server.
fn with_old_data(scene: fn()) { with_data(old_data, scene) }

fn comes_to_have(id: Str, shift: Int, time: Duration = 2s) -> Bool {
  becomes_true(time, () => {
    expect status_of(id) == "verified"
    shift_of(id) is not none
  }) and shift_of(id) == shift
}

fn stays_without_shift(id: Str) -> Bool { consistently(1m, () => shift_of(id) is none) }

fn steps_with(free: Int) -> Text { steps_for("from=a&in_place=true&free_bytes={free}") }

test "each verified patch gets its shift, even if its builds are damaged" {
  with_old_data(() => {
    if each(false, true) {
      remove_file(a_file)
      spoil_path(b_file)
    }

    start([])
    expect comes_to_have(a_to_b, 10) and comes_to_have(a_to_s, 900)
    expect stays_without_shift(rejected) and marks().is_empty()
  })
}

test "a damaged patch is marked, holds up no other, and gets its shift once it's mended" {
  with_old_data(() => {
    if each(true, false) { spoil_path(a_to_b_file) } else { remove_file(a_to_b_file) }
    start([])
    expect comes_to_have(a_to_s, 900) and stays_without_shift(a_to_b) and marks() == [a_to_b]

    if each(false, true) { restart() }

    wait(1h)
    if each(true, false) {
      expect upload_patch("a", "b", shifting_patch()).status() == 200
    } else {
      write_file(a_to_b_file, shifting_patch())
      _ = check_files()
    }

    expect comes_to_have(a_to_b, 10) and marks().is_empty()
  })
}

test "a patch that can't be read isn't marked, and is offered only the old way until it can be" {
  with_old_data(() => {
    deny_paths([a_to_b_file])
    start([])
    expect comes_to_have(a_to_s, 900) and stays_without_shift(a_to_b) and marks().is_empty()
    expect steps_with(1_067) == "patch b" and steps_with(1_066) == "full b"

    deny_paths([])
    expect comes_to_have(a_to_b, 10, 15m)
    expect [1_067, 1_066, 67, 66].map(steps_with)
      == ["patch b", "patch_in_place b", "patch_in_place b", "full b"]
  })
}

test "a patch that's deleted before it has a shift leaves no job behind" {
  with_old_data(() => {
    deny_paths([a_to_b_file])
    start([])
    wait(1s)
    expect stored_rows("kit_jobs").size == 1
    expect manager().delete("/patches/{a_to_b}").status() == 204
    wait(1m)
    expect stored_rows("kit_jobs").is_empty()
  })
}

test "whatever fails, a patch whose new upload is acknowledged gets its shift" {
  set_time_limit(5m)
  with_old_data(() => {
    spoil_path(a_to_b_file)
    start([])
    reply = simulate(() => {
      sent = upload_patch("a", "b", shifting_patch())
      wait(1s)
      sent
    })

    if reply.end is not :status(200) {
      expect upload_patch("a", "b", shifting_patch()).status() == 200
    }

    expect comes_to_have(a_to_b, 10, 5m) and comes_to_have(a_to_s, 900, 5m) and marks().is_empty()
  })
}

test "a patch gets its shift though its damaged copy is being read as it's uploaded again" {
  set_time_limit(5m)
  with_old_data(() => {
    spoil_path(a_to_b_file)
    deny_paths([a_to_b_file])  // This puts the job off until a known time.
    start([])
    wait(500ms)
    deny_paths([])
    next_try = json.parse(stored_rows("kit_jobs")[0].value).at("next_try_at").int()
    head_start = 4 * each(-2..=10)
    simulate(only: [], () => {
      _ = tasks.sleep(Moment.from_ms(next_try - head_start) - Clock.now())
      expect upload_patch("a", "b", shifting_patch()).status() == 200
      wait(1s)
    })

    expect comes_to_have(a_to_b, 10) and marks().is_empty()
  })
}
