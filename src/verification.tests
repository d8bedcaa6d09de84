// A patch is only judged on the bytes that were uploaded, whatever has happened to the disk since.
import server/scenarios { becomes_true, checkpoint, consistently, wait, write_file }
import ./patch_writing { encode, insert }
import ./scenes {
  file_name, get_file, lose_file, overwrite, right_patch, status_of, upload_patch, with_server,
  with_two_builds, wrong_patch,
}

with scenarios

fn add_pending(patch: [u8]) -> Text { upload_patch("1", "2", patch).text_at("id") }
fn stays_pending(id: Str) -> Bool { consistently(5s, () => status_of(id) == "pending") }
fn comes_to_be(id: Str, verdict: Str) -> Bool { becomes_true(5m, () => status_of(id) == verdict) }

test "no patch is judged against a damaged target, and the log names its file" {
  with_two_builds(() => {
    since = checkpoint()
    overwrite("builds", "2", each("XXXXo world", "hello worlX", "hello", "hello world!"))
    right = add_pending(right_patch())
    wrong = add_pending(encode([insert("XXXXo world")]))
    expect stays_pending(right) and stays_pending(wrong)
    expect get_file("patches", wrong).status() == 404
    expect since.was_logged(file_name("builds", "2"))

    overwrite("builds", "2", "hello world")
    expect comes_to_be(right, "verified") and comes_to_be(wrong, "rejected")
  })
}

test "no patch is judged against a damaged source" {
  with_two_builds(() => {
    overwrite("builds", "1", "world")
    right = add_pending(right_patch())
    wrong = add_pending(encode([insert("hello "), :copy_from(0, 5)]))
    expect stays_pending(right) and stays_pending(wrong)

    overwrite("builds", "1", "hello")
    expect comes_to_be(right, "verified") and comes_to_be(wrong, "rejected")
  })
}

test "a wrong patch isn't verified because damage has made it right" {
  with_two_builds(() => {
    lose_file("builds", "1")  // This holds up the patch's test.
    id = add_pending(wrong_patch())
    expect stays_pending(id)

    overwrite("patches", id, right_patch())
    overwrite("builds", "1", "hello")
    expect consistently(2m, () => status_of(id) == "pending")

    overwrite("patches", id, wrong_patch())
    expect comes_to_be(id, "rejected")
  })
}

test "there's no verdict if a file is written during the test" {
  with_server(() => {
    for name in ["patch", "source", "target"] { write_file(name, "hello") }
    files = OpenFiles {
      patch: io.open("patch"),
      source: io.open("source"),
      target: io.open("target"),
    }

    expect files.fail_if_changed(() => :flawed(:bad_header)) == :flawed(:bad_header)

    wait(1s)  // A write in the same tick of the clock would leave the time of the file as it was.
    written = io.open_to_write(each("patch", "source", "target"))
    expect files.fail_if_changed(() => {
      written.write_at(0, "j") catch _ { panic("the disk works") }
      :passed(0)
    }) fails _
  })
}
