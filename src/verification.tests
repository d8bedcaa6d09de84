// A patch is only judged on the bytes that were uploaded, whatever has happened to the disk since.
import server/scenarios {
  anonymous, becomes_true, checkpoint, consistently, remove_file, wait, write_file,
}
import ./patch_writing { encode, insert }
import ./scenes { builder, file_name, overwrite, upload_build, upload_patch, with_server }

with scenarios

fn add_patch(patch: [u8]) -> Text { upload_patch("1", "2", patch).text_at("id") }
fn right_patch() -> List<u8> { encode([:copy_from(0, 5), insert(" world")]) }
fn status(id: Str) -> Text { builder().get("/patches/{id}").text_at("status") }
fn stays_pending(id: Str) -> Bool { consistently(5s, () => status(id) == "pending") }
fn comes_to_be(id: Str, verdict: Str) -> Bool { becomes_true(5m, () => status(id) == verdict) }

fn with_two_builds(scene: fn()) {
  with_server(() => {
    _ = (upload_build("1", "hello"), upload_build("2", "hello world"))
    scene()
  })
}

test "no patch is judged against a damaged target, and the log names its file" {
  with_two_builds(() => {
    since = checkpoint()
    overwrite("builds", "2", each("XXXXo world", "hello worlX", "hello", "hello world!"))
    right = add_patch(right_patch())
    wrong = add_patch(encode([insert("XXXXo world")]))
    expect stays_pending(right) and stays_pending(wrong)
    expect anonymous().get("/patches/{wrong}/file").status() == 404
    expect since.was_logged(file_name("builds", "2"))

    overwrite("builds", "2", "hello world")
    expect comes_to_be(right, "verified") and comes_to_be(wrong, "rejected")
  })
}

test "no patch is judged against a damaged source" {
  with_two_builds(() => {
    overwrite("builds", "1", "world")
    right = add_patch(right_patch())
    wrong = add_patch(encode([insert("hello "), :copy_from(0, 5)]))
    expect stays_pending(right) and stays_pending(wrong)

    overwrite("builds", "1", "hello")
    expect comes_to_be(right, "verified") and comes_to_be(wrong, "rejected")
  })
}

test "a wrong patch isn't verified because damage has made it right" {
  with_two_builds(() => {
    remove_file("data/files/{file_name("builds", "1")}")  // This holds up the patch's test.
    wrong_patch = encode([:copy_from(0, 5), insert(" wOrld")])
    id = add_patch(wrong_patch)
    expect stays_pending(id)

    overwrite("patches", id, right_patch())
    overwrite("builds", "1", "hello")
    expect consistently(2m, () => status(id) == "pending")

    overwrite("patches", id, wrong_patch)
    expect comes_to_be(id, "rejected")
  })
}

test "there's no verdict if a file is written during the test" {
  with_server(() => {
    for name in ["patch", "source", "target"] { write_file(name, "hello") }
    files = OpenFiles {
      patch: io.open("patch"),
      source: io.open("source"),
      target: io.open("target"),
    }

    expect files.fail_if_changed(() => :flawed(:bad_header)) == :flawed(:bad_header)

    wait(1s)  // A write in the same tick of the clock would leave the time of the file as it was.
    written = io.open_to_write(each("patch", "source", "target"))
    expect files.fail_if_changed(() => {
      written.write_at(0, "j") catch _ { panic("the disk works") }
      :passed(0)
    }) fails _
  })
}
