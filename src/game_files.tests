// No file is left in the folder unless a build or a patch has it.
import server/scenarios { count_files_containing, kill, start }
import ./patch_writing { encode, insert }
import ./scenes { builder, get_file, manager, upload_build, upload_patch, with_server }

with scenarios

test "a repeated or refused upload leaves no file behind" {
  with_server(() => {
    expect upload_build("1", "first bytes").status() == 201
    expect upload_build("1", "first bytes").status() == 200
    expect upload_build("1", "other bytes").status() == 409
    expect count_files_containing("first bytes") == 1 and count_files_containing("other bytes") == 0
  })
}

test "whatever fails during an upload, the next start keeps the file only if the build is stored" {
  with_server(() => {
    _ = simulate(() => upload_build("1", "first bytes"))
    kill()
    start([])
    if builder().get("/builds/1").status() == 200 {
      expect get_file("builds", "1").body == "first bytes"
      expect count_files_containing("first bytes") == 1
    } else {
      expect count_files_containing("first bytes") == 0
    }
  })
}

test "whatever fails, a patch's file is removed exactly if the patch is deleted" {
  with_server(() => {
    for name in ["1", "2"] { _ = upload_build(name, name) }
    id = upload_patch("1", "2", encode([insert("patch bytes")])).text_at("id")
    if simulate(() => manager().delete("/patches/{id}")).end is :status(204) {
      expect builder().get("/patches/{id}").status() == 404
    }

    kill()
    start([])
    expect count_files_containing("patch bytes") == builder().get("/patches").int_at("patches.size")
  })
}

test "a failed upload whose temporary file couldn't be removed is gone for good at the next start" {
  with_server(() => {
    _ = simulate(
      replay: "error(Disk.publish, 1, failed(other)), error(Disk.unlink, 1, failed(other))",
      () => upload_build("1", "first bytes"),
    )

    kill()
    start([])
    expect count_files_containing("first bytes") == 0
  })
}
