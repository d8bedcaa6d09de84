import gzip
import tasks
import server/scenarios { Reply, count_files_containing }
import ./patch_writing { encode, insert }
import ./sample_bytes { digest }
import ./scenes {
  add_verified, build_a, build_b, builder, get_file, lose_file, lose_folder, manager, overwrite,
  restart, upload_build, upload_patch, with_server,
}

with scenarios

// The ways in which HTTP can carry a file, or a part of one.
type Packing = plain | identity | labeled | whole_range | first_part | last_part | gzipped | form

// Returns a header, and the body that goes with it.
fn Packing.of(self, file: [u8]) -> (Text, Text, List<u8>) {
  (size, half) = (file.size, file.size / 2)
  match self {
    :plain => ("accept", "*/*", file)
    :identity => ("content-encoding", "Identity", file)
    :labeled => ("content-type", "application/gzip", file)
    :whole_range => ("content-range", "bytes 0-{size - 1}/{size}", file)
    :first_part => ("content-range", "bytes 0-{half - 1}/{size}", file[..half])
    :last_part => ("content-range", "bytes {half}-{size - 1}/{size}", file[half..])
    :gzipped => ("content-encoding", "gzip", gzip.compress(file))
    :form => (
      "content-type",
      "Multipart/Form-Data; boundary=b",
      concat(["--b\r\ncontent-disposition: form-data; name=file\r\n\r\n", file, "\r\n--b--\r\n"]),
    )
  }
}

type SampleFile = List<u8> where it.size >= 2

test "however a file is sent, it's either stored as it is or refused" (
  file: SampleFile,
  packing: Packing,
  is_patch: Bool,
) {
  with_server(() => {
    for name in ["1", "2"] { _ = upload_build(name, name) }
    (method, path) = if is_patch { ("POST", "/patches?from=1&to=2") } else { ("PUT", "/builds/3") }
    (header, value, body) = packing.of(file)
    reply = builder().with_header(header, value).call_with_bytes(method, path, body)
    if body == file {
      expect reply.text_at("sha256") == digest(file)
    } else {
      expect reply.status() == if header == "content-range" { 400 } else { 415 }
      expect builder().get("/builds").int_at("builds.size") == 2
      expect builder().get("/patches").int_at("patches.size") == 0
    }
  })
}

// Stores the builds "1" and "2", and returns the table, key and bytes of the second or of a patch.
fn add_file(is_patch: Bool) -> (Text, Text, List<u8>) {
  _ = (upload_build("1", "old"), upload_build("2", "new"))
  if not is_patch { return ("builds", "2", copy "new".bytes) }

  patch = encode([insert("new")])
  ("patches", add_verified("1", "2", patch), patch)
}

fn upload_file(is_patch: Bool, file: [u8]) -> Reply {
  if is_patch { upload_patch("1", "2", file) } else { upload_build("2", file) }
}

fn upload_new_file(is_patch: Bool) -> Reply {
  if is_patch { upload_patch("2", "1", "fresh bytes") } else { upload_build("3", "fresh bytes") }
}

test "once an upload is acknowledged, players get its bytes, whatever was on the disk" (
  is_patch: Bool,
  remains: List<u8>?,
) {
  with_server(() => {
    (table, key, file) = add_file(is_patch)
    if remains is some(bytes) { overwrite(table, key, bytes) } else { lose_file(table, key) }

    expect upload_file(is_patch, file).status() == 200
    expect get_file(table, key).bytes() == file

    // Other bytes never take their place.
    expect upload_file(is_patch, "bad").status() == if is_patch { 202 } else { 409 }
    restart()
    expect get_file(table, key).bytes() == file
  })
}

test "whatever fails, a repeated upload harms no sound file, and mends one if it's acknowledged" {
  set_time_limit(5m)
  with_server(() => {
    (table, key, file) = add_file(false)
    is_damaged = each(false, true)
    if is_damaged { overwrite(table, key, "bad") }
    reply = simulate(() => upload_file(false, file))

    restart()
    sent = get_file(table, key).bytes()
    expect sent == file or (is_damaged and reply.end is not :status(200) and sent == "bad".bytes)
  })
}

test "whatever fails after the folder is lost, uploads at once are kept, or can be sent again" {
  set_time_limit(10m)
  with_server(() => {
    is_patch = each(false, true)
    (table, key, file) = add_file(is_patch)
    lose_folder()
    replies = simulate(() => tasks.map_index(2, i => {
      if i == 0 { upload_file(is_patch, file) } else { upload_new_file(not is_patch) }
    }))

    if replies[0].end is not :status(200) { expect upload_file(is_patch, file).status() == 200 }
    if replies[1].end is not :status(201 | 202) {
      expect upload_new_file(not is_patch).status() is 200..=202
    }

    restart()
    expect get_file(table, key).bytes() == file
    expect count_files_containing("fresh bytes") == 1
  })
}

test "when a patch is deleted as it's uploaded again, it has a file exactly if it's stored" {
  set_time_limit(5m)
  with_server(() => {
    (_, id, patch) = add_file(true)
    delay = each(0..30)  // An upload takes longer, so the deletion has to wait to fall inside it.
    simulate(only: [], () => tasks.each_index(2, i => {
      if i == 0 {
        _ = tasks.sleep(Duration.from_ms(delay))
        expect manager().delete("/patches/{id}").status() == 204
      } else {
        expect upload_file(true, patch).status() is 200 | 202
      }
    }))

    expect count_files_containing("PAT1") == builder().get("/patches").int_at("patches.size")
  })
}

test "an upload ignores an idempotency key" {
  with_server(() => {
    keyed = builder().with_header("idempotency-key", "k")
    uploads = [("a", build_a()), ("b", build_b()), ("a", build_a()), ("a", build_b())]
    expect uploads.map(
      ((name, file)) => keyed.call_with_bytes("PUT", "/builds/{name}", file).status()
    ) == [201, 201, 200, 409]
  })
}
