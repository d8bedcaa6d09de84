import server/scenarios { anonymous }
import ./sample_bytes { digest }
import ./scenes { build_b, get_file, patch_a_to_b, upload_build, with_a_and_b, with_server }

with scenarios

test "a player downloads a build, and can resume from any byte" {
  with_server(() => {
    contents: List<u8> = [0, 255, 1, 254]
    _ = upload_build("1.0", contents)
    expect get_file("builds", "1.0").bytes() == contents

    rest = anonymous().with_header("range", "bytes=2-").get("/builds/1.0/file")
    expect rest.status() == 206 and rest.bytes() == contents[2..]
    expect get_file("builds", "2.0").status() == 404
  })
}

test "a download gives its file's size, digest and name, and heeds conditions and ranges" {
  with_a_and_b(id => {
    (url, file, size, name) = each(
      ("/builds/b/file", build_b(), 1_003, "b.data"),
      ("/patches/{id}/file", patch_a_to_b(), 33, "a-to-b.patch"),
    )

    head = anonymous().call("HEAD", url, "")
    expect head.status() == 200 and head.bytes().is_empty()
    expect head.header("content-length") == "{size}"
    expect head.header("etag") == "\"{digest(file)}\""
    expect head.header("content-disposition").contains("filename=\"{name}\"")

    expect anonymous().with_header("if-none-match", head.header("etag")).get(url).status() == 304
    expect anonymous().with_header("range", "bytes={size}-").get(url).status() == 416
  })
}
