import tasks
import server/scenarios { anonymous }
import ./scenes {
  ask, builder, builder_token, check_files, get_file, lose_file, manager, marks, overwrite, refusal,
  release, restart, upload_build, with_empty_build, with_server, withdraw,
}

with scenarios

test "a build keeps its first bytes, even after a power loss" {
  with_server(() => {
    first = upload_build("1.0", "abc")
    expect first.status() == 201 and first.int_at("bytes") == 3
    expect first.text_at("sha256")
      == "ba7816bf8f01cfea414140de5dae2223b00361a396177a9cb410ff61f20015ad"

    restart()
    expect refusal(upload_build("1.0", "abd")) == "409 build_differs"
    expect upload_build("1.0", "abc").status() == 200
  })
}

test "when two machines upload different builds under one name, only one succeeds" {
  with_server(() => {
    statuses =
      simulate(only: [], () => tasks.map_index(2, i => upload_build("1.0", "{i}").status()))
    expect statuses.has(201) and statuses.has(409)
  })
}

test "an upload needs a token" {
  with_server(() => {
    guesser = anonymous().with_header("authorization", "Bearer [REDACTED]")
    expect anonymous().call_with_bytes("PUT", "/builds/1.0", "abc").status() == 401
    expect guesser.call_with_bytes("PUT", "/builds/1.0", "abc").status() == 401
    expect manager().call_with_bytes("PUT", "/builds/1.0", "abc").status() == 201
  })
}

test "a name has to be safe in a URL" {
  with_server(() => {
    for name in [".hidden", "a%20b", "a%3Fb", "caf%C3%A9", "x".repeat(101)] {
      expect upload_build(name, "abc").status() == 404
    }

    expect upload_build("x".repeat(100), "abc").status() == 201
  })
}

test "builds are listed by name, a page at a time" {
  with_server(() => {
    for name in ["b", "c", "a"] { _ = upload_build(name, name) }
    first = builder().get("/builds?limit=2")
    expect first.int_at("builds.size") == 2 and first.text_at("builds.0.name") == "a"

    last = builder().get("/builds?cursor={first.text_at("next")}")
    expect last.json_at("builds.0") == builder().get("/builds/c").body
    expect last.json_at("next") == "null"
    expect anonymous().get("/builds").status() == 401
  })
}

test "whatever fails, an acknowledged build is kept whole, and a retry succeeds" {
  with_server(() => {
    reply = simulate(() => upload_build("1.0", "abc"))
    retry = upload_build("1.0", "abc").status()
    expect retry == 200 or (retry == 201 and reply.end is not :status(201))
    expect get_file("builds", "1.0").body == "abc"
  })
}

test "a resumed upload doesn't make the end of a file into a build" {
  with_server(() => {
    resuming = builder().with_header("content-range", "bytes 5-9/10")
    expect resuming.call_with_bytes("PUT", "/builds/1.0", "world").status() == 400
    expect upload_build("1.0", "helloworld").status() == 201
  })
}

test "uploading a damaged build again mends it" {
  with_server(() => {
    _ = upload_build("1.0", "abc")
    overwrite("builds", "1.0", "aXc")
    expect upload_build("1.0", "abc").status() == 200
    expect get_file("builds", "1.0").body == "abc"
  })
}

test "an empty upload doesn't take a build's name" {
  with_server(() => {
    expect refusal(upload_build("2.0", "")) == "400 empty_build"
    expect builder().get("/builds/2.0").status() == 404
    expect upload_build("2.0", "x").status() == 201
    expect refusal(upload_build("2.0", "")) == "409 build_differs"
  })
}

test "however an empty build is sent, it's refused and leaves no file" {
  with_server(() => {
    framing =
      each("\r\n", "content-length: 0\r\n\r\n", "transfer-encoding: chunked\r\n\r\n0\r\n\r\n")
    head =
      "PUT /builds/2.0 HTTP/1.1\r\nhost: 127.0.0.1\r\nauthorization: Bearer {builder_token}\r\n"
    expect scenarios.write("ci", head + framing, 5s).map(refusal) == ["400 empty_build"]
    expect builder().get("/builds/2.0").status() == 404
    expect not scenarios.main_host()
      .edit_disk(disk => disk.files.any((path, _) => path.starts_with("data/files/")))
  })
}

test "an empty build that's already stored can be released, checked, mended and withdrawn" {
  with_empty_build(() => {
    expect ask("to=z&free_bytes=0").int_at("download_bytes") == 0 and release("z").status() == 200
    lose_file("builds", "z")
    expect check_files() == ["z"]
    expect upload_build("z", "").status() == 200 and marks().is_empty()
    expect refusal(upload_build("z", "x")) == "409 build_differs"
    expect withdraw("z").status() == 204
  })
}
