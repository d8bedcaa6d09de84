// Helpers for the tests that run the real server on a simulated network, disk and clock.
import json
import server/scenarios {
  Reply, TestClient, anonymous, as_user, becomes_true, power_loss, read_file_bytes, remove_file,
  start, stored_rows, write_file,
}
import ./main
import ./patch_writing { encode, insert }
import ./sample_bytes { noise }

pub const builder_token = "builder-token-0123456789"
const manager_token = "manager-token-0123456789"

pub fn with_server(scene: fn(), autostart: Bool = true) {
  tokens = ["BUILDER_TOKENS=ci:{builder_token}", "MANAGER_TOKENS=mia:{manager_token}"]
  scenarios.run(main.main, autostart, settings: tokens, scene)
}

// Runs a scene on a data folder that an older version wrote. The scene has to start the server.
pub fn with_data(files: [(Str, [u8])], scene: fn()) {
  with_server(autostart: false, () => {
    for (name, contents) in files { write_file("data/{name}", contents) }
    scene()
  })
}

// The last version that accepted an empty build wrote this. It has just the empty build "z".
const data_with_empty_build = embed "../test/data_with_empty_build/"

pub fn with_empty_build(scene: fn()) {
  with_data(data_with_empty_build, () => {
    start([])
    scene()
  })
}

// Loses whatever wasn't synced, and starts the server again.
pub fn restart() {
  power_loss()
  start([])
}

pub fn builder() -> TestClient {
  as_user("ci").with_header("authorization", "Bearer {builder_token}")
}

pub fn manager() -> TestClient {
  as_user("mia").with_header("authorization", "Bearer {manager_token}")
}

// Describes a refusal as in "409 no_release".
pub fn refusal(reply: Reply) -> Text { "{reply.status()} {reply.text_at("error")}" }

pub fn upload_build(name: Str, contents: [u8]) -> Reply {
  builder().call_with_bytes("PUT", "/builds/{name}", contents)
}

pub fn upload_patch(from: Str, to: Str, patch: [u8]) -> Reply {
  builder().call_with_bytes("POST", "/patches?from={from}&to={to}", patch)
}

pub fn status_of(id: Str) -> Text { builder().get("/patches/{id}").text_at("status") }

// Waits until the server has tested a patch.
pub fn status_after_test(id: Str) -> Text {
  expect becomes_true(1m, () => status_of(id) != "pending")
  status_of(id)
}

// Uploads a patch, waits for it to pass its test, and returns its id.
pub fn add_verified(from: Str, to: Str, patch: [u8]) -> Text {
  id = upload_patch(from, to, patch).text_at("id")
  expect status_after_test(id) == "verified"
  id
}

pub fn shift_of(id: Str) -> Int? {
  json.parse(builder().get("/patches/{id}").body).at("shift_bytes").opt_int()
}

pub fn release(name: Str) -> Reply {
  manager().put("/release", json.object().put("build", name).finish())
}

pub fn released() -> Text? {
  json.decode<Text?>(anonymous().get("/release").json_at("build"))
}

pub fn withdraw(name: Str) -> Reply { manager().put("/builds/{name}/withdrawal", "") }

pub fn reinstate(name: Str) -> Reply { manager().delete("/builds/{name}/withdrawal") }

pub fn get_file(table: Str, key: Str) -> Reply { anonymous().get("/{table}/{key}/file") }

pub fn ask(query: Str) -> Reply { anonymous().get("/route?{query}") }

// Describes a route as in "full 1, patch 2".
pub fn steps_for(query: Str) -> Text {
  reply = ask(query)
  List
    .filled_by(reply.int_at("steps.size"), i => {
      "{reply.text_at("steps.{i}.kind")} {reply.text_at("steps.{i}.build")}"
    })
    .join(", ")
}

// The name on the disk of a build's or a patch's file.
pub fn file_name(table: Str, key: Str) -> Text {
  row = stored_rows(table).first_where(row => row.key == key) else panic("it's stored")
  json.parse(row.value).at("file").at("name").text()
}

pub fn path_of(table: Str, key: Str) -> Text { "data/files/{file_name(table, key)}" }

pub fn overwrite(table: Str, key: Str, contents: [u8]) { write_file(path_of(table, key), contents) }

// Changes the last byte of a stored file.
pub fn spoil(table: Str, key: Str) { spoil_path(path_of(table, key)) }

pub fn spoil_path(path: Str) {
  var contents = read_file_bytes(path) else panic("it's a stored file")
  contents[contents.size - 1] ^= 1
  write_file(path, contents)
}

pub fn lose_file(table: Str, key: Str) { remove_file(path_of(table, key)) }

pub fn lose_folder() {
  scenarios.main_host().edit_disk(disk => {
    disk.files.retain((path, _) => not path.starts_with("data/files/"))
    expect disk.folders.swap_remove("data/files") is not none
  })
}

// From now on, the server may read every file but those of these builds.
pub fn deny_reading(names: [Text]) { deny_paths(names.map(name => path_of("builds", name))) }

pub fn deny_paths(paths: [Text]) { scenarios.main_host().edit_disk(disk => disk.denied = paths) }

// From now on, whoever reads this build's file waits. None lets them go on.
pub fn stall_reading(name: Str?) { stall_path(name.map(it => path_of("builds", it))) }

pub fn stall_path(path: Text?) {
  _ = scenarios.main_host().edit_disk(disk => disk.stall(path))
}

// The names of the builds that are marked as damaged, and then the ids of the patches.
pub fn marks() -> List<Text> { marks_in(manager().get("/check")) }

pub fn marks_in(reply: Reply) -> List<Text> {
  json.decode<List<Text>>(reply.json_at("damaged_builds"))
    + json.decode<List<Text>>(reply.json_at("damaged_patches"))
}

pub fn is_checking() -> Bool {
  json.decode<Bool>(manager().get("/check").json_at("running"))
}

// The marks in the first reply that says that no check is running.
pub fn marks_after_check() -> List<Text> {
  var found = List<Text>()
  expect becomes_true(5m, () => {
    reply = manager().get("/check")
    found = marks_in(reply)
    reply.json_at("running") == "false"
  })

  found
}

pub fn check_files() -> List<Text> {
  expect manager().post("/check", "").status() == 202
  marks_after_check()
}

// The contents of a sample build. Each has 1,000 bytes, and only the last tells them apart.
pub fn version(number: Int) -> Text { "{".".repeat(999)}{number}" }

// Uploads the sample builds from 1 to `count`, and releases the last.
pub fn add_versions(count: Int) {
  for number in 1..=count {
    expect upload_build("{number}", version(number)).status() == 201
  }

  expect release("{count}").status() == 200
}

// Adds a verified patch of 31 bytes between two sample builds, and returns its id.
pub fn link(from: Int, to: Int) -> Text {
  add_verified("{from}", "{to}", encode([:copy_from(0, 999), insert("{to}")]))
}

// Runs a scene with the builds "1" and "2", and no patch or release.
pub fn with_two_builds(scene: fn()) {
  with_server(() => {
    _ = (upload_build("1", "hello"), upload_build("2", "hello world"))
    scene()
  })
}

// These are for those two builds.
pub fn right_patch() -> List<u8> { encode([:copy_from(0, 5), insert(" world")]) }
pub fn wrong_patch() -> List<u8> { encode([:copy_from(0, 5), insert(" wOrld")]) }

pub fn build_a() -> List<u8> { noise(1_000) }
pub fn build_b() -> List<u8> { concat([build_a(), "new"]) }
pub fn patch_a_to_b() -> List<u8> { encode([:copy_from(0, 1_000), insert("new")]) }

// Runs a scene in which "b" is released, and passes it the id of a verified patch from "a".
pub fn with_a_and_b(scene: fn(Str)) {
  with_server(() => {
    _ = (upload_build("a", build_a()), upload_build("b", build_b()), release("b"))
    scene(add_verified("a", "b", patch_a_to_b()))
  })
}

pub fn shifted_build() -> List<u8> { concat([build_a()[..400], "0123456789", build_a()[400..]]) }

// This makes that build from "a". It has 57 bytes, and a shift of 10.
pub fn shifting_patch() -> List<u8> {
  encode([:copy_from(0, 400), insert("0123456789"), :copy_from(400, 600)])
}

// Like `with_a_and_b`, but "b" is the shifted build.
pub fn with_shifting_patch(scene: fn(Str)) {
  with_server(() => {
    _ = (upload_build("a", build_a()), upload_build("b", shifted_build()), release("b"))
    scene(add_verified("a", "b", shifting_patch()))
  })
}

// Adds the build "s", which is "a" with its first 100 bytes moved to the end. Returns the ids of
// two patches that make it: a small one that copies those bytes, and a larger one that inserts
// them.
pub fn add_rotated_build() -> (Text, Text) {
  a = build_a()
  _ = upload_build("s", concat([a[100..], a[..100]]))
  (
    add_verified("a", "s", encode([:copy_from(100, 900), :copy_from(0, 100)])),
    add_verified("a", "s", encode([:copy_from(100, 900), :insert(a[..100])])),
  )
}
