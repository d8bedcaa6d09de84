// Runs generated actions on the server and on a plain model of it. After each, a player's route has
// to be real and as small as the model's. This covers what the proofs take for granted: the
// query, the JSON, the downloads, and that every kind of change reaches the cached catalog.
import server/scenarios { anonymous, kill, start, wait }
import ./patch_writing { encode, insert }
import ./sample_bytes { digest }
import ./scenes {
  check_files, manager, marks, overwrite, refusal, reinstate, release, spoil, status_after_test,
  status_of, upload_build, upload_patch, with_server, withdraw,
}

// The names aren't in this order, and the server numbers its builds by name.
table Version | blocks: Int {
  old_one     | 2
  lite        | 1
  beta        | 3
  new_one     | 2
}

type Padding = Int where 0 <= it <= 2

type Stored = build(Version) | patch(u8)

type Action =
  | add_patch(Version, Version, Padding)
  | add_wrong_patch(Version, Version)
  | delete_patch(u8)
  | withdraw(Version)
  | reinstate(Version)
  | release(Version)
  | spoil(Stored)
  | put_back(Stored)
  | upload_again(Stored)
  | check_files
  | crash

fn contents(version: Version) -> Text { "{".".repeat(200 * version.blocks)}{Int(version)}" }
fn size_of(version: Version?) -> Int { contents(version else return 0).size }

fn patch_to(to: Version, padding: Int, last_byte: Str) -> List<u8> {
  copies = List<patch_writing.Instruction>.filled(to.blocks, :copy_from(0, 200))
  encode(copies + List.filled(padding, insert("")) + [insert(last_byte)])
}

data Link { id: Text, from: Version, to: Version, patch: List<u8> }

// Every copy is from the start, so the last one moves its bytes furthest.
fn Link.shift(self) -> Int { 200 * (@to.blocks - 1) }

// Returns how a launcher would apply this patch on a disk of this size.
fn Link.kind(self, disk: Int, in_place: Bool) -> Str? {
  left = disk - @patch.size
  if size_of(@from) + size_of(@to) <= left { return "patch" }
  if in_place and max(size_of(@to), size_of(@from) + @shift()) <= left {
    "patch_in_place"
  } else {
    none
  }
}

// `spoiled` and `marked` have builds' names and patches' ids.
type Model {
  links: List<Link> = [],
  withdrawn: List<Version> = [],
  released: List<Version> = [:new_one],  // in order, so the last is the release
  spoiled: Set<Text> = Set(),
  marked: Set<Text> = Set(),
}

// Returns a stored file's table, its key and its right bytes.
fn Model.file(self, stored: Stored) -> (Text, Text, List<u8>)? {
  match stored {
    :build(version) => ("builds", version.name, copy contents(version).bytes)
    :patch(number) => {
      if @links.is_empty() { return none }
      link = @links[Int(number) % @links.size]
      ("patches", link.id, link.patch)
    }
  }
}

fn Model.forget_damage(edit self, key: Str) {
  @spoiled.retain(other => other != key)
  @marked.retain(other => other != key)
}

// Returns the patch's id. But if it's new and one of its builds is spoiled, its test marks that
// build and gives no verdict. The patch is then deleted, since the model doesn't know when it'd be
// retried.
fn Model.upload_for_verdict(edit self, from: Version, to: Version, patch: [u8]) -> Text? {
  reply = upload_patch(from.name, to.name, patch)
  id = reply.text_at("id")
  if reply.status() == 200 { return id }
  spoiled = [from, to].first_where(version => @spoiled.has(version.name)) else return id

  wait(1s)
  @marked.add(spoiled.name)
  expect Set.of(marks()) == @marked and status_of(id) == "pending"
  expect manager().delete("/patches/{id}").status() == 204
  none
}

fn Model.act(edit self, action: Action) {
  match action {
    :add_patch(from, to, padding) => if from != to {
      patch = patch_to(to, padding, "{Int(to)}")
      id = @upload_for_verdict(from, to, patch) else return
      _ = anonymous().get("/route?free_bytes=0")  // This may cache a catalog without the verdict.
      expect status_after_test(id) == "verified"
      @links.push_unique(Link { id, from, to, patch })
      @forget_damage(id)
    }
    :add_wrong_patch(from, to) => if from != to {
      id = @upload_for_verdict(from, to, patch_to(to, 0, "")) else return
      expect status_after_test(id) == "rejected"
    }
    :delete_patch(number) => if not @links.is_empty() {
      link = @links.remove(Int(number) % @links.size)
      expect manager().delete("/patches/{link.id}").status() == 204
      @forget_damage(link.id)
    }
    :withdraw(version) => {
      expect withdraw(version.name).status() == 204
      @withdrawn.push_unique(version)
      while @released.last() is some(last) and @withdrawn.has(last) { _ = @released.pop() }
    }
    :reinstate(version) => {
      expect reinstate(version.name).status() == 204
      @withdrawn.retain(other => other != version)
    }
    :release(version) => {
      expect release(version.name).status() == if @withdrawn.has(version) { 410 } else { 200 }
      if not @withdrawn.has(version) {
        @released = @released.filter(other => other != version) + [version]
      }
    }
    :spoil(stored) => if @file(stored) is some((table, key, bytes)) {
      overwrite(table, key, bytes.map(byte => ~byte))
      @spoiled.add(key)
    }
    :put_back(stored) => if @file(stored) is some((table, key, bytes)) {
      overwrite(table, key, bytes)
      @spoiled.retain(other => other != key)
    }
    :upload_again(stored) => if @file(stored) is some((_, key, bytes)) {
      reply = if @links.first_where(link => link.id == key) is some(link) {
        upload_patch(link.from.name, link.to.name, bytes)
      } else {
        upload_build(key, bytes)
      }

      expect reply.status() == 200
      @forget_damage(key)
    }
    :check_files => {
      _ = check_files()
      @marked = @spoiled
    }
    :crash => {
      kill()
      start([])
    }
  }

  expect Set.of(marks()) == @marked
}

// Tries every sequence of at most `steps` downloads, on a disk of this size.
fn Model.fewest_bytes(
  self,
  at: Version?,
  to: Version,
  disk: Int,
  in_place: Bool,
  steps: Int = 4,
) -> Int? {
  if at == to { return 0 }
  if steps == 0 { return none }
  fulls = Version.all
    .filter(next => size_of(next) <= disk and not @marked.has(next.name))
    .map(next => (next, size_of(next)))
  patches = @links
    .filter(link => not @marked.has(link.id))
    .filter(link => at == link.from and link.kind(disk, in_place) is not none)
    .map(link => (link.to, link.patch.size))

  (fulls + patches)
    .filter(((next, _)) => not @withdrawn.has(next))
    .filter_map(((next, bytes)) => bytes + try @fewest_bytes(next, to, disk, in_place, steps - 1))
    .min()
}

type FreeBytes = Int where 0 <= it <= 14  // in fifties

// `told` is the size that the player gives for their installation.
data Player {
  installed: Version?,
  wanted: Version?,
  free: FreeBytes,
  told: FreeBytes?,
  in_place: Bool,
}

fn Model.check_route(self, player: Player) {
  free = 50 * player.free
  told = 50 * (player.told else 0)
  ends = "from={player.installed?.name else ""}&to={player.wanted?.name else ""}"
  size = if player.told is none { "" } else { "&installed_bytes={told}" }
  reply = anonymous().get("/route?{ends}&free_bytes={free}{size}&in_place={player.in_place}")
  to = player.wanted else @released.last() else {
    expect refusal(reply) == "409 no_release"
    return
  }

  installed_bytes = if player.installed is none { told } else { size_of(player.installed) }
  disk = free + installed_bytes
  fewest = @fewest_bytes(player.installed, to, disk, player.in_place)
  if not @withdrawn.has(to) and fewest is none and @marked.has(to.name) {
    expect refusal(reply) == "409 damaged_file"
    return
  }

  if @withdrawn.has(to) or fewest is none {
    expect refusal(reply)
      == if @withdrawn.has(to) { "410 withdrawn" } else { "409 not_enough_space" }
    if not @withdrawn.has(to) {
      // The player is told the least free space that would get them a route.
      needed = reply.text_at("message").words().filter_map(word => word.to_int())[0]
      least_disk = needed + installed_bytes
      expect @fewest_bytes(player.installed, to, least_disk, player.in_place) is not none
      expect @fewest_bytes(player.installed, to, least_disk - 1, player.in_place) is none
    }

    return
  }

  var at = player.installed, downloaded = 0
  for i in 0..reply.int_at("steps.size") {
    next = Version.from_name(reply.text_at("steps.{i}.build")) else panic("it's a build")
    url = reply.text_at("steps.{i}.url")
    key = url.split('/').get(2) else panic("a URL has a key")
    expect not @marked.has(key)

    // Until a check finds it, a spoiled file is sent as it is on the disk.
    file = anonymous().get(url).bytes().map(byte => if @spoiled.has(key) { ~byte } else { byte })
    expect reply.int_at("steps.{i}.bytes") == file.size
      and reply.text_at("steps.{i}.sha256") == digest(file)
    expect reply.int_at("steps.{i}.build_bytes") == size_of(next)
      and reply.text_at("steps.{i}.build_sha256") == digest(contents(next))
    expect not @withdrawn.has(next)
    if reply.text_at("steps.{i}.kind") == "full" {
      expect file == contents(next).bytes and file.size <= disk
    } else {
      link = @links.first_where(it => url == "/patches/{it.id}/file") else panic("it's a patch")
      kind = reply.text_at("steps.{i}.kind")
      expect at == link.from and link.to == next and link.kind(disk, player.in_place) == kind
      if kind == "patch_in_place" {
        expect reply.int_at("steps.{i}.shift_bytes") == link.shift()
      } else {
        expect not reply.json_at("steps.{i}").contains("shift_bytes")
      }
    }

    at = next
    downloaded += file.size
  }

  expect at == to and reply.text_at("to") == to.name
  expect fewest == downloaded and reply.int_at("download_bytes") == downloaded
}

type Turns = List<(Action, Player)> where it.size <= 12

test "every route is real, and as small as a plain model's" (
  first_links: [(Version, Version, Padding); 5],
  first_marks: [Stored?; 2],
  turns: Turns,
) with scenarios {
  set_time_limit(5m)
  with_server(() => {
    for version in Version.all { _ = upload_build(version.name, contents(version)) }
    _ = release("new_one")
    var model = Model {}
    for (from, to, padding) in first_links { model.act(:add_patch(from, to, padding)) }
    for stored in first_marks { model.act(:spoil(stored else continue)) }
    model.act(:check_files)
    for (action, player) in turns {
      model.check_route(player)
      model.act(action)
      model.check_route(player)
      model.check_route(Player { ..player, installed: none, wanted: none, told: 7 })
    }
  })
}
