// Releasing, withdrawing and reinstating builds, and going back to an earlier release.
import tasks
import server/scenarios { anonymous, set_disk_fault, start }
import ./patch_writing { encode, insert }
import ./sample_bytes { noise }
import ./scenes {
  add_verified, ask, build_a, build_b, builder, check_files, get_file, manager, refusal, reinstate,
  release, released, restart, spoil, steps_for, upload_build, with_a_and_b, with_data, with_server,
  withdraw,
}

with scenarios

test "a release manager releases a stored build, and that outlasts a power loss" {
  with_server(() => {
    expect release("1").status() == 404 and released() is none
    _ = upload_build("1", "one")
    expect release("1").status() == 200

    restart()
    expect released() == "1"
  })
}

test "players and build machines can't release, withdraw or reinstate" {
  with_server(() => {
    _ = upload_build("1", "one")
    for (client, status) in [(anonymous(), 401), (builder(), 403)] {
      expect client.put("/release", `{"build":"1"}`).status() == status
      expect client.put("/builds/1/withdrawal", "").status() == status
      expect client.delete("/builds/1/withdrawal").status() == status
    }
  })
}

test "nothing that makes a withdrawn build is sent until it's reinstated" {
  with_server(() => {
    for name in ["1", "2"] { _ = upload_build(name, name) }
    onto = add_verified("1", "2", encode([insert("2")]))
    off = add_verified("2", "1", encode([insert("1")]))

    expect withdraw("2").status() == 204 and withdraw("3").status() == 404
    expect upload_build("2", "2").json_at("is_withdrawn") == "true"
    expect get_file("builds", "2").status() == 410
    expect get_file("patches", onto).status() == 410
    expect get_file("patches", off).status() == 200
    expect release("2").status() == 410

    expect reinstate("2").status() == 204
    expect get_file("builds", "2").status() == 200
    expect get_file("patches", onto).status() == 200
  })
}

test "only a stored build can be reinstated" {
  with_a_and_b(_ => expect reinstate("c").status() == 404)
}

test "a release that repeats its idempotency key gets its first reply, and changes nothing" {
  with_server(() => {
    _ = (upload_build("a", build_a()), upload_build("b", build_b()))
    keyed = manager().with_header("idempotency-key", "k")
    expect keyed.put("/release", `{"build":"a"}`).status() == 200 and release("b").status() == 200

    repeated = keyed.put("/release", `{"build":"a"}`)
    expect repeated.status() == 200 and repeated.body == `{"build":"a"}` and released() == "b"
  })
}

test "withdrawing the only release leaves none, and withdrawing another build leaves it alone" {
  with_server(() => {
    for name in ["1", "2"] { _ = upload_build(name, name) }
    _ = release("2")
    expect withdraw("1").status() == 204 and released() == "2"
    expect withdraw("2").status() == 204 and released() is none
  })
}

test "when one manager releases a build as another withdraws it, it isn't released" {
  with_server(() => {
    _ = upload_build("1", "one")
    statuses = simulate(only: [], () => {
      tasks.map_index(2, i => if i == 0 { release("1").status() } else { withdraw("1").status() })
    })

    expect statuses == [200, 204] or statuses == [410, 204]
    expect released() is none
  })
}

test "whatever fails, an acknowledged withdrawal holds" {
  with_server(() => {
    _ = upload_build("1", "one")
    _ = release("1")
    if simulate(() => withdraw("1")).end is not :status(204) {
      expect withdraw("1").status() == 204
    }

    expect released() is none and get_file("builds", "1").status() == 410
  })
}

// Runs a scene with the builds "a", "b" and "c" and no release, and passes it the id of a patch of
// 21 bytes from "b" to "a".
fn with_three_builds(scene: fn(Str)) {
  with_server(() => {
    _ = (upload_build("a", build_a()), upload_build("b", build_b()))
    _ = upload_build("c", noise(1_000, seed: 2))
    scene(add_verified("b", "a", encode([:copy_from(0, 1_000)])))
  })
}

fn release_in_order(names: [Text]) {
  for name in names { expect release(name).status() == 200 }
}

fn release_after_withdrawing(name: Str) -> Text? {
  expect withdraw(name).status() == 204
  released()
}

test "routes and the report go back to the build that was released before" {
  with_three_builds(id => {
    release_in_order(["a", "b"])
    expect steps_for("from=a&free_bytes=2000") == "full b"  // This caches a catalog.
    expect release_after_withdrawing("b") == "a"
    if each(false, true) { restart() }

    expect released() == "a"
    expect steps_for("from=b&free_bytes=2000") == "patch a"
    expect ask("from=b&free_bytes=2000").text_at("steps.0.url") == "/patches/{id}/file"
    expect steps_for("from=a&free_bytes=2000") == ""
    expect steps_for("from=c&free_bytes=2000") == "full a"

    report = manager().get("/report")
    expect report.text_at("to") == "a" and report.int_at("unused_patches.size") == 0
  })
}

test "each withdrawal of the release goes back a step, until there's none" {
  with_three_builds(_ => {
    release_in_order(["a", "b", "c"])
    restart()
    expect release_after_withdrawing("c") == "b"
    expect release_after_withdrawing("c") == "b"
    expect release_after_withdrawing("b") == "a"
    expect release_after_withdrawing("a") is none

    expect refusal(ask("free_bytes=2000")) == "409 no_release"
  })
}

test "a build that was never released is never gone back to" {
  with_three_builds(_ => {
    release_in_order(["c", "a"])
    expect release_after_withdrawing("b") == "a"
    expect reinstate("b").status() == 204
    expect release_after_withdrawing("a") == "c"
  })
}

test "releasing a build again moves it to the end of the order" {
  with_three_builds(_ => {
    release_in_order(["a", "b", "a", "a"])
    expect release_after_withdrawing("a") == "b"
    if each(false, true) { expect reinstate("a").status() == 204 }
    expect release_after_withdrawing("b") is none
  })
}

test "reinstating a release that was withdrawn doesn't put it back in the order" {
  with_three_builds(_ => {
    release_in_order(["a", "b"])
    expect withdraw("b").status() == 204 and reinstate("b").status() == 204 and released() == "a"
    expect release_after_withdrawing("a") is none
    expect release("b").status() == 200 and released() == "b"
  })
}

test "a build machine can't change the order" {
  with_three_builds(_ => {
    release_in_order(["a"])
    expect builder().put("/release", `{"build":"c"}`).status() == 403
    release_in_order(["b"])
    expect builder().put("/builds/b/withdrawal", "").status() == 403 and released() == "b"
    expect release_after_withdrawing("b") == "a"
  })
}

test "a release that's refused doesn't change the order" {
  with_three_builds(_ => {
    release_in_order(["a", "b"])
    _ = withdraw("c")
    expect release("c").status() == 410 and release("d").status() == 404
    expect reinstate("c").status() == 204 and release_after_withdrawing("b") == "a"
  })
}

test "an earlier release that's withdrawn is passed over, and leaves the order" {
  with_three_builds(_ => {
    release_in_order(["a", "b", "c"])
    expect release_after_withdrawing("b") == "c"
    expect release_after_withdrawing("c") == "a"

    expect reinstate("b").status() == 204 and reinstate("c").status() == 204 and released() == "a"
    release_in_order(["c"])
    expect release_after_withdrawing("c") == "a"
    expect release_after_withdrawing("a") is none
  })
}

test "an earlier release keeps its place if it's reinstated before it's passed over" {
  with_three_builds(_ => {
    release_in_order(["a", "b", "c"])
    expect withdraw("a").status() == 204 and reinstate("a").status() == 204
    expect release_after_withdrawing("c") == "b"
    expect release_after_withdrawing("b") == "a"
  })
}

test "the server goes back to a build whose file is marked, since patches still lead to it" {
  with_three_builds(_ => {
    release_in_order(["c", "a", "b"])
    spoil("builds", "a")
    expect check_files() == ["a"] and release_after_withdrawing("b") == "a"
    expect steps_for("from=b&free_bytes=2000") == "patch a"
  })
}

// The last version that kept no order wrote this. It has the same builds and patch as above, though
// with other bytes, and "a" and then "b" were released.
const old_data = embed "../test/data_without_release_order/"

test "in data that has no order, the present release counts as the first" {
  with_data(old_data, () => {
    start([])
    expect released() == "b"

    if each(true, false) {
      release_in_order(["c"])
      if each(false, true) { restart() }
      expect release_after_withdrawing("c") == "b"
    }

    expect release_after_withdrawing("b") is none
  })
}

test "whatever fails, players who ask during a withdrawal are sent to one release or the other" {
  with_three_builds(_ => {
    release_in_order(["c", "a", "b"])
    replies = simulate(() => tasks.map_index(3, i => match i {
      0 => withdraw("b")
      1 => anonymous().get("/release")
      else => ask("from=c&free_bytes=2000")
    }))

    if replies[1].end is :status(200) { expect replies[1].text_at("build") is "a" | "b" }
    if replies[2].end is :status(200) { expect replies[2].text_at("to") is "a" | "b" }
    if replies[2].end is :status(_) {  // A crash may cut the reply off, and leave nothing to read.
      expect not replies[2].contains("no_release") and not replies[2].contains("withdrawn")
    }

    // The withdrawal and the step back were saved together, or not at all.
    is_withdrawn = builder().get("/builds/b").json_at("is_withdrawn") == "true"
    expect is_withdrawn or replies[0].end is not :status(204)
    expect released() == if is_withdrawn { "a" } else { "b" }
    expect release_after_withdrawing("b") == "a"  // A retry goes no further back.
  })
}

test "when managers withdraw the last two releases at once, the one before those is left" {
  with_three_builds(_ => {
    release_in_order(["a", "b", "c"])
    simulate(only: [], () => tasks.each_index(4, i => {
      if i < 3 { expect withdraw(["b", "c", "c"][i]).status() == 204 }
      expect ask("free_bytes=2000").status() == 200
    }))

    expect released() == "a"
  })
}

test "when one manager releases a build as another withdraws the release, the order is kept" {
  with_three_builds(_ => {
    release_in_order(["a", "b"])
    statuses = simulate(only: [], () => {
      tasks.map_index(2, i => if i == 0 { release("c").status() } else { withdraw("b").status() })
    })

    expect statuses == [200, 204] and released() == "c"
    expect release_after_withdrawing("c") == "a"
  })
}

test "the server goes back even when its disk has no space left" {
  with_three_builds(_ => {
    release_in_order(["a", "b"])
    scenarios.main_host().edit_disk(disk => disk.free_bytes = 0)
    expect upload_build("d", "d").status() == 507
    expect release_after_withdrawing("b") == "a"
  })
}

test "a withdrawal that can't be saved leaves the release and the order as they were" {
  with_three_builds(_ => {
    release_in_order(["a", "b"])
    set_disk_fault(:full)  // This refuses every write, even to the store's reserve.
    expect withdraw("b").status() == 507 and released() == "b"

    set_disk_fault(:ok)
    restart()
    expect release_after_withdrawing("b") == "a"
  })
}

type Name = a | b | c
type Action = release(Name) | withdraw(Name) | reinstate(Name) | restart
type Actions = List<Action> where it.size <= 20

// src/model.tests has these actions too, but among so many others that its order stays short.
test "the release is the last in a plain list" (first: [Name; 4], actions: Actions) {
  set_time_limit(2m)
  with_three_builds(_ => {
    var order = List<Text>(), withdrawn = Set<Text>()
    for action in first.map(name => Action.release(name)) + actions {
      match action {
        :release(build) => if release(build.name).status() == 200 {
          order = order.filter(name => name != build.name) + [build.name]
        }
        :withdraw(build) => {
          _ = withdraw(build.name)
          withdrawn.add(build.name)
          while order.last() is some(last) and withdrawn.has(last) { _ = order.pop() }
        }
        :reinstate(build) => {
          _ = reinstate(build.name)
          withdrawn.retain(name => name != build.name)
        }
        :restart => restart()
      }

      expect released() == order.last()
    }

    // Going all the way back shows the rest of the order.
    for name in reverse order.filter(it => not withdrawn.has(it)) {
      expect released() == name and withdraw(name).status() == 204
    }

    expect released() is none
  })
}
