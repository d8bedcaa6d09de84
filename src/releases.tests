import tasks
import server/scenarios { anonymous }
import ./patch_writing { encode, insert }
import ./scenes {
  add_verified, builder, get_file, reinstate, release, released, restart, upload_build, with_server,
  withdraw,
}

with scenarios

test "a release manager releases a stored build, and that outlasts a power loss" {
  with_server(() => {
    expect release("1").status() == 404 and released() is none
    _ = upload_build("1", "one")
    expect release("1").status() == 200

    restart()
    expect released() == "1"
  })
}

test "players and build machines can't release, withdraw or reinstate" {
  with_server(() => {
    _ = upload_build("1", "one")
    for (client, status) in [(anonymous(), 401), (builder(), 403)] {
      expect client.put("/release", `{"build":"1"}`).status() == status
      expect client.put("/builds/1/withdrawal", "").status() == status
      expect client.delete("/builds/1/withdrawal").status() == status
    }
  })
}

test "nothing that makes a withdrawn build is sent until it's reinstated" {
  with_server(() => {
    for name in ["1", "2"] { _ = upload_build(name, name) }
    onto = add_verified("1", "2", encode([insert("2")]))
    off = add_verified("2", "1", encode([insert("1")]))

    expect withdraw("2").status() == 204 and withdraw("3").status() == 404
    expect upload_build("2", "2").json_at("is_withdrawn") == "true"
    expect get_file("builds", "2").status() == 410
    expect get_file("patches", onto).status() == 410
    expect get_file("patches", off).status() == 200
    expect release("2").status() == 410

    expect reinstate("2").status() == 204
    expect get_file("builds", "2").status() == 200
    expect get_file("patches", onto).status() == 200
  })
}

test "withdrawing the only release leaves none, and withdrawing another build leaves it alone" {
  with_server(() => {
    for name in ["1", "2"] { _ = upload_build(name, name) }
    _ = release("2")
    expect withdraw("1").status() == 204 and released() == "2"
    expect withdraw("2").status() == 204 and released() is none
  })
}

test "when one manager releases a build as another withdraws it, it isn't released" {
  with_server(() => {
    _ = upload_build("1", "one")
    statuses = simulate(only: [], () => {
      tasks.map_index(2, i => if i == 0 { release("1").status() } else { withdraw("1").status() })
    })

    expect statuses == [200, 204] or statuses == [410, 204]
    expect released() is none
  })
}

test "whatever fails, an acknowledged withdrawal holds" {
  with_server(() => {
    _ = upload_build("1", "one")
    _ = release("1")
    if simulate(() => withdraw("1")).end is not :status(204) {
      expect withdraw("1").status() == 204
    }

    expect released() is none and get_file("builds", "1").status() == 410
  })
}
