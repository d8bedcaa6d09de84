import tasks
import server/scenarios { anonymous, power_loss, start }
import ./patch_writing { encode, insert }
import ./scenes {
  builder, manager, release, status_after_test, upload_build, upload_patch, with_server, withdraw,
}

with scenarios

fn released() -> Text { anonymous().get("/release").json_at("build") }

test "a release manager releases a stored build, and that outlasts a power loss" {
  with_server(() => {
    expect release("1").status() == 404 and released() == "null"
    _ = upload_build("1", "one")
    expect release("1").status() == 200

    power_loss()
    start([])
    expect released() == `"1"`
  })
}

test "players and build machines can't release, withdraw or reinstate" {
  with_server(() => {
    _ = upload_build("1", "one")
    for (client, refusal) in [(anonymous(), 401), (builder(), 403)] {
      expect client.put("/release", `{"build":"1"}`).status() == refusal
      expect client.put("/builds/1/withdrawal", "").status() == refusal
      expect client.delete("/builds/1/withdrawal").status() == refusal
    }
  })
}

test "nothing that makes a withdrawn build is sent until it's reinstated" {
  with_server(() => {
    for name in ["1", "2"] { _ = upload_build(name, name) }
    onto = upload_patch("1", "2", encode([insert("2")])).text_at("id")
    off = upload_patch("2", "1", encode([insert("1")])).text_at("id")
    expect status_after_test(onto) == "verified" and status_after_test(off) == "verified"

    expect withdraw("2").status() == 204 and withdraw("3").status() == 404
    expect upload_build("2", "2").json_at("is_withdrawn") == "true"
    expect anonymous().get("/builds/2/file").status() == 410
    expect anonymous().get("/patches/{onto}/file").status() == 410
    expect anonymous().get("/patches/{off}/file").status() == 200
    expect release("2").status() == 410

    expect manager().delete("/builds/2/withdrawal").status() == 204
    expect anonymous().get("/builds/2/file").status() == 200
    expect anonymous().get("/patches/{onto}/file").status() == 200
  })
}

test "withdrawing the only release leaves none, and withdrawing another build leaves it alone" {
  with_server(() => {
    for name in ["1", "2"] { _ = upload_build(name, name) }
    _ = release("2")
    expect withdraw("1").status() == 204 and released() == `"2"`
    expect withdraw("2").status() == 204 and released() == "null"
  })
}

test "when one manager releases a build as another withdraws it, it isn't released" {
  with_server(() => {
    _ = upload_build("1", "one")
    statuses = simulate(only: [], () => {
      tasks.map_index(2, i => if i == 0 { release("1").status() } else { withdraw("1").status() })
    })

    expect statuses == [200, 204] or statuses == [410, 204]
    expect released() == "null"
  })
}

test "whatever fails, an acknowledged withdrawal holds" {
  with_server(() => {
    _ = upload_build("1", "one")
    _ = release("1")
    if simulate(() => withdraw("1")).end is not :status(204) {
      expect withdraw("1").status() == 204
    }

    expect released() == "null" and anonymous().get("/builds/1/file").status() == 410
  })
}
