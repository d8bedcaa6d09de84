import tasks
import server/scenarios { anonymous, kill, start }
import ./patch_writing { encode }
import ./sample_bytes { digest }
import ./scenes {
  add_versions, ask, link, manager, refusal, reinstate, status_after_test, steps_for, upload_patch,
  version, with_a_and_b, with_server, withdraw,
}

with scenarios

test "each step says what to download and what that makes" {
  with_server(() => {
    add_versions(3)
    _ = (link(1, 2), link(2, 3))
    route = ask("from=1&free_bytes=5000")
    expect route.text_at("from") == "1" and route.text_at("to") == "3"
    expect route.int_at("steps.size") == 2 and route.int_at("download_bytes") == 62

    for i in 0..2 {
      file = anonymous().get(route.text_at("steps.{i}.url")).bytes()
      expect route.int_at("steps.{i}.bytes") == file.size
      expect route.text_at("steps.{i}.sha256") == digest(file)
      expect route.int_at("steps.{i}.build_bytes") == 1_000
      expect route.text_at("steps.{i}.build_sha256") == digest(version(i + 2))
    }

    expect steps_for("from=3&free_bytes=0") == ""
    expect steps_for("from=1&to=2&free_bytes=5000") == "patch 2"
  })
}

test "a player with no space for a patch gets the full file, unless that doesn't fit either" {
  with_server(() => {
    add_versions(2)
    _ = link(1, 2)
    expect steps_for("from=1&free_bytes=1031") == "patch 2"
    expect steps_for("from=1&free_bytes=1030") == "full 2"
    expect anonymous().get(ask("from=1&free_bytes=0").text_at("steps.0.url")).body == version(2)

    expect steps_for("free_bytes=1000") == "full 2"
    expect refusal(ask("free_bytes=999")) == "409 not_enough_space"
  })
}

test "a build that the server never stored counts as no build" {
  with_server(() => {
    add_versions(1)
    expect steps_for("from=beta+0.1&free_bytes=1000") == "full 1"
    expect ask("from=beta+0.1&free_bytes=1000").json_at("from") == "null"
  })
}

test "a rejected or deleted patch is in no route" {
  with_server(() => {
    add_versions(2)
    wrong = upload_patch("1", "2", encode([:copy_from(0, 1_000)])).text_at("id")
    expect steps_for("from=1&free_bytes=5000") == "full 2"
    expect status_after_test(wrong) == "rejected"
    expect steps_for("from=1&free_bytes=5000") == "full 2"

    right = link(1, 2)
    expect steps_for("from=1&free_bytes=5000") == "patch 2"
    expect manager().delete("/patches/{right}").status() == 204
    expect steps_for("from=1&free_bytes=5000") == "full 2"
  })
}

test "routes avoid a build from the moment that it's withdrawn until it's reinstated" {
  with_server(() => {
    add_versions(3)
    _ = (link(1, 2), link(2, 3))
    expect steps_for("from=1&free_bytes=5000") == "patch 2, patch 3"

    _ = withdraw("2")
    expect steps_for("from=1&free_bytes=5000") == "full 3"
    expect steps_for("from=2&free_bytes=5000") == "patch 3"
    expect ask("from=1&to=2&free_bytes=5000").status() == 410
    kill()
    start([])
    expect steps_for("from=1&free_bytes=5000") == "full 3"

    _ = reinstate("2")
    expect steps_for("from=1&free_bytes=5000") == "patch 2, patch 3"
  })
}

test "a route needs a target and the player's free space" {
  with_server(() => {
    expect refusal(ask("free_bytes=5000")) == "409 no_release"
    add_versions(1)
    expect ask("to=9&free_bytes=5000").status() == 404
    for query in ["from=1", "free_bytes=-1", "free_bytes=1e3", "free_bytes=9223372036854775807"] {
      expect ask(query).status() == 400
    }
  })
}

test "players who ask during a withdrawal don't leave the old routes in the cache" {
  with_server(() => {
    add_versions(3)
    _ = (link(1, 2), link(2, 3))
    simulate(only: [], () => tasks.each_index(3, i => {
      if i == 0 {
        expect withdraw("2").status() == 204
        expect steps_for("from=1&free_bytes=5000") == "full 3"
      } else {
        expect steps_for("from=1&free_bytes=5000") is "patch 2, patch 3" | "full 3"
      }
    }))

    expect steps_for("from=1&free_bytes=5000") == "full 3"
  })
}

test "a player whose build is unknown isn't told that its space was counted" {
  with_server(() => {
    add_versions(1)
    expect ask("from=0.9&free_bytes=500").text_at("message")
      == "the update needs 1000 bytes of free space"
  })
}

test "the game may take the place of an installation that the server never stored" {
  with_a_and_b(_ => {
    for from in ["from=ancient&", ""] {
      expect steps_for("{from}free_bytes=500&installed_bytes=503") == "full b"
      expect ask("{from}free_bytes=500&installed_bytes=503").json_at("from") == "null"

      reply = ask("{from}free_bytes=500&installed_bytes=502")
      expect refusal(reply) == "409 not_enough_space"
      expect reply.text_at("message") == "the update needs 501 bytes of free space"
    }
  })
}

test "a stored build counts for its recorded size, whatever the player says" {
  with_a_and_b(_ => {
    reply = ask("from=a&free_bytes=2&installed_bytes=5000")
    expect refusal(reply) == "409 not_enough_space"
    expect reply.text_at("message") == "the update needs 3 bytes of free space"
  })
}

test "installed_bytes has the same limits as free_bytes" {
  with_a_and_b(_ => {
    most = 1 << 56
    expect steps_for("from=ancient&free_bytes={most}&installed_bytes={most}") == "full b"
    for bytes in ["-1", "1e3", "", "{most + 1}"] {
      expect ask("from=a&free_bytes={bytes}").status() == 400
      expect ask("from=a&free_bytes=2000&installed_bytes={bytes}").status() == 400
    }
  })
}

test "a player gets a route exactly if the game fits in place of their installation" {
  with_a_and_b(_ => {
    for from in ["", "ancient", "a"] {
      for free in [0, 2, 3, 500, 1_002, 1_003] {
        for told in [0, 1, 502, 503, 1_003, 1 << 56] {
          installed = if from == "a" { 1_000 } else { told }
          reply = ask("from={from}&free_bytes={free}&installed_bytes={told}")
          expect reply.status() == if free + installed >= 1_003 { 200 } else { 409 }
        }
      }
    }
  })
}
