import tasks
import server/scenarios { anonymous, wait }
import ./patch_writing { encode, insert }
import ./scenes {
  add_verified, builder, get_file, manager, patch_a_to_b, refusal, restart, right_patch,
  status_after_test, upload_build, upload_patch, with_a_and_b, with_empty_build, with_two_builds,
  wrong_patch,
}

with scenarios

test "a right patch is verified, and can then be downloaded" {
  with_two_builds(() => {
    reply = upload_patch("1", "2", right_patch())
    expect reply.status() == 202 and reply.text_at("status") == "pending"

    id = reply.text_at("id")
    expect status_after_test(id) == "verified"
    expect get_file("patches", id).bytes() == right_patch()
  })
}

test "a wrong patch is rejected with its flaw, and is never sent" {
  with_two_builds(() => {
    id = upload_patch("1", "2", wrong_patch()).text_at("id")
    expect get_file("patches", id).status() == 404
    expect status_after_test(id) == "rejected"
    expect builder().get("/patches/{id}").text_at("flaw")
      == "the output differs from the target at byte 7"
    expect get_file("patches", id).status() == 404
  })
}

test "each kind of malformed patch is rejected with its own flaw" {
  with_a_and_b(_ => {
    right = patch_a_to_b()
    cases: List<(List<u8>, Text)> = [
      (concat(["PAT2"]), "the patch doesn't start with PAT1"),
      (concat(["PAT1X"]), "the instruction at byte 4 is neither a copy nor an insert"),
      (right[..32], "the patch ends inside the instruction at byte 21"),
      (encode([:copy_from(1, 1_000)]), "the copy at byte 4 reads past the end of the source"),
      (
        encode([:copy_from(0, 1_000), insert("new"), insert("x")]),
        "the instruction at byte 33 writes past the end of the target",
      ),
      (right[..21], "the output has 1000 bytes, which is fewer than the target"),
    ]

    for (patch, flaw) in cases {
      id = upload_patch("a", "b", patch).text_at("id")
      expect status_after_test(id) == "rejected"
      expect builder().get("/patches/{id}").text_at("flaw") == flaw
    }
  })
}

test "a patch shows its shift wherever it shows that it's verified, and at no other time" {
  with_two_builds(() => {
    patch = encode([insert("hello w"), :copy_from(4, 1), insert("rld")])
    pending = upload_patch("1", "2", patch)
    id = pending.text_at("id")
    wrong = upload_patch("1", "2", wrong_patch()).text_at("id")
    expect status_after_test(id) == "verified" and status_after_test(wrong) == "rejected"
    expect not pending.contains("shift") and not builder().get("/patches/{wrong}").contains("shift")

    if each(false, true) { restart() }

    expect builder().get("/patches/{id}").int_at("shift_bytes") == 3
    expect builder().get("/patches").int_at("patches.0.shift_bytes") == 3
    expect upload_patch("1", "2", patch).int_at("shift_bytes") == 3
  })
}

test "a patch is tested against its own source" {
  with_two_builds(() => {
    _ = upload_build("0", "jello")
    expect status_after_test(upload_patch("0", "2", right_patch()).text_at("id")) == "rejected"
    expect status_after_test(upload_patch("2", "1", right_patch()).text_at("id")) == "rejected"
  })
}

test "a patch needs a token and two different stored builds" {
  with_two_builds(() => {
    expect refusal(upload_patch("1", "3", right_patch())) == "409 unknown_build"
    expect refusal(upload_patch("3", "2", right_patch())) == "409 unknown_build"
    expect refusal(upload_patch("1", "1", right_patch())) == "400 same_build"
    expect anonymous().call_with_bytes("POST", "/patches?from=1&to=2", right_patch()).status()
      == 401
  })
}

test "when two machines upload the same patch, it's stored once" {
  with_two_builds(() => {
    replies =
      simulate(only: [], () => tasks.map_index(2, _ => upload_patch("1", "2", right_patch())))
    expect replies.map(reply => reply.status()).sorted() == [200, 202]
    expect replies[0].text_at("id") == replies[1].text_at("id")
  })
}

test "whatever fails, an acknowledged patch is kept, and gets the right verdict" {
  set_time_limit(5m)
  with_two_builds(() => {
    patches = [right_patch(), wrong_patch()]
    replies = simulate(() => {
      sent = tasks.map(patches, patch => upload_patch("1", "2", patch))
      wait(1s)
      sent
    })

    for i, verdict in ["verified", "rejected"] {
      id = upload_patch("1", "2", patches[i]).text_at("id")
      if replies[i].end is :status(202) { expect id == replies[i].text_at("id") }
      expect status_after_test(id) == verdict
      expect builder().get("/patches/{id}").contains(`"shift_bytes":0`) == (verdict == "verified")
    }
  })
}

test "patches are listed in the order of their uploads, a page at a time" {
  with_a_and_b(id => {
    ids = [id] + ["second", "third"].map(patch => upload_patch("a", "b", patch).text_at("id"))
    first = builder().get("/patches?limit=2")
    expect first.int_at("patches.size") == 2
    expect first.text_at("patches.0.id") == ids[0] and first.text_at("patches.1.id") == ids[1]

    last = builder().get("/patches?limit=2&cursor={first.text_at("next")}")
    expect last.int_at("patches.size") == 1 and last.text_at("patches.0.id") == ids[2]
    expect last.json_at("next") == "null"
  })
}

test "a page of builds or patches may have 1 to 1,000 of them" {
  with_a_and_b(_ => {
    for path in ["/builds", "/patches"] {
      expect [0, 1, 1_000, 1_001].map(limit => builder().get("{path}?limit={limit}").status())
        == [400, 200, 200, 400]
    }
  })
}

test "only a release manager deletes a patch, which is then neither listed nor sent" {
  with_two_builds(() => {
    id = add_verified("1", "2", right_patch())
    expect builder().delete("/patches/{id}").status() == 403
    expect builder().get("/patches").text_at("patches.0.id") == id

    expect manager().delete("/patches/{id}").status() == 204
    expect manager().delete("/patches/{id}").status() == 404
    expect builder().get("/patches").int_at("patches.size") == 0
    expect get_file("patches", id).status() == 404
  })
}

test "a patch that's deleted while it's being tested stays deleted" {
  with_two_builds(() => {
    simulate(only: [], () => {
      id = upload_patch("1", "2", right_patch()).text_at("id")
      expect manager().delete("/patches/{id}").status() == 204
      wait(1m)
    })

    expect builder().get("/patches").int_at("patches.size") == 0
  })
}

test "patches may lead to and from a stored empty build, but an empty patch is rejected" {
  with_empty_build(() => {
    _ = upload_build("1", "hello")
    expect get_file("builds", "z").body == ""
    _ = (add_verified("1", "z", encode([])), add_verified("z", "1", encode([insert("hello")])))
    expect status_after_test(upload_patch("1", "z", "").text_at("id")) == "rejected"
    expect anonymous().get("/route?from=1&to=z&free_bytes=0").int_at("download_bytes") == 0
  })
}
