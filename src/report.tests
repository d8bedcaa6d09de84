import server/scenarios { anonymous }
import ./scenes { add_versions, builder, link, manager, with_server, withdraw }

with scenarios

test "the report names the unused patches and the builds that need a full download" {
  with_server(() => {
    add_versions(4)
    detour = link(2, 3)
    _ = (link(3, 4), link(2, 4))

    report = manager().get("/report")
    expect report.text_at("to") == "4"
    expect report.json_at("unused_patches")
      == `[{"id":"` + detour + `","from":"2","to":"3","bytes":31}]`
    expect report.json_at("full_downloads") == `[{"build":"1","reason":"no_patches"}]`

    other = manager().get("/report?to=3")
    expect other.int_at("unused_patches.size") == 2 and not other.contains(detour)
  })
}

test "the report shows who a withdrawal has cut off" {
  with_server(() => {
    add_versions(3)
    cut = link(1, 2)
    _ = link(2, 3)
    expect manager().get("/report").body == `{"to":"3","unused_patches":[],"full_downloads":[]}`

    _ = withdraw("2")
    report = manager().get("/report")
    expect report.int_at("unused_patches.size") == 1
      and report.text_at("unused_patches.0.id") == cut
    expect report.json_at("full_downloads") == `[{"build":"1","reason":"no_patches"}]`
  })
}

test "the report is for release managers, and needs a target" {
  with_server(() => {
    expect anonymous().get("/report").status() == 401 and builder().get("/report").status() == 403
    expect manager().get("/report").text_at("error") == "no_release"
  })
}
