import tasks
import server/scenarios { anonymous }
import ./scenes { add_versions, manager, upload_build, with_server, withdraw }

with scenarios

test "players who ask at once share one new catalog" {
  with_server(() => {
    add_versions(2)
    simulate(only: [], () => tasks.each_index(8, _ => {
      expect anonymous().get("/route?free_bytes=5000").status() == 200
    }))

    expect Latest.put.calls.size == 1
  })
}

type Caller = player | reporter | uploader | withdrawer

test "whoever calls at once, there's at most one new catalog for each change" (
  callers: [Caller; 6],
) {
  set_time_limit(5m)
  with_server(() => {
    add_versions(2)
    simulate(only: [], () => tasks.each_index(callers.size, i => {
      match callers[i] {
        :player | :reporter => {}
        :uploader => expect upload_build("new-{i}", "x").status() == 201
        :withdrawer => expect withdraw("1").status() == 204
      }

      // Each sees its own change, though it may share a catalog with the others.
      match callers[i] {
        :player => expect anonymous().get("/route?free_bytes=5000").status() == 200
        :reporter => expect manager().get("/report").status() == 200
        :uploader => expect anonymous().get("/route?to=new-{i}&free_bytes=1").status() == 200
        :withdrawer => expect anonymous().get("/route?to=1&free_bytes=5000").status() == 410
      }
    }))

    // An upload is two changes.
    changes = 2 * callers.count(it => it is :uploader) + callers.count(it => it is :withdrawer)
    expect Latest.put.calls.size <= 1 + changes
  })
}
