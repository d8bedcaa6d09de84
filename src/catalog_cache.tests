import tasks
import server/scenarios { anonymous }
import ./scenes { add_versions, with_server }

with scenarios

test "players who ask at once share one new catalog" {
  with_server(() => {
    add_versions(2)
    simulate(only: [], () => tasks.each_index(8, _ => {
      expect anonymous().get("/route?free_bytes=5000").status() == 200
    }))

    expect Latest.put.calls.size == 1
  })
}
