import server/access_test { Customer }
import server/request_search
import server/scenarios { anonymous }
import ./scenes { builder, link, manager, release, upload_build, version, with_server }

// All callers share one game, so this may run twice on one server.
fn set_up(_name: Str) -> Customer {
  for number in 1..=3 { _ = upload_build("{number}", version(number)) }
  _ = (link(1, 2), link(2, 3), release("3"))
  Customer { people: [manager(), builder()] }
}

// This sends thousands of generated requests, and fails if one breaks a rule in state.stet, causes
// a panic or gets a 500.
test "no sequence of requests breaks a rule" (seed: request_search.Seed) with scenarios {
  set_time_limit(5m)
  request_search.run(with_server, seed, set_up)
}

// Any route that isn't listed here is for release managers alone, including one that's added later.
const player_routes: List<Text> = [
  "GET /route",
  "GET /release",
  "GET /builds/:name/file",
  "GET /patches/:id/file",
  "GET /healthz",
]

const builder_routes: List<Text> = [
  "PUT /builds/:name", "POST /patches", "GET /builds", "GET /builds/:name", "GET /patches",
  "GET /patches/:id",
]

test "each route lets in just those that README.md names" with scenarios {
  with_server(() => {
    routes = scenarios.served_routes()
    expect (player_routes + builder_routes).all(
      listed => routes.any(((method, path)) => listed == "{method} {path}")
    )
    for (method, pattern) in routes {
      is_for_players = player_routes.has("{method} {pattern}")
      is_for_builders = is_for_players or builder_routes.has("{method} {pattern}")
      path = pattern.replace(":", "")
      expect (anonymous().call(method, path, "").status() == 401) == not is_for_players
      expect (builder().call(method, path, "").status() is 401 | 403) == not is_for_builders
      expect manager().call(method, path, "").status() is not 401 | 403
    }
  })
}
