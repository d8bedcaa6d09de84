import server/access_test { Customer }
import server/request_search
import server/scenarios
import ./scenes { builder, link, manager, release, upload_build, version, with_server }

// All callers share one game, so this may run twice on one server.
fn set_up(_name: Str) -> Customer {
  for number in 1..=3 { _ = upload_build("{number}", version(number)) }
  _ = (link(1, 2), link(2, 3), release("3"))
  Customer { people: [manager(), builder()] }
}

// This sends thousands of generated requests, and fails if one breaks a rule in state.stet, causes
// a panic or gets a 500.
test "no sequence of requests breaks a rule" (seed: request_search.Seed) with scenarios {
  set_time_limit(5m)
  request_search.run(with_server, seed, set_up)
}
