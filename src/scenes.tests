// Helpers for the tests that run the real server on a simulated network, disk and clock.
import json
import server/scenarios { Reply, TestClient, as_user, becomes_true }
import ./main

const builder_token = "builder-token-0123456789"
const manager_token = "manager-token-0123456789"

pub fn with_server(scene: fn()) {
  tokens = ["BUILDER_TOKENS=ci:{builder_token}", "MANAGER_TOKENS=mia:{manager_token}"]
  scenarios.run(main.main, settings: tokens, scene)
}

pub fn builder() -> TestClient {
  as_user("ci").with_header("authorization", "Bearer {builder_token}")
}

pub fn manager() -> TestClient {
  as_user("mia").with_header("authorization", "Bearer {manager_token}")
}

pub fn upload_build(name: Str, contents: [u8]) -> Reply {
  builder().call_with_bytes("PUT", "/builds/{name}", contents)
}

pub fn upload_patch(from: Str, to: Str, patch: [u8]) -> Reply {
  builder().call_with_bytes("POST", "/patches?from={from}&to={to}", patch)
}

// Waits until the server has tested a patch.
pub fn status_after_test(id: Str) -> Text {
  expect becomes_true(1m, () => builder().get("/patches/{id}").text_at("status") != "pending")
  builder().get("/patches/{id}").text_at("status")
}

pub fn release(name: Str) -> Reply {
  manager().put("/release", json.object().put("build", name).finish())
}

pub fn withdraw(name: Str) -> Reply { manager().put("/builds/{name}/withdrawal", "") }
