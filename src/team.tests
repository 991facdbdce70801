// Helpers for the tests that run the real server, on a simulated network, disk and clock.
import json
import server/scenarios { TestClient, anonymous, as_user }

pub const admin_settings: List<Text> = ["ADMIN_NAME=ada", "ADMIN_PASSWORD=ada password"]

pub fn log_in(name: Str) -> TestClient {
  as_user(name)
    .with_login(anonymous().post("/login", "name={name}&password={name}+password", :form))
}

// Has the admin add a member, and logs them in.
pub fn hire(name: Str, role: Str) -> TestClient {
  body = json.object().put("name", name).put("password", "{name} password").put("role", role)
  expect log_in("ada").post("/members", body.finish()).status() == 201
  log_in(name)
}
