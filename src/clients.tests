// Helpers for the tests that run the real server on a simulated network, disk and clock.
import json
import server/scenarios { TestClient, anonymous, as_user }

pub fn sign_up(name: Str) -> TestClient {
  as_user(name).with_login(anonymous().post("/join", "name={name}&password={name}+password", :form))
}

pub fn log_in(name: Str) -> TestClient {
  as_user(name)
    .with_login(anonymous().post("/login", "name={name}&password={name}+password", :form))
}

// Returns the new bank's path.
pub fn new_bank(owner: TestClient) -> Text {
  reply = owner.post("/banks", json.object().put("name", "Words of {owner.name}").finish())
  "/banks/{reply.text_at("id")}"
}
