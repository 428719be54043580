// The steps that the scenes share.
import json
import server/scenarios { TestClient, anonymous, as_user }

pub fn sign_up(name: Str) -> TestClient {
  as_user(name).with_login(anonymous().post("/join", "name={name}&password={name}+password", :form))
}

pub fn log_in(name: Str) -> TestClient {
  as_user(name)
    .with_login(anonymous().post("/login", "name={name}&password={name}+password", :form))
}

// Registers a clock whose fine counter is in milliseconds, and returns its path.
pub fn add_clock(client: TestClient) -> Text {
  body = "\{\"name\":\"{client.name} probe\",\"fine_modulus\":1000,\"fine_bytes\":2}"
  "/clocks/{client.post("/clocks", body).text_at("id")}"
}

pub fn add_point(client: TestClient, clock: Str, coarse: Int, fine: Int, utc: Str) -> Int {
  body = json.object().put("coarse", coarse).put("fine", fine).put("utc", utc).finish()
  client.post("{clock}/points", body).status()
}
