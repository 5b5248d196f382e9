// Helpers for the tests that run the real server beside an empty database, on a simulated network
// and clock. The clock starts on 2027-03-01.
import json
import server/db { Schema }
import server/scenarios { TestClient, as_user }
import server/test_db
import ./database
import ./main

const admin_token: Str = "the admin's token for tests"

pub fn with_server(scene: fn()) {
  test_db.run(main.main, database.Migrations.steps, settings: ["ADMIN_TOKEN={admin_token}"], scene)
}

pub fn with_token(name: Str, token: Str) -> TestClient {
  as_user(name).with_header("authorization", "Bearer {token}")
}

pub fn admin() -> TestClient { with_token("admin", admin_token) }

// A person as a test types them in.
pub data Entry { name: Text, birth_date: Text, ssn: Text? = none }
pub Entry is json.Json

pub data Employee { id: Int, client: TestClient, entry: Entry }

// Each name gets a number of its own.
pub fn hire(name: Str, born: Str = "1985-06-15") -> Employee {
  number = name.bytes.sum(byte => Int(byte)) * 1000 + Int(name[0])
  entry = Entry { name, birth_date: born, ssn: "2{number.zero_pad(8)}" }
  id = admin().post("/employees", json.encode(entry)).int_at("id")
  token = admin().post("/accounts/{id}/token", "").text_at("token")
  Employee { id, client: with_token(name, token), entry }
}
