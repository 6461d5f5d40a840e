// These tests run the real server beside an empty database, on a simulated network and clock.
// For more steps, see
// `stet doc SCENARIO-TESTS.restarts SCENARIO-TESTS.did SCENARIO-TESTS.services`.
import json
import keys { FakeKeys }
import tasks
import server/db { Schema }
import server/scenarios {
  Reply, TestClient, anonymous, as_user, becomes_true, day, kill, start, wait,
}
import server/test_db

with scenarios

const admin_token: Str = "the admin's token for tests"

// The test database accepts any client, so its password is empty.
with Keys, KeyChecks =
  FakeKeys.with_keys([("DATABASE_URL", "".bytes), ("ADMIN_TOKEN", admin_token.bytes)])

fn with_server(scene: fn()) { test_db.run(main, database.Migrations.steps, scene) }

fn with_token(name: Str, token: Str) -> TestClient {
  as_user(name).with_header("authorization", "Bearer {token}")
}

fn admin() -> TestClient { with_token("admin", admin_token) }

fn add_member(name: Str) -> TestClient {
  body = json.object().text("name", name).text("role", "member").finish()
  id = admin().post("/accounts", body).int_at("id")
  with_token(name, admin().post("/accounts/{id}/token", "").text_at("token"))
}

fn add_bed(client: TestClient, name: Str, base_mm: Int, top_mm: Int) -> Reply {
  body = json.object().put("name", name).put("base_mm", base_mm).put("top_mm", top_mm)
  client.post("/beds", body.finish())
}

test "beds may touch, but can't overlap or share a name" {
  with_server(() => {
    ann = add_member("ann")
    expect add_bed(ann, "Great Eldonia", -100, 0).status() == 201
    expect add_bed(ann, "Great Marrella", 0, 40).status() == 201
    expect add_bed(ann, "Overlapping", 39, 80).status() == 409
    expect add_bed(ann, "great marrella", 40, 80).status() == 409
    expect add_bed(ann, "Flat", 50, 50).status() == 400
    expect add_bed(anonymous(), "Stranger's", 50, 60).status() == 401
  })
}
