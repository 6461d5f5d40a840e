// Steps that the scenes share. A scene runs the real server beside an empty database, on a
// simulated network and clock.
import json
import keys { FakeKeys }
import server/db { Schema }
import server/scenarios { Reply, TestClient, as_user }
import server/test_db
import ./access { Role }
import ./database
import ./main
import ./taxa { Rank }

const admin_token: Str = "the admin's token for tests"

// The test database accepts any client, so its password is empty.
pub fn test_keys() -> FakeKeys {
  FakeKeys.with_keys([("DATABASE_URL", "".bytes), ("ADMIN_TOKEN", admin_token.bytes)])
}

pub fn with_server(scene: fn()) { test_db.run(main.main, database.Migrations.steps, scene) }

fn with_token(name: Str, token: Str) -> TestClient {
  as_user(name).with_header("authorization", "Bearer {token}")
}

pub fn admin() -> TestClient { with_token("admin", admin_token) }

// Returns the id of what a request has to have created.
pub fn created(reply: Reply) -> Int {
  expect reply.status() == 201
  reply.int_at("id")
}

// Returns the field that a request has to have been refused for.
pub fn refused_field(reply: Reply) -> Text {
  expect reply.status() == 400
  reply.text_at("field")
}

pub fn add_member(name: Str, roles: List<Role> = Role.all.map(role => role)) -> TestClient {
  body = json.object().put("name", name).put("roles", roles)
  id = created(admin().post("/accounts", body.finish()))
  with_token(name, admin().post("/accounts/{id}/token", "").text_at("token"))
}

pub fn post_bed(client: TestClient, name: Str, base_mm: Int, top_mm: Int) -> Reply {
  body = json.object().put("name", name).put("base_mm", base_mm).put("top_mm", top_mm)
  client.post("/beds", body.finish())
}

pub fn post_slab(client: TestClient, label: Str, bed_id: Int, volume_cm3: Int) -> Reply {
  body = json.object().put("label", label).put("bed_id", bed_id).put("volume_cm3", volume_cm3)
  client.post("/slabs", body.finish())
}

pub fn post_taxon(client: TestClient, name: Str, rank: Rank, parent_id: Int? = none) -> Reply {
  body = json.object().put("name", name).put("rank", rank).put("parent_id", parent_id)
  client.post("/taxa", body.finish())
}

pub fn post_specimen(client: TestClient, label: Str, slab_id: Int) -> Reply {
  client.post("/specimens", json.object().put("label", label).put("slab_id", slab_id).finish())
}

pub fn put_identification(client: TestClient, specimen_id: Int, taxon_id: Int) -> Reply {
  body = json.object().put("taxon_id", taxon_id)
  client.put("/specimens/{specimen_id}/identification", body.finish())
}

pub fn put_other_half(client: TestClient, specimen_id: Int, other_id: Int) -> Reply {
  body = json.object().put("other_half_id", other_id)
  client.put("/specimens/{specimen_id}/other_half", body.finish())
}

pub fn new_scheme(client: TestClient, name: Str) -> Int {
  created(client.post("/schemes", json.object().put("name", name).finish()))
}

pub fn post_merge(client: TestClient, scheme_id: Int, bottom: Int, top: Int) -> Reply {
  body = json.object().put("name", "Beds {bottom} to {top}")
  ends = body.put("bottom_bed_id", bottom).put("top_bed_id", top)
  client.post("/schemes/{scheme_id}/merges", ends.finish())
}

// Returns some fields of each item in a reply's list, as JSON with spaces between them.
pub fn listed(reply: Reply, list: Str, fields: [Str]) -> List<Text> {
  List.filled_by(
    reply.int_at("{list}.size"),
    at => fields.map(field => reply.json_at("{list}.{at}.{field}")).join(" "),
  )
}

// The same for one field, with all the items on one line.
pub fn column(reply: Reply, list: Str, field: Str) -> Text {
  listed(reply, list, [field]).join(" ")
}

pub fn labels_at(client: TestClient, path: Str) -> Text {
  column(client.get(path), "items", "label")
}
