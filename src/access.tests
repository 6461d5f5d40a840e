import json
import keys
import server/access_test { Customer }
import server/db { Schema }
import server/request_search
import server/scenarios { TestClient }
import server/test_db
import ./database
import ./main
import ./helpers {
  add_member, admin, created, new_scheme, post_bed, post_merge, post_slab, post_specimen,
  post_taxon, put_identification, put_other_half, test_keys, with_server,
}

with scenarios
with Keys, keys.KeyChecks = test_keys()

fn everyone_but(name: Str, role: Role) -> TestClient {
  add_member("{name} no {role.name}", Role.all.filter(other => other != role))
}

// Returns someone who had every role, until their token was revoked.
fn former_member(name: Str) -> TestClient {
  member = add_member("{name} left")
  id = admin().get("/accounts").int_at("items.size")
  expect admin().delete("/accounts/{id}/token").status() == 204
  member
}

// The whole team shares the quarry, so what's kept apart is each role's writes.
fn set_up_team(name: Str) -> Customer {
  // The test replaces and revokes the first account's token, which would sign the lead out.
  leaver = former_member(name)
  lead = add_member(name)
  base_mm = 10 * lead.get("/beds").int_at("items.size")
  stack =
    [0, 10, 20].map(up => created(post_bed(lead, "{name} {up}", base_mm + up, base_mm + up + 10)))
  slab = created(post_slab(lead, "{name} slab", stack[0], 500))
  _ = created(post_slab(lead, "{name} barren slab", stack[0], 500))
  halves = ["a", "b"].map(half => created(post_specimen(lead, "{name} {half}", slab)))
  taxon = created(post_taxon(lead, "{name} taxon", :species))
  _ = created(post_taxon(lead, "{name} unused taxon", :species))
  expect put_identification(lead, halves[0], taxon).status() == 200
  expect put_other_half(lead, halves[0], halves[1]).status() == 200
  counterpart = json.object().put("label", "{name} c").put("slab_id", slab)
  first_half = created(post_specimen(lead, "{name} d", slab))
  _ = created(lead.post("/specimens", counterpart.put("other_half_id", first_half).finish()))
  mistake = created(post_bed(lead, "{name} mistake", base_mm + 30, base_mm + 40))
  expect lead.delete("/beds/{mistake}").status() == 204
  synonym = created(post_taxon(lead, "{name} synonym", :species))
  expect lead.delete("/taxa/{synonym}").status() == 204

  rows = "{name} 0,{name} sheet,500,{name} e,{name} f\n{name} 0,{name} slab,500,{name} f,"
  field_sheet = "bed,slab,volume_cm3,specimen,other_half\n{rows}"
  expect lead.post("/sheets/field", field_sheet, :text).status() == 200
  names = "specimen,taxon\n{name} e,{name} taxon"
  expect lead.post("/sheets/identifications", names, :text).status() == 200

  scheme = new_scheme(lead, "{name} scheme")
  _ = created(post_merge(lead, scheme, stack[0], stack[1]))

  no_collector = everyone_but(name, :collector)
  no_specialist = everyone_but(name, :specialist)
  no_researcher = everyone_but(name, :researcher)
  Customer {
    people: [lead, no_collector, no_specialist, no_researcher],
    staff: [admin()],
    staff_only: ["/accounts/*"],
    never_changes: [
      ([lead], "select account::text from account order by id"),
      ([no_collector], "select * from bed order by id"),
      ([no_collector], "select * from slab order by id"),
      (
        [no_collector],
        "select id, label, slab_id, other_half_id, logged_by from specimen order by id",
      ),
      ([no_collector], "select * from earlier_slab_label order by 1, 2"),
      ([no_collector], "select * from earlier_specimen_label order by 1, 2"),
      ([no_specialist], "select * from taxon order by id"),
      ([no_specialist], "select * from identification_write order by specimen_id"),
      ([no_researcher], "select * from scheme order by id"),
      ([no_researcher], "select * from bed_merge order by id"),
      ([no_collector, no_specialist], "select * from scheme where id = {scheme}"),
      ([no_collector, no_specialist], "select * from bed_merge where scheme_id = {scheme}"),
    ],
    refused: [
      (no_specialist, "PUT /specimens/:id/identification"),
      (no_specialist, "POST /sheets/identifications"),
      (no_collector, "POST /sheets/field"),
      (leaver, "GET /* except /healthz"),
    ],
  }
}

// The lead tries each route first, so if one erases an identification, there's none left by the
// time that a collector tries it. These triggers note the write even if it changes nothing.
const watch_identifications: Sql = """
  create table identification_write (specimen_id bigint not null);
  create function note_identification() returns trigger language plpgsql
    as 'begin insert into identification_write values (new.id); return null; end';
  create trigger identified after update of taxon_id, identified_by on specimen
    for each row execute function note_identification();
  create trigger added_identified after insert on specimen
    for each row when (new.taxon_id is not null) execute function note_identification()
  """

fn with_watched_server(scene: fn()) {
  test_db.run(main.main, database.Migrations.steps, inserts: [watch_identifications], scene)
}

// This finds each route by itself, including any that are added later.
test "no route lets someone do the work of a role that they lack" {
  set_time_limit(5m)
  access_test.run(with_watched_server, set_up_team, read_rows: test_db.rows, except: [
    :shared("/*"),
  ])
}

// Each search takes a few seconds.
type SearchSeed = u8 where it < 32

test "no run of requests makes the server panic or answer 500" (seed: SearchSeed) {
  set_time_limit(5m)
  request_search.run(with_server, seed, set_up_team, requests: 300)
}

// Runs `check` on a database in which Ann has logged specimens 1 and 2, and identified the first.
fn with_two_specimens(check: fn()) {
  with_server(() => {
    (ann, _) = (add_member("ann"), add_member("bo"))
    bed = created(post_bed(ann, "A", 0, 10))
    for number in 1..=2 {
      _ = created(
        post_specimen(ann, "ROM {number}", created(post_slab(ann, "S{number}", bed, 500)))
      )
    }

    expect put_identification(ann, 1, created(post_taxon(ann, "Ottoia", :genus))).status() == 200
    check()
  })
}

fn is_forbidden(write: fn() -> Int fails error.Error) -> Bool {
  _ = write() catch error.Error { status: 403, .. } { return true }
  false
}

// No route sends these statements. They stand for a slip in one that's written later.
test "a collector's statement can't make, change or withdraw an identification" {
  with_two_specimens(() => with db.Pool = db.new_pool(), db.Db = test_db.of_scene() {
    rows = specimens_to_edit(Collector { account_id: 1 })
    expect not is_forbidden(() => db.execute("update {rows} set slab_id = 2"))
    expect is_forbidden(() => db.execute("update {rows} set taxon_id = null"))
    expect is_forbidden(() => db.execute("update {rows} set taxon_id = 1"))
    expect is_forbidden(() => db.execute("update {rows} set identified_by = 2"))
    expect is_forbidden(
      () => db.execute(
        "insert into {rows} (label, slab_id, logged_by, taxon_id) values ('c', 1, 1, 1)"
      )
    )
  })
}

test "a statement that adds specimens can't identify them, or reach those that are logged" {
  with_two_specimens(() => with db.Pool = db.new_pool(), db.Db = test_db.of_scene() {
    rows = specimens_to_add(Collector { account_id: 1 })
    expect db.execute("update {rows} set taxon_id = null, identified_by = null") == 0
    expect db.execute("insert into {rows} (label, slab_id, logged_by) values ('c', 1, 1)") == 1
    expect is_forbidden(
      () => db.execute(
        "insert into {rows} (label, slab_id, logged_by, taxon_id) values ('d', 1, 1, 1)"
      )
    )
    expect is_forbidden(
      () => db.execute(
        "insert into {rows} (label, slab_id, logged_by, identified_by) values ('d', 1, 1, 1)"
      )
    )
  })
}

test "a specialist's statement can't add or change a field record" {
  with_two_specimens(() => with db.Pool = db.new_pool(), db.Db = test_db.of_scene() {
    rows = specimens_to_identify(Specialist { account_id: 1 })
    expect not is_forbidden(() => db.execute("update {rows} set taxon_id = 1, identified_by = 2"))
    expect is_forbidden(() => db.execute("update {rows} set label = lower(label)"))
    expect is_forbidden(() => db.execute("update {rows} set slab_id = 2"))
    expect is_forbidden(() => db.execute("update {rows} set logged_by = 2"))
    expect is_forbidden(() => db.execute("update {rows} set other_half_id = 3 - id"))
    expect is_forbidden(
      () => db.execute("insert into {rows} (label, slab_id, logged_by) values ('c', 1, 1)")
    )
  })
}
