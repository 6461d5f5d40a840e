// Upgrades of databases that older builds left.
import keys
import sql
import server/scenarios
import server/test_db
import ./helpers { add_member, admin, post_slab, post_taxon, refused_field, test_keys }
import ./main
import ./name_helpers { Named }

with scenarios
with Keys, keys.KeyChecks = test_keys()

// The steps that two older builds had.
const before_name_keys = main_tables

const before_case_folding =
  before_name_keys + [name_key.create_first_name_key] + name_key.superseded_indexes

test "a name that was stored before names had keys is kept, and counts as taken" {
  pasted: Sql = "insert into taxon (name, rank) values ('Ottoia\u{a0}prolifica', 'genus')"
  test_db.run(main.main, before_name_keys, inserts: [pasted], () => {
    sam = add_member("sam", [:specialist])
    expect sam.patch("/taxa/1", `{"rank":"species"}`).text_at("name") == "Ottoia\u{a0}prolifica"
    expect post_taxon(sam, "Ottoia prolifica", :species).text_at("code") == "name_taken"
  })
}

const old_slab: Sql = """
  insert into account (name, roles) values ('Bo', '\{}');
  insert into bed (name, base_mm, top_mm) values ('A', 0, 1);
  insert into slab (label, bed_id, volume_cm3, logged_by) values ('Weiß 1', 1, 500, 1)
  """

test "a label that was stored before case was folded counts as taken" {
  test_db.run(main.main, before_case_folding, inserts: [old_slab], () => {
    expect post_slab(add_member("ann"), "WEISS 1", 1, 500).text_at("code") == "label_taken"
  })
}

test "two stored labels that now read the same stop the upgrade, and can be found" {
  twin: Sql =
    "insert into slab (label, bed_id, volume_cm3, logged_by) values ('WEISS 1', 1, 500, 1)"
  test_db.run(main.main, before_case_folding, autostart: false, inserts: [old_slab, twin], () => {
    expect scenarios.start_command("").wait_for_exit(1m) == 2
    expect test_db.rows("select label from slab order by id") == [["Weiß 1"], ["WEISS 1"]]

    // As README.md says.
    expect test_db.rows(
      "select array_agg(id) from slab group by name_key(label) having count(*) > 1"
    ) == [["\{1,2}"]]
  })
}

const blank_records: Sql = """
  insert into account (name, roles) values (U&'\\200b', '\{}');
  insert into bed (name, base_mm, top_mm) values (U&'\\200b', 0, 1);
  insert into slab (label, bed_id, volume_cm3, logged_by) values (U&'\\200b', 1, 500, 1);
  insert into taxon (name, rank) values (U&'\\200b', 'species');
  insert into specimen (label, slab_id, logged_by, taxon_id) values (U&'\\200b', 1, 1, 1)
  """

test "a blank name from an older build is listed, and can be corrected or deleted" {
  is_corrected = each(true, false)
  test_db.run(main.main, before_case_folding, inserts: [blank_records], () => {
    ann = add_member("ann")
    expect admin().get("/accounts").text_at("items.0.name") == "\u{200b}"
    expect ann.get("/reports/abundance").text_at("units.0.taxa.0.name") == "\u{200b}"
    expect ann.get("/reports/diversity?sample_size=1").int_at("units.0.rank") == 1
    expect ann.get("/reports/turnover?sample_size=1").status() == 200
    for (kind, other_field) in [
      (Named.specimen, `{"slab_id":1}`),
      (Named.slab, `{"volume_cm3":600}`),
      (Named.bed, `{"top_mm":2}`),
      (Named.taxon, `{"rank":"genus"}`),
    ] {
      path = "{kind.path}/1"
      expect ann.get(kind.path).text_at("items.0.{kind.field}") == "\u{200b}"
      expect ann.patch(path, other_field).text_at(kind.field) == "\u{200b}"
      expect refused_field(ann.patch(path, "\{\"{kind.field}\":null}")) == kind.field
      if is_corrected {
        expect ann.patch(path, kind.body("Named", 0)).text_at(kind.field) == "Named"
      } else {
        expect ann.delete(path).status() == 204
      }
    }
  })
}
