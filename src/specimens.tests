import keys
import server/scenarios { TestClient }
import ./helpers {
  add_member, created, post_bed, post_slab, post_specimen, post_taxon, put_identification,
  test_keys, with_server,
}

with scenarios
with Keys, keys.KeyChecks = test_keys()

fn first_slab(collector: TestClient) -> Int {
  created(post_slab(collector, "S1", created(post_bed(collector, "A", 0, 10)), 500))
}

test "a specimen is logged once, and can be moved or deleted" {
  with_server(() => {
    ann = add_member("ann", [:collector])
    slab = first_slab(ann)
    specimen = created(post_specimen(ann, "ROM 1", slab))
    expect post_specimen(ann, "rom 1", slab).text_at("code") == "label_taken"
    expect post_specimen(ann, "ROM 2", 99).text_at("field") == "slab_id"
    expect ann.delete("/slabs/{slab}").text_at("code") == "in_use"

    other_slab = created(post_slab(ann, "S2", 1, 500))
    expect ann.patch("/specimens/{specimen}", `{"slab_id":2}`).text_at("label") == "ROM 1"
    expect ann.get("/specimens?slab_id={slab}").int_at("items.size") == 0
    expect ann.get("/specimens?slab_id={other_slab}").int_at("items.size") == 1

    expect ann.delete("/specimens/{specimen}").status() == 204
    expect ann.get("/specimens").int_at("items.size") == 0
  })
}

test "a specialist identifies a specimen, and can withdraw that" {
  with_server(() => {
    (ann, sam) = (add_member("ann", [:collector]), add_member("sam", [:specialist]))
    specimen = created(post_specimen(ann, "ROM 1", first_slab(ann)))
    taxon = created(post_taxon(sam, "Ottoia prolifica", :species))
    expect sam.get("/specimens?identified=false").int_at("items.size") == 1

    expect put_identification(ann, specimen, taxon).status() == 403
    expect ann.patch("/specimens/{specimen}", `{"taxon_id":1}`).status() == 400
    expect put_identification(sam, specimen, taxon + 1).text_at("field") == "taxon_id"
    expect put_identification(sam, specimen, taxon).int_at("identified_by") == 2
    expect sam.get("/specimens?identified=false").int_at("items.size") == 0
    expect sam.get("/specimens?taxon_id={taxon}").int_at("items.size") == 1
    expect sam.delete("/taxa/{taxon}").text_at("code") == "in_use"

    path = "/specimens/{specimen}/identification"
    expect sam.put(path, `{}`).status() == 400
    expect sam.put(path, `{"taxon_id":null}`).json_at("identified_by") == "null"
    expect sam.get("/specimens?identified=true").int_at("items.size") == 0
  })
}
