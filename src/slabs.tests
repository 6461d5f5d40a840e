import keys
import server/scenarios
import ./helpers { add_member, created, post_bed, post_slab, test_keys, with_server }

with scenarios
with Keys, keys.KeyChecks = test_keys()

test "a slab needs a bed, some volume and a label of its own" {
  with_server(() => {
    ann = add_member("ann")
    bed = created(post_bed(ann, "A", 0, 10))
    expect post_slab(ann, "S1", bed, 500).int_at("logged_by") == 1
    expect post_slab(ann, "s1", bed, 500).text_at("code") == "label_taken"
    expect post_slab(ann, "S2", bed, 0).status() == 400
    expect post_slab(ann, "S2", bed + 1, 500).text_at("field") == "bed_id"
  })
}

test "a slab can be moved or deleted, and its bed can't be deleted under it" {
  with_server(() => {
    ann = add_member("ann")
    (lower, upper) = (created(post_bed(ann, "A", 0, 10)), created(post_bed(ann, "B", 10, 20)))
    slab = created(post_slab(ann, "S1", lower, 500))
    expect ann.delete("/beds/{lower}").text_at("code") == "in_use"

    expect ann.patch("/slabs/{slab}", `{"bed_id":2,"volume_cm3":750}`).status() == 200
    expect ann.get("/slabs?bed_id={lower}").int_at("items.size") == 0
    expect ann.get("/slabs?bed_id={upper}").int_at("items.0.volume_cm3") == 750

    expect ann.delete("/slabs/{slab}").status() == 204
    expect ann.delete("/beds/{upper}").status() == 204
  })
}

test "a retry doesn't log the rock twice, even if a reply is lost" {
  with_server(() => {
    ann = add_member("ann")
    bed = created(post_bed(ann, "A", 0, 10))
    retrying = ann.with_header("idempotency-key", "k")
    _ = simulate(only: [:lost_reply], () => post_slab(retrying, "S1", bed, 500))
    expect post_slab(retrying, "S1", bed, 500).status() == 201
    expect ann.get("/slabs").int_at("items.size") == 1
  })
}
