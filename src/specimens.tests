import keys
import tasks
import server/db
import server/scenarios { TestClient }
import server/test_db
import ./helpers {
  add_member, column, created, post_bed, post_slab, post_specimen, post_taxon, put_identification,
  put_other_half, test_keys, with_server,
}

with scenarios
with Keys, keys.KeyChecks = test_keys()

fn first_slab(collector: TestClient) -> Int {
  created(post_slab(collector, "S1", created(post_bed(collector, "A", 0, 10)), 500))
}

test "a specimen is logged once, and can be moved or deleted" {
  with_server(() => {
    ann = add_member("ann", [:collector])
    slab = first_slab(ann)
    specimen = created(post_specimen(ann, "ROM 1", slab))
    expect post_specimen(ann, "rom 1", slab).text_at("code") == "label_taken"
    expect post_specimen(ann, "ROM 2", 99).text_at("field") == "slab_id"
    expect ann.delete("/slabs/{slab}").text_at("code") == "in_use"

    other_slab = created(post_slab(ann, "S2", 1, 500))
    expect ann.patch("/specimens/{specimen}", `{"slab_id":2}`).text_at("label") == "ROM 1"
    expect ann.get("/specimens?slab_id={slab}").int_at("items.size") == 0
    expect ann.get("/specimens?slab_id={other_slab}").int_at("items.size") == 1

    expect ann.delete("/specimens/{specimen}").status() == 204
    expect ann.get("/specimens").int_at("items.size") == 0
  })
}

test "a specialist identifies a specimen, and can withdraw that" {
  with_server(() => {
    (ann, sam) = (add_member("ann", [:collector]), add_member("sam", [:specialist]))
    specimen = created(post_specimen(ann, "ROM 1", first_slab(ann)))
    taxon = created(post_taxon(sam, "Ottoia prolifica", :species))
    expect sam.get("/specimens?identified=false").int_at("items.size") == 1

    expect put_identification(ann, specimen, taxon).status() == 403
    expect ann.patch("/specimens/{specimen}", `{"taxon_id":1}`).status() == 400
    expect put_identification(sam, specimen, taxon + 1).text_at("field") == "taxon_id"
    expect put_identification(sam, specimen, taxon).int_at("identified_by") == 2
    expect sam.get("/specimens?identified=false").int_at("items.size") == 0
    expect sam.get("/specimens?taxon_id={taxon}").int_at("items.size") == 1
    expect sam.delete("/taxa/{taxon}").text_at("code") == "in_use"

    path = "/specimens/{specimen}/identification"
    expect sam.put(path, `{}`).status() == 400
    expect sam.put(path, `{"taxon_id":null}`).json_at("identified_by") == "null"
    expect sam.get("/specimens?identified=true").int_at("items.size") == 0
  })
}

// Logs specimens 1 to `count` on one slab.
fn log_specimens(collector: TestClient, count: Int) {
  slab = first_slab(collector)
  for number in 1..=count {
    expect created(post_specimen(collector, "ROM {number}", slab)) == number
  }
}

test "two halves are paired with each other and with nothing else" {
  with_server(() => {
    ann = add_member("ann")
    log_specimens(ann, 3)
    expect put_other_half(ann, 1, 2).int_at("other_half_id") == 2
    expect put_other_half(ann, 2, 1).status() == 200
    expect put_other_half(ann, 1, 3).text_at("code") == "already_paired"
    expect put_other_half(ann, 3, 2).text_at("code") == "already_paired"
    expect put_other_half(ann, 3, 3).text_at("code") == "same_specimen"
    expect put_other_half(ann, 3, 9).text_at("field") == "other_half_id"
    expect column(ann.get("/specimens"), "items", "other_half_id") == "2 1 null"

    expect ann.delete("/specimens/2/other_half").status() == 204
    expect column(ann.get("/specimens"), "items", "other_half_id") == "null null null"
  })
}

test "a half can be paired as it's logged, and outlasts the deletion of the other" {
  with_server(() => {
    ann = add_member("ann")
    log_specimens(ann, 1)
    expect ann.post("/specimens", `{"label":"b","slab_id":1,"other_half_id":1}`).status() == 201
    expect ann.post("/specimens", `{"label":"c","slab_id":1,"other_half_id":1}`).status() == 409
    expect column(ann.get("/specimens"), "items", "other_half_id") == "2 1"

    expect ann.delete("/specimens/1").status() == 204
    expect column(ann.get("/specimens"), "items", "other_half_id") == "null"
  })
}

test "a fossil counts as what its halves agree on, and each keeps its own name" {
  with_server(() => {
    ann = add_member("ann")
    log_specimens(ann, 2)
    genus = created(post_taxon(ann, "Ottoia", :genus))
    prolifica = created(post_taxon(ann, "Ottoia prolifica", :species, genus))
    tricuspida = created(post_taxon(ann, "Ottoia tricuspida", :species, genus))
    expect put_other_half(ann, 1, 2).status() == 200

    expect put_identification(ann, 2, prolifica).status() == 200
    expect ann.get("/specimens/1").int_at("counted_as") == prolifica
    expect put_identification(ann, 1, tricuspida).status() == 200
    expect ann.get("/specimens/2").int_at("counted_as") == genus

    expect ann.delete("/specimens/1/other_half").status() == 204
    expect ann.get("/specimens/1").int_at("counted_as") == tricuspida
    expect ann.get("/specimens/2").int_at("counted_as") == prolifica
  })
}

test "halves that disagree are listed, by the taxa as they stand now" {
  with_server(() => {
    ann = add_member("ann")
    log_specimens(ann, 9)
    arthropoda = created(post_taxon(ann, "Arthropoda", :phylum))
    marrella = created(post_taxon(ann, "Marrella", :species, arthropoda))
    canadaspis = created(post_taxon(ann, "Canadaspis", :species, arthropoda))
    ottoia = created(post_taxon(ann, "Ottoia", :species))
    for half in [1, 3, 5, 7] {
      expect put_other_half(ann, half, half + 1).status() == 200
      expect put_identification(ann, half, marrella).status() == 200
    }

    for (half, taxon) in [(2, canadaspis), (4, ottoia), (6, arthropoda), (9, ottoia)] {
      expect put_identification(ann, half, taxon).status() == 200
    }

    expect column(ann.get("/specimens?conflict=true"), "items", "id") == "1 2 3 4"
    expect column(ann.get("/specimens?conflict=false"), "items", "id") == "5 6 7 8 9"
    expect column(ann.get("/specimens?conflict=true&taxon_id={marrella}"), "items", "id") == "1 3"
    expect column(ann.get("/specimens?conflict=false&identified=true&slab_id=1"), "items", "id")
      == "5 6 7 9"
    expect column(ann.get("/specimens?identified=false"), "items", "id") == "8"

    next = ann.get("/specimens?conflict=true&limit=3").text_at("next")
    expect column(ann.get("/specimens?conflict=true&limit=3&after={next}"), "items", "id") == "4"

    phylum = created(post_taxon(ann, "Lobopodia", :phylum))
    expect ann.patch("/taxa/{marrella}", "\{\"parent_id\":{phylum}}").status() == 200
    expect column(ann.get("/specimens?conflict=true"), "items", "id") == "1 2 3 4 5 6"
  })
}

test "a collector's corrections leave an identification as it was" {
  with_server(() => {
    (ann, sam) = (add_member("ann", [:collector]), add_member("sam", [:specialist]))
    log_specimens(ann, 2)
    expect created(post_slab(ann, "S2", 1, 500)) == 2
    taxon = created(post_taxon(sam, "Ottoia prolifica", :species))
    expect put_identification(sam, 1, taxon).status() == 200

    expect ann.patch("/specimens/1", `{"label":"ROM 1a","slab_id":2}`).status() == 200
    expect put_other_half(ann, 1, 2).status() == 200
    expect ann.delete(each("/specimens/2", "/specimens/1/other_half")).status() == 204

    fossil = ann.get("/specimens/1")
    expect fossil.int_at("specimen.taxon_id") == taxon
    expect fossil.int_at("specimen.identified_by") == 2
  })
}

test "no pairing or correction leaves a fossil's halves in two beds" {
  with_server(() => {
    ann = add_member("ann")
    log_specimens(ann, 1)
    upper_bed = created(post_bed(ann, "B", 10, 20))
    facing_slab = created(post_slab(ann, "S2", upper_bed, 500))
    half = created(post_specimen(ann, "ROM 1b", facing_slab))
    expect put_other_half(ann, 1, half).status() == 409

    expect ann.patch("/slabs/{facing_slab}", `{"bed_id":1}`).status() == 200
    expect put_other_half(ann, 1, half).status() == 200
    expect ann.patch("/slabs/{each(1, facing_slab)}", `{"bed_id":2}`).status() == 409
    expect created(post_slab(ann, "S3", upper_bed, 500)) == 3
    expect ann.patch("/specimens/{half}", `{"slab_id":3}`).status() == 409
  })
}

test "when two collectors claim the same half at once, only one pairs it" {
  with_server(() => {
    team = [add_member("ann"), add_member("bo")]
    log_specimens(team[0], 3)
    statuses = tasks.map_index(2, i => put_other_half(team[i], i + 1, 3).status())
    expect statuses.sorted() == [200, 409]
    expect column(team[0].get("/specimens"), "items", "other_half_id")
      == if statuses[0] == 200 { "3 null 1" } else { "null 3 2" }
  })
}

test "if halves are paired just as one's slab is moved, only one of those is done" {
  with_server(() => {
    (ann, bo) = (add_member("ann"), add_member("bo"))
    log_specimens(ann, 1)
    half = created(post_specimen(ann, "ROM 1b", created(post_slab(ann, "S2", 1, 500))))
    expect created(post_bed(ann, "B", 10, 20)) == 2
    statuses = simulate(only: [], () => tasks.map_index(2, i => {
      reply = if i == 0 {
        put_other_half(ann, 1, half)
      } else {
        bo.patch("/slabs/2", `{"bed_id":2}`)
      }

      reply.status()
    }))

    expect statuses.sorted() == [200, 409]
    expect column(ann.get("/specimens"), "items", "other_half_id")
      == if statuses[0] == 200 { "2 1" } else { "null null" }
  })
}

test "the database itself refuses a one-sided pair or a chain" {
  with_server(() => {
    log_specimens(add_member("ann"), 3)
    with db.Pool = db.new_pool(), db.Db = test_db.of_scene() {
      expect db.execute("update specimen set other_half_id = 2 where id = 1") fails error.Error {
        cause: :foreign_key("halves_face_each_other"),
        ..,
      }

      expect db.execute("update specimen set other_half_id = id % 3 + 1") fails error.Error {
        cause: :foreign_key("halves_face_each_other"),
        ..,
      }
    }
  })
}
