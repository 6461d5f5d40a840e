import keys
import tasks
import server/db
import server/scenarios { Reply, TestClient }
import server/test_db
import ./helpers {
  add_member, column, created, labels_at, listed, new_scheme, post_merge, post_bed, post_slab,
  post_specimen, post_taxon, put_identification, put_other_half, test_keys, with_server,
}
import ./sheet_helpers { log, taxon_header, with_quarry }

with scenarios
with Keys, keys.KeyChecks = test_keys()

const trilobita = 1
const olenoides = 2
const marrella = 3
const ottoia = 4

// Returns someone who has every role, once the taxa above exist.
fn open_quarry() -> TestClient {
  ann = add_member("ann")
  expect created(post_taxon(ann, "Trilobita", :class)) == trilobita
  expect created(post_taxon(ann, "Olenoides serratus", :species, trilobita)) == olenoides
  expect created(post_taxon(ann, "Marrella splendens", :species)) == marrella
  expect created(post_taxon(ann, "Ottoia prolifica", :species)) == ottoia
  ann
}

// Adds a bed with one slab of ten liters, which has a specimen for each of `finds`.
fn dig(client: TestClient, name: Str, base_mm: Int, finds: [Int?]) -> Int {
  bed = created(post_bed(client, name, base_mm, base_mm + 10))
  slab = created(post_slab(client, name, bed, 10_000))
  for at, find in finds {
    specimen = created(post_specimen(client, "{name} {at}", slab))
    if find is some(taxon) {
      expect put_identification(client, specimen, taxon).status() == 200
    }
  }

  bed
}

// Like `dig`, for more specimens than are quick to log one by one. It takes a count for each taxon.
fn dig_many(client: TestClient, name: Str, base_mm: Int, counts: [(Int, Int)]) -> Int {
  bed = dig(client, name, base_mm, [])
  with db.Pool = db.new_pool(), db.Db = test_db.of_scene() {
    for (taxon, count) in counts {
      prefix = "{name} {taxon} "
      _ = db.execute("""
        insert into specimen (label, slab_id, logged_by, taxon_id, identified_by)
        select {prefix}::text || number, slab.id, 1, {taxon}, 1
        from slab, generate_series(1, {count}::bigint) number where slab.bed_id = {bed}
        """)
    }
  }

  bed
}

test "abundance is measured against all the rock that was split" {
  with_server(() => {
    ann = open_quarry()
    expect ann.get("/reports/abundance").body == `{"units":[]}`
    bed = dig(ann, "A", 0, [olenoides, trilobita, marrella, none])
    _ = created(post_slab(ann, "Barren", bed, 20_000))
    _ = created(post_bed(ann, "Not dug", -10, 0))

    report = ann.get("/reports/abundance")
    expect report.json_at("units.0")
      == [
        `{"name":"Not dug","bed_ids":[2],"base_mm":-10,"top_mm":0,`,
        `"volume_cm3":0,"specimens":0,"unidentified":0,"per_m3":null,"taxa":[]}`,
      ].join("")
    expect report.json_at("units.1")
      == [
        `{"name":"A","bed_ids":[1],"base_mm":0,"top_mm":10,`,
        `"volume_cm3":30000,"specimens":4,"unidentified":1,"per_m3":133.33,"taxa":[`,
        `{"taxon_id":1,"name":"Trilobita","rank":"class","specimens":2,"per_m3":66.67},`,
        `{"taxon_id":2,"name":"Olenoides serratus","rank":"species","specimens":1,"per_m3":33.33},`,
        `{"taxon_id":3,"name":"Marrella splendens","rank":"species","specimens":1,"per_m3":33.33}]}`,
      ].join("")
  })
}

test "slabs of equal volume each count once, however many specimens they have" {
  with_server(() => {
    ann = open_quarry()
    bed = dig(ann, "A", 0, [marrella, marrella, ottoia])
    for label in ["Barren", "Also barren"] { _ = created(post_slab(ann, label, bed, 10_000)) }
    _ = dig(ann, "B", 10, [ottoia])

    report = ann.get("/reports/abundance")
    expect column(report, "units", "volume_cm3") == "30000 10000"
    expect column(report, "units", "per_m3") == "100.00 100.00"
  })
}

test "two halves count as one specimen, under the more precise name" {
  with_server(() => {
    ann = open_quarry()
    vague = each(none, trilobita, olenoides)
    _ = dig(ann, "A", 0, if each(true, false) { [vague, olenoides] } else { [olenoides, vague] })
    expect put_other_half(ann, 2, 1).status() == 200

    report = ann.get("/reports/abundance")
    expect report.int_at("units.0.specimens") == 1 and report.int_at("units.0.unidentified") == 0
    expect report.int_at("units.0.taxa.1.taxon_id") == olenoides

    expect ann.delete("/specimens/1/other_half").status() == 204
    expect ann.get("/reports/abundance").int_at("units.0.specimens") == 2
  })
}

test "beds are ranked at one sample size, and smaller ones are left unranked" {
  with_server(() => {
    ann = open_quarry()
    _ = dig(ann, "Heavily dug", 0, [marrella, marrella, marrella, marrella, ottoia, olenoides])
    _ = dig(ann, "Lightly dug", 10, [marrella, ottoia])
    _ = dig(ann, "Too small", 20, [ottoia, none, none])
    _ = dig(ann, "Tied", 30, [trilobita, ottoia])
    _ = dig(ann, "One trilobite", 40, [trilobita, olenoides])

    report = ann.get("/reports/diversity?sample_size=2")
    expect column(report, "units", "identified") == "6 2 1 2 2"
    expect column(report, "units", "observed_species") == "3 2 1 2 1"
    expect column(report, "units", "expected_species") == "1.6000 2.0000 null 2.0000 1.0000"
    expect column(report, "units", "rank") == "3 1 null 1 4"

    larger = ann.get("/reports/diversity?sample_size=3")
    expect column(larger, "units", "rank") == "1 null null null null"
  })
}

test "pairing two halves can take a bed below the sample size" {
  with_server(() => {
    ann = open_quarry()
    _ = dig(ann, "A", 0, [ottoia, ottoia])
    expect ann.get("/reports/diversity?sample_size=2").json_at("units.0.rank") == "1"
    expect put_other_half(ann, 1, 2).status() == 200
    expect ann.get("/reports/diversity?sample_size=2").json_at("units.0.rank") == "null"
  })
}

test "a revised classification changes which groups add a species" {
  with_server(() => {
    ann = open_quarry()
    _ = dig(ann, "A", 0, [trilobita, marrella])
    expect ann.get("/reports/diversity?sample_size=1").int_at("units.0.observed_species") == 2
    expect ann.patch("/taxa/{marrella}", `{"parent_id":1}`).status() == 200
    expect ann.get("/reports/diversity?sample_size=1").int_at("units.0.observed_species") == 1
  })
}

test "a comparison needs a sample of at least one specimen" {
  with_server(() => {
    ann = add_member("ann", [])
    for query in ["", "?sample_size=0", "?sample_size=-1", "?sample_size=1.5"] {
      expect ann.get("/reports/diversity{query}").status() == 400
    }
  })
}

test "thin beds that are merged are pooled, and may then be large enough to rank" {
  with_server(() => {
    ann = open_quarry()
    bottom = dig(ann, "Thin", 0, [trilobita])
    top = dig(ann, "Thinner", 20, [olenoides, ottoia])
    _ = dig(ann, "Thick", 30, [marrella, ottoia, olenoides])
    unmerged = ann.get("/reports/diversity?sample_size=3")
    expect column(unmerged, "units", "rank") == "null null 1"

    scheme = new_scheme(ann, "Coarse")
    _ = created(post_merge(ann, scheme, bottom, top))
    expect ann.get("/reports/diversity?sample_size=3").body == unmerged.body

    // The unnamed trilobite adds no species, now that it's pooled with a named one.
    merged = ann.get("/reports/diversity?sample_size=3&scheme_id={scheme}")
    expect column(merged, "units", "expected_species") == "2.0000 3.0000"
    expect column(merged, "units", "rank") == "2 1"

    // A bed that's logged later, between the merge's ends, joins it.
    _ = dig(ann, "Barren", 10, [])
    abundance = ann.get("/reports/abundance?scheme_id={scheme}")
    expect column(abundance, "units", "bed_ids") == "[1,4,2] [3]"
    expect column(abundance, "units", "per_m3") == "100.00 300.00"

    expect ann.get("/reports/abundance?scheme_id={scheme + 1}").text_at("field") == "scheme_id"
  })
}

test "the sharpest change comes first, and beds that are too small are passed over" {
  with_server(() => {
    ann = open_quarry()
    _ = dig(ann, "A", 0, [marrella, marrella, olenoides, olenoides])
    _ = dig(ann, "B", 10, [marrella, trilobita])
    thin = dig(ann, "C", 20, [marrella])
    thick = dig(ann, "D", 30, [ottoia, ottoia])
    _ = dig(ann, "E", 40, [ottoia, ottoia, ottoia])

    report = ann.get("/reports/turnover?sample_size=2")
    expect column(report, "changes", "dissimilarity") == "1.0000 0.0000 0.0000"
    expect column(report, "changes", "lower.name") == `"B" "A" "D"`
    expect column(report, "changes", "upper.name") == `"D" "B" "E"`
    expect column(report, "changes.0.skipped", "name") == `"C"`
    expect ann.get("/reports/turnover?sample_size=4").int_at("changes.size") == 0

    scheme = new_scheme(ann, "Coarse")
    _ = created(post_merge(ann, scheme, thin, thick))
    merged = ann.get("/reports/turnover?sample_size=2&scheme_id={scheme}")
    expect column(merged, "changes", "dissimilarity") == "0.6667 0.0000 0.3333"
    expect column(merged, "changes", "beyond_chance") == "0.0667 0.0000 0.0000"
  })
}

test "a small bed's chance difference isn't listed ahead of a real change" {
  with_server(() => {
    ann = open_quarry()
    _ = dig_many(ann, "A", 0, [(marrella, 3), (ottoia, 1)])
    _ = dig_many(ann, "B", 10, [(marrella, 50), (ottoia, 50)])
    _ = dig_many(ann, "C", 20, [(marrella, 70), (ottoia, 30)])

    report = ann.get("/reports/turnover?sample_size=4")
    expect column(report, "changes", "lower.name") == `"B" "A"`
    expect column(report, "changes", "dissimilarity") == "0.2000 0.2500"
    expect column(report, "changes", "by_chance") == "0.0551 0.1949"
    expect column(report, "changes", "beyond_chance") == "0.1449 0.0551"
  })
}

fn figures(report: Reply) -> List<Text> {
  listed(report, "changes", [
    "lower.name", "upper.name", "dissimilarity", "by_chance", "beyond_chance",
  ])
}

test "a fossil's two halves are dealt as one specimen" {
  with_server(() => {
    ann = open_quarry()
    _ = dig(ann, "A", 0, [marrella, marrella])
    _ = dig(ann, "B", 10, [ottoia, ottoia])
    before = ann.get("/reports/turnover?sample_size=2")
    expect figures(before) == [`"A" "B" 1.0000 0.3333 0.6667`]

    half = created(ann.post("/specimens", `{"label":"b","slab_id":1,"other_half_id":1}`))
    expect put_identification(ann, half, marrella).status() == 200
    expect ann.get("/reports/turnover?sample_size=2").body == before.body
  })
}

test "changes that chance accounts for are listed from the bottom up" {
  with_server(() => {
    ann = open_quarry()
    _ = dig(ann, "A", 0, [marrella, ottoia])
    _ = dig(ann, "B", 10, [marrella, ottoia])
    _ = dig(ann, "C", 20, [marrella])
    _ = dig(ann, "D", 30, [ottoia])
    expect figures(ann.get("/reports/turnover?sample_size=1")) == [
      `"A" "B" 0.0000 0.3333 0.0000`,
      `"B" "C" 0.5000 0.6667 0.0000`,
      `"C" "D" 1.0000 1.0000 0.0000`,
    ]
  })
}

test "a group matches its members in dissimilarity, but not in by_chance" {
  with_server(() => {
    ann = open_quarry()
    (arthropoda, canadaspis) = add_arthropods(ann)
    _ = dig_many(ann, "A", 0, [(marrella, 2), (canadaspis, 2)])
    _ = dig_many(ann, "B", 10, [(arthropoda, 4)])
    _ = dig_many(ann, "C", 20, [(marrella, 1), (ottoia, 3)])
    expect figures(ann.get("/reports/turnover?sample_size=4"))
      == [`"B" "C" 0.7500 0.4143 0.3357`, `"A" "B" 0.0000 0.3429 0.0000`]
  })
}

test "a merge is pooled before it's dealt" {
  with_server(() => {
    ann = open_quarry()
    bottom = dig_many(ann, "A", 0, [(marrella, 1_000)])
    top = dig_many(ann, "B", 10, [(ottoia, 1_000)])
    _ = dig_many(ann, "C", 20, [(marrella, 1_100), (ottoia, 900)])
    scheme = new_scheme(ann, "Coarse")
    _ = created(post_merge(ann, scheme, bottom, top))
    expect figures(ann.get("/reports/turnover?sample_size=30&scheme_id={scheme}"))
      == [`"Beds 1 to 2" "C" 0.0500 0.0126 0.0374`]
  })
}

test "comparisons show how many fossils are waiting, and leave them out of the scores" {
  with_server(() => {
    ann = open_quarry()
    _ = dig(ann, "A", 0, [marrella, marrella, none, none, none])
    _ = dig(ann, "B", 10, [marrella, none, none, none, none, none])
    _ = dig(ann, "C", 20, [ottoia, ottoia])
    expect put_other_half(ann, 3, 4).status() == 200

    ranked = ann.get("/reports/diversity?sample_size=2")
    expect column(ranked, "units", "unidentified") == "2 5 0"
    expect column(ranked, "units", "rank") == "1 null 1"

    report = ann.get("/reports/turnover?sample_size=2")
    expect figures(report) == [`"A" "C" 1.0000 0.3333 0.6667`]
    expect report.json_at("changes.0.lower")
      == `{"name":"A","bed_ids":[1],"base_mm":0,"top_mm":10,"identified":2,"vague":0,"unidentified":2}`
    expect report.json_at("changes.0.skipped")
      == `[{"name":"B","bed_ids":[2],"base_mm":10,"top_mm":20,"identified":1,"vague":0,"unidentified":5}]`
    expect report.json_at("changes.0.upper")
      == `{"name":"C","bed_ids":[3],"base_mm":20,"top_mm":30,"identified":2,"vague":0,"unidentified":0}`
  })
}

// Adds the phylum Arthropoda, with Marrella and Canadaspis in it, and returns the two new ids.
fn add_arthropods(client: TestClient) -> (Int, Int) {
  arthropoda = created(post_taxon(client, "Arthropoda", :phylum))
  expect client.patch("/taxa/{marrella}", "\{\"parent_id\":{arthropoda}}").status() == 200
  (arthropoda, created(post_taxon(client, "Canadaspis perfecta", :species, arthropoda)))
}

test "turnover shows that a bed which hides a change is only vaguely named" {
  with_server(() => {
    ann = open_quarry()
    (arthropoda, canadaspis) = add_arthropods(ann)
    bottom = dig_many(ann, "A", 0, [(marrella, 100)])
    top = dig_many(ann, "B", 10, [(arthropoda, 30)])
    _ = dig_many(ann, "C", 20, [(canadaspis, 100)])
    _ = dig_many(ann, "D", 30, [(canadaspis, 90), (ottoia, 10)])

    hidden = ann.get("/reports/turnover?sample_size=30")
    expect column(hidden, "changes", "lower.name") == `"C" "A" "B"`
    expect column(hidden, "changes", "beyond_chance") == "0.0760 0.0000 0.0000"
    expect column(hidden, "changes", "lower.vague") == "0 0 30"
    expect column(hidden, "changes", "upper.vague") == "0 30 0"

    seen = ann.get("/reports/turnover?sample_size=31")
    expect figures(seen)[0] == `"A" "C" 1.0000 0.0562 0.9438`
    expect column(seen, "changes.0.skipped", "vague") == "30"

    scheme = new_scheme(ann, "Coarse")
    _ = created(post_merge(ann, scheme, bottom, top))
    merged = ann.get("/reports/diversity?sample_size=30&scheme_id={scheme}")
    expect column(merged, "units", "identified") == "130 100 100"
    expect column(merged, "units", "vague") == "30 0 0"
  })
}

test "diversity shows that a bed whose score fell is mostly vaguely named" {
  with_server(() => {
    ann = open_quarry()
    (arthropoda, _) = add_arthropods(ann)
    species: List<Int?> =
      List.filled_by(10, at => created(post_taxon(ann, "Species {at}", :species, arthropoda)))
    _ = dig(ann, "A", 0, species + List.filled_by<Int?>(90, _ => none))
    before = ann.get("/reports/diversity?sample_size=10")
    expect column(before, "units", "vague") == "0"
    expect column(before, "units", "expected_species") == "10.0000"

    for scrap in 11..=100 {
      expect put_identification(ann, scrap, arthropoda).status() == 200
    }

    after = ann.get("/reports/diversity?sample_size=10")
    expect column(after, "units", "vague") == "90"
    expect column(after, "units", "expected_species") == "1.3305"
  })
}

test "a fossil with two halves is vague if what it counts as is above a species" {
  with_server(() => {
    ann = open_quarry()
    (arthropoda, canadaspis) = add_arthropods(ann)
    _ = dig(ann, "B", 0, [marrella, arthropoda, marrella, canadaspis])
    for half in [1, 3] { expect put_other_half(ann, half, half + 1).status() == 200 }

    report = ann.get("/reports/diversity?sample_size=10")
    expect report.int_at("units.0.identified") == 2 and report.int_at("units.0.vague") == 1
  })
}

test "a taxon is vague by its present rank, even if it has no members" {
  with_quarry(team => {
    vauxia = created(post_taxon(team.lead, "Vauxia", :genus))
    finds: List<Text> = [
      "A,W1,1000,1,,Vauxia", "A,W1,1000,2,,Vauxia", "A,W1,1000,3,,Ottoia", "A,W1,1000,4,,",
    ]
    _ = log(team.lead, finds, taxon_header)
    before = team.lead.get("/reports/diversity?sample_size=2").json_at("units.0")
    expect before
      == [
        `{"name":"A","bed_ids":[1],"base_mm":0,"top_mm":10,"identified":3,"vague":2,`,
        `"unidentified":1,"observed_species":2,"expected_species":1.6667,"rank":1}`,
      ].join("")

    expect team.lead.patch("/taxa/{vauxia}", `{"rank":"species"}`).status() == 200
    expect team.lead.get("/reports/diversity?sample_size=2").json_at("units.0")
      == before.replace(`"vague":2`, `"vague":0`)
  })
}

test "a fossil whose halves have no group in common is unidentified, until one is deleted" {
  with_quarry(team => {
    finds: List<Text> = [
      "A,W1,1000,1a,1b,Marrella", "A,W1,1000,1b,,Ottoia", "A,W1,1000,2,,Marrella",
    ]
    expect log(team.lead, finds, taxon_header) == "1, 3, 1, 3"
    shown: List<Str> = ["identified", "vague", "unidentified", "expected_species"]
    before = team.lead.get("/reports/diversity?sample_size=2")
    expect listed(before, "units", shown)[0] == "1 0 1 null"
    expect labels_at(team.lead, "/specimens?identified=false") == ""

    expect team.lead.delete("/specimens/1").status() == 204
    after = team.lead.get("/reports/diversity?sample_size=2")
    expect listed(after, "units", shown)[0] == "2 0 0 2.0000"
  })
}

test "a report never shows a slab's rock in one bed and its fossils in another" {
  with_server(() => {
    ann = open_quarry()
    _ = dig(ann, "A", 0, [ottoia, ottoia])
    _ = dig(ann, "B", 10, [marrella])
    _ = simulate(
      only: [],
      () => tasks.map_index(
        2,
        i => for turn in 0..6 {
          if i == 0 {
            expect ann.patch("/slabs/1", "\{\"bed_id\":{2 - turn % 2}}").status() == 200
          } else {
            expect column(ann.get("/reports/abundance"), "units", "per_m3") is "200.00 100.00"
              | "null 150.00"
          }
        },
      ),
    )
  })
}
