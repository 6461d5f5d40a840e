// Two members make random writes to the server and to a plain model, which have to stay in step.
import json { Json }
import keys
import random { Rng }
import sim
import server/scenarios { Reply, TestClient }
import ./helpers { add_member, put_other_half, test_keys, with_server }
import ./model { Bed, FieldRow, History, Merge, Quarry, Scheme, Slab, Specimen, Taxon }
import ./rarefaction { Species }
import ./taxa { Rank }

with scenarios
with Keys, keys.KeyChecks = test_keys()

// One request. A `write_` function sends it, and changes the model whether or not it's allowed.
data Write { client: TestClient, account_id: Int, verb: Verb, name: Text }
type Verb = add | correct | delete

// The server never gives out this id.
const no_such_id = 0

fn pick<T>(edit rng: Rng, records: Map<Int, T>) -> Int {
  if rng.chance(0.05) { no_such_id } else { rng.choice(records.keys()) else no_such_id }
}

fn pick_or_none<T>(edit rng: Rng, records: Map<Int, T>, chance_of_none: F64) -> Int? {
  if rng.chance(chance_of_none) { none } else { pick(edit rng, records) }
}

fn new_id(reply: Reply) -> Int {
  if reply.status() == 201 { reply.int_at("id") } else { -1 }
}

// For the records whose fields are all sent in one body.
fn write_record<T: Json>(
  write: Write,
  edit rng: Rng,
  path: Str,
  edit records: Map<Int, T>,
  take record: T,
) -> Reply {
  body = json.encode(record)
  if write.verb != :add and rng.choice(records.keys()) is some(id) {
    if write.verb == :delete {
      _ = records.swap_remove(id)
      return write.client.delete("{path}/{id}")
    }

    records[id] = record
    return write.client.patch("{path}/{id}", body)
  }

  reply = write.client.post(path, body)
  records[new_id(reply)] = record
  reply
}

fn write_bed(write: Write, edit rng: Rng, edit quarry: Quarry) -> Reply {
  base_mm = rng.between(-10, 10)
  bed = Bed { name: write.name, base_mm, top_mm: base_mm + rng.between(1, 2) }
  write_record(write, edit rng, "/beds", edit quarry.beds, bed)
}

fn write_slab(write: Write, edit rng: Rng, edit quarry: Quarry) -> Reply {
  bed_id = pick(edit rng, quarry.beds)
  slab = Slab { label: write.name, bed_id, volume_cm3: 700 * rng.between(1, 2) }
  write_record(write, edit rng, "/slabs", edit quarry.slabs, slab)
}

fn write_taxon(write: Write, edit rng: Rng, edit quarry: Quarry) -> Reply {
  parent_id = pick_or_none(edit rng, quarry.taxa, 0.3)
  taxon = Taxon { name: write.name, rank: Rank.all[rng.below(Rank.all.size)], parent_id }
  write_record(write, edit rng, "/taxa", edit quarry.taxa, taxon)
}

fn write_specimen(write: Write, edit rng: Rng, edit quarry: Quarry) -> Reply? {
  slab_id = pick(edit rng, quarry.slabs)
  body = json.object().put("label", write.name).put("slab_id", slab_id)
  if write.verb == :add {
    other_id = pick_or_none(edit rng, quarry.specimens, 0.8)
    reply = write.client.post("/specimens", body.put("other_half_id", other_id).finish())
    added = new_id(reply)
    quarry.specimens[added] = Specimen { label: write.name, slab_id, logged_by: write.account_id }
    if other_id is some(other) { quarry.pair(added, other) }
    return reply
  }

  id = try rng.choice(quarry.specimens.keys())
  if write.verb == :delete {
    quarry.separate(id)
    _ = quarry.specimens.swap_remove(id)
    return write.client.delete("/specimens/{id}")
  }

  quarry.specimens[id] = Specimen { ..quarry.specimens[id], label: write.name, slab_id }
  write.client.patch("/specimens/{id}", body.finish())
}

fn write_pair(write: Write, edit rng: Rng, edit quarry: Quarry) -> Reply? {
  id = try rng.choice(quarry.specimens.keys())
  if write.verb == :delete {
    quarry.separate(id)
    return write.client.delete("/specimens/{id}/other_half")
  }

  other_id = pick(edit rng, quarry.specimens)
  quarry.pair(id, other_id)
  put_other_half(write.client, id, other_id)
}

fn write_identification(write: Write, edit rng: Rng, edit quarry: Quarry) -> Reply? {
  id = try rng.choice(quarry.specimens.keys())
  taxon_id = pick_or_none(edit rng, quarry.taxa, 0.1)
  quarry.specimens[id].taxon_id = taxon_id
  quarry.specimens[id].identified_by = taxon_id.map(_ => write.account_id)
  write.client.put("/specimens/{id}/identification", "\{\"taxon_id\":{json.encode(taxon_id)}}")
}

fn write_scheme(write: Write, edit rng: Rng, edit quarry: Quarry) -> Reply? {
  if write.verb == :delete {
    id = try own_scheme(write, edit rng, quarry)
    _ = quarry.schemes.swap_remove(id)
    return write.client.delete("/schemes/{id}")
  }

  reply = write.client.post("/schemes", json.object().put("name", write.name).finish())
  quarry.schemes[new_id(reply)] = Scheme { name: write.name, author_id: write.account_id }
  reply
}

fn own_scheme(write: Write, edit rng: Rng, quarry: Quarry) -> Int? {
  rng.choice(quarry.schemes.keys().filter(id => quarry.schemes[id].author_id == write.account_id))
}

fn write_merge(write: Write, edit rng: Rng, edit quarry: Quarry) -> Reply? {
  scheme_id = try own_scheme(write, edit rng, quarry)
  (bottom_bed_id, top_bed_id) = (pick(edit rng, quarry.beds), pick(edit rng, quarry.beds))
  merge = Merge { name: write.name, bottom_bed_id, top_bed_id }

  // A merge can't be corrected.
  verb: Verb = if write.verb == :delete { :delete } else { :add }
  edit merges = quarry.schemes[scheme_id].merges
  write_record(Write { ..write, verb }, edit rng, "/schemes/{scheme_id}/merges", edit merges, merge)
}

// Returns none if there was no record to try it on.
fn write_something(write: Write, edit rng: Rng, edit quarry: Quarry) -> Reply? {
  match rng.below(24) {
    0..=1 => write_bed(write, edit rng, edit quarry)
    2..=3 => write_slab(write, edit rng, edit quarry)
    4..=6 => write_taxon(write, edit rng, edit quarry)
    7..=12 => write_specimen(write, edit rng, edit quarry)
    13..=15 => write_pair(write, edit rng, edit quarry)
    16..=20 => write_identification(write, edit rng, edit quarry)
    21 => write_scheme(write, edit rng, edit quarry)
    else => write_merge(write, edit rng, edit quarry)
  }
}

fn read_list<T: Json + Owned>(client: TestClient, path: Str, query: Str = "") -> Map<Int, T> {
  var records = Map<Int, T>()
  page = json.parse(client.get("{path}?limit=500&{query}").body)
  for item in page.at("items").items() { records[item.at("id").int()] = item.decode<T>() }
  records
}

fn read_quarry(client: TestClient, history: History) -> Quarry {
  var schemes = read_list<Scheme>(client, "/schemes")
  for id, edit scheme in schemes {
    scheme.merges = read_list<Merge>(client, "/schemes/{id}/merges")
  }

  Quarry {
    beds: read_list<Bed>(client, "/beds"),
    slabs: read_list<Slab>(client, "/slabs"),
    taxa: read_list<Taxon>(client, "/taxa"),
    specimens: read_list<Specimen>(client, "/specimens"),
    schemes,
    history,
  }
}

data Abundance is Json { bed_ids: List<Int>, volume_cm3: Int, specimens: Int, taxa: List<Found> }
data Found { taxon_id: Int, specimens: Int }

data Diversity is Json {
  identified: Int,
  vague: Int,
  unidentified: Int,
  observed_species: Int,
  expected_species: Species?,
}

data Change is Json { lower: Counts, upper: Counts, skipped: List<Counts> }
data Counts { bed_ids: List<Int>, identified: Int, vague: Int, unidentified: Int }

fn read_units<T: Json + Owned>(client: TestClient, report: Str) -> List<T> {
  json.decode<List<T>>(client.get("/reports/{report}").json_at("units"))
}

fn check_reports(client: TestClient, quarry: Quarry, query: Str, merges: [Merge]) {
  abundance = read_units<Abundance>(client, "abundance?{query}")
  diversity = read_units<Diversity>(client, "diversity?sample_size=2&{query}")
  units = quarry.units(merges)
  expect abundance.map(unit => unit.bed_ids) == units and diversity.size == units.size
  for at, bed_ids in units {
    fossils = quarry.fossils_in(bed_ids)
    expect abundance[at].volume_cm3 == quarry.volume_of(bed_ids)
    expect abundance[at].specimens == fossils.size

    counts = quarry.taxa.keys().map(id => (id, fossils.count(name => quarry.is_within(name, id))))
    expect abundance[at].taxa.map(found => (found.taxon_id, found.specimens)).sorted()
      == counts.filter(((_, count)) => count > 0).sorted()

    identified = fossils.filter_map(name => name)
    expect diversity[at] == Diversity {
      identified: identified.size,
      vague: quarry.vague_among(fossils),
      unidentified: fossils.size - identified.size,
      observed_species: quarry.species_in(identified),
      expected_species: quarry.species_in_a_pair(identified),
    }
  }

  turnover = client.get("/reports/turnover?sample_size=2&{query}")
  for change in json.decode<List<Change>>(turnover.json_at("changes")) {
    for unit in change.skipped + [change.lower, change.upper] {
      fossils = quarry.fossils_in(unit.bed_ids)
      expect unit.unidentified == fossils.count(name => name is none)
      expect unit.identified + unit.unidentified == fossils.size
      expect unit.vague == quarry.vague_among(fossils)
    }
  }
}

fn check_reads(client: TestClient, quarry: Quarry) {
  expect read_quarry(client, quarry.history) == quarry
  for wanted in [true, false] {
    expect read_list<Specimen>(client, "/specimens", "conflict={wanted}").keys()
      == quarry.specimens.keys()
        .filter(id => quarry.is_in_conflict(quarry.specimens[id]) == wanted)
        .sorted()
  }

  check_reports(client, quarry, "", [])
  for id, scheme in quarry.schemes {
    check_reports(client, quarry, "scheme_id={id}", scheme.merges.values())
  }
}

// ## Sheets
fn either_case(edit rng: Rng, name: Str) -> Text {
  if rng.chance(0.5) { name.upper_ascii() } else { name }
}

// Rows that would be taken, until some of their cells are changed. Labels are drawn from few, so
// that rows meet each other and earlier sheets.
fn draw_field_rows(edit rng: Rng, quarry: Quarry) -> List<FieldRow> {
  beds = quarry.beds.map((_, bed) => bed.name)
  bed = rng.choice(beds) else "No bed"
  var rows = List<FieldRow>()
  for _ in 0..rng.between(1, 4) {
    var slab = "{bed} slab {rng.below(3)}"
    specimen = if rng.chance(0.1) { "" } else { "Find {rng.below(40)}" }
    if quarry.specimen_id(specimen) is some(id) {
      slab = quarry.slabs[quarry.specimens[id].slab_id].label
    }

    logged = quarry.slab_id(slab).map(id => quarry.slabs[id])
    rows.push(FieldRow {
      bed: either_case(edit rng, logged.map(found => quarry.beds[found.bed_id].name) else bed),
      slab: either_case(edit rng, slab),
      volume_cm3: logged?.volume_cm3 else 700,
      specimen: either_case(edit rng, specimen),
      other_half: "",
      taxon: "",
    })
  }

  if rng.chance(0.5) { rows.push(rows[0]) }
  labels = rows.map(row => row.specimen) + ["Find {rng.below(40)}"]
  for edit row in rows {
    match rng.below(25) {
      0 => row.bed = rng.choice(beds) else "No bed"
      1 => row.slab = "{bed} slab 0"
      2 => row.volume_cm3 = 1400
      3..=9 => row.other_half = either_case(edit rng, labels[rng.below(labels.size)])
      else => {}
    }
  }

  rows
}

// Most rows repeat their specimen's taxon, or else give it the one that's common today.
fn draw_taxa(edit rng: Rng, quarry: Quarry, edit rows: List<FieldRow>) {
  taxa = quarry.taxa.map((_, taxon) => taxon.name)
  common = rng.choice(taxa) else ""
  for edit row in rows {
    logged = quarry.specimen_id(row.specimen).map(id => quarry.specimens[id])
    name: Text = match rng.below(25) {
      0 => "No taxon"
      1..=4 => rng.choice(taxa) else ""
      5..=10 => ""
      else => if logged?.taxon_id is some(id) { quarry.taxa[id].name } else { common }
    }

    row.taxon = either_case(edit rng, name)
  }
}

fn counts_in(reply: Reply, names: [Str]) -> List<Int>? {
  if reply.status() == 200 { return names.map(name => reply.int_at(name)) }
  expect reply.status() == 400 and reply.text_at("code") == "bad_sheet"
  none
}

// Each sheet is sent twice running.
fn send_field_sheet(write: Write, edit rng: Rng, edit quarry: Quarry, has_taxa: Bool) {
  var rows = draw_field_rows(edit rng, quarry)
  var sheet = "bed,slab,volume_cm3,specimen,other_half"
  var names: List<Str> = ["slabs_added", "specimens_added", "pairs_added"]
  if has_taxa {
    draw_taxa(edit rng, quarry, edit rows)
    sheet += ",taxon"
    names.push("identified")
  }

  for row in rows {
    sheet += "\n{row.bed},{row.slab},{row.volume_cm3},{row.specimen},{row.other_half}"
    if has_taxa { sheet += ",{row.taxon}" }
  }

  first = counts_in(write.client.post("/sheets/field", sheet, :text), names)
  second = counts_in(write.client.post("/sheets/field", sheet, :text), names)

  after = read_quarry(write.client, quarry.history)
  var changed = copy quarry
  expected = changed.log_sheet(rows, write.account_id, after)
  expect first == expected.map(counts => copy counts[..names.size])
  if first is not none { quarry = changed }
  expect after == quarry and second == first.map(counts => counts.map(_ => 0))
}

fn send_identifications(write: Write, edit rng: Rng, edit quarry: Quarry) {
  labels = quarry.specimens.map((_, specimen) => specimen.label).last_items(8) + ["No specimen"]
  taxa = quarry.taxa.map((_, taxon) => taxon.name) + ["", "No taxon"]
  rows = List.filled_by(
    rng.between(1, 3),
    _ => (
      either_case(edit rng, labels[rng.below(labels.size)]),
      either_case(edit rng, taxa[rng.below(taxa.size)]),
    ),
  )

  may_replace = rng.chance(0.5)
  path = "/sheets/identifications?replace={may_replace}"
  sheet = "specimen,taxon\n{rows.map(((label, name)) => "{label},{name}").join("\n")}"
  first = counts_in(write.client.post(path, sheet, :text), ["identified", "replaced"])
  second = counts_in(write.client.post(path, sheet, :text), ["identified", "replaced"])

  var changed = copy quarry
  expect first == changed.identify_sheet(rows, write.account_id, may_replace)
  if first is not none { quarry = changed }
  expect second == first.map(counts => counts.map(_ => 0))
}

const verbs: List<Verb> = [:add, :add, :add, :add, :correct, :delete]

test "the server takes the writes that the model does, and reports the same" (seed: sim.Seed) {
  set_time_limit(2m)
  with_server(() => {
    team = [add_member("ann"), add_member("bo")]
    var rng = random.new(seed), quarry = Quarry {}
    for step in 1..=200 {
      (member, verb) = (rng.below(team.size), verbs[rng.below(verbs.size)])
      write = Write { client: team[member], account_id: member + 1, verb, name: "Step {step}" }
      quarry.note_labels()
      var changed = copy quarry
      if write_something(write, edit rng, edit changed) is some(reply) {
        if changed.keeps_the_rules() {
          expect reply.status() is 200 | 201 | 204
          quarry = changed
        } else {
          expect reply.status() is 400 | 409
        }
      }

      if step % 6 == 0 {
        for has_taxa in [false, true] { send_field_sheet(write, edit rng, edit quarry, has_taxa) }
        send_identifications(write, edit rng, edit quarry)
      }

      if step % 20 == 0 { check_reads(team[0], quarry) }
    }
  })
}
