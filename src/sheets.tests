import json { Json }
import keys
import tasks
import server/scenarios { Reply, TestClient, anonymous }
import server/test_db
import ./helpers {
  add_member, admin, created, labels_at, listed, post_bed, post_slab, post_specimen, post_taxon,
  put_identification, put_other_half, test_keys, with_server,
}
import ./spreadsheet { Problem }

with scenarios
with Keys, keys.KeyChecks = test_keys()

// Two collectors, two specialists and a lead with every role, whose accounts are numbered from 1.
data Team { ann: TestClient, bo: TestClient, sam: TestClient, tess: TestClient, lead: TestClient }

fn with_quarry(scene: fn(Team)) {
  with_server(() => {
    (ann, bo) = (add_member("ann", [:collector]), add_member("bo", [:collector]))
    (sam, tess) = (add_member("sam", [:specialist]), add_member("tess", [:specialist]))
    _ = (created(post_bed(ann, "A", 0, 10)), created(post_bed(ann, "B", 10, 20)))
    phylum = created(post_taxon(sam, "Arthropoda", :phylum))
    for name in ["Marrella", "Canadaspis"] { _ = created(post_taxon(sam, name, :species, phylum)) }
    _ = created(post_taxon(sam, "Ottoia", :species))
    scene(Team { ann, bo, sam, tess, lead: add_member("lead") })
  })
}

// Returns those counts that a reply has, as in "4, 4, 1", or its problems, as in "3 bed, 5 null".
fn outcome(reply: Reply, counts: [Str]) -> Text {
  if reply.status() == 200 {
    given = counts.filter(name => reply.body.contains(json.quote(name)))
    return given.map(name => reply.json_at(name)).join(", ")
  }

  if reply.status() != 400 { return "status {reply.status()}" }

  expect reply.text_at("code") == "bad_sheet"
  problems = json.decode<List<Problem>>(reply.json_at("problems"))
  expect problems.all(problem => not problem.error.is_blank())
  problems.map(problem => "{problem.row} {problem.column else "null"}").join(", ")
}

const field_header: Str = "bed,slab,volume_cm3,specimen,other_half"
const taxon_header: Str = "bed,slab,volume_cm3,specimen,other_half,taxon"
const field_counts: List<Str> = ["slabs_added", "specimens_added", "pairs_added", "identified"]

// For a sheet that's written out whole, and not as a header and rows.
fn send_field(client: TestClient, sheet: Str) -> Text {
  outcome(client.post("/sheets/field", sheet, :text), field_counts)
}

fn post_rows(client: TestClient, rows: [Text], header: Str = field_header) -> Reply {
  client.post("/sheets/field", "{header}\n{rows.join("\n")}", :text)
}

fn log(client: TestClient, rows: [Text], header: Str = field_header) -> Text {
  outcome(post_rows(client, rows, header), field_counts)
}

// `xmin` changes with every write to a row, even one that leaves its values alone.
fn records() -> Text {
  slab_rows = test_db.rows("select xmin::text, slab::text from slab order by id")
  "{slab_rows} {test_db.rows("select xmin::text, specimen::text from specimen order by id")}"
}

fn abundance(client: TestClient) -> List<Text> {
  listed(client.get("/reports/abundance"), "units", ["volume_cm3", "specimens", "per_m3"])
}

const season: List<Text> = [
  "A,W1,20000,1a,1b", "A,W1,20000,2,", "A,W2,10000,1b,", "A,W3,20000,,", "B,W4,5000,3,",
]

// ## Field sheets
test "a field sheet logs each slab, specimen and pair once" {
  with_quarry(team => {
    expect log(team.bo, season) == "4, 4, 1"
    expect abundance(team.bo) == ["50000 2 40.00", "5000 1 200.00"]
    expect listed(team.bo.get("/slabs"), "items", ["label", "bed_id", "logged_by"])
      == [`"W1" 1 2`, `"W2" 1 2`, `"W3" 1 2`, `"W4" 2 2`]
    expect listed(team.bo.get("/specimens"), "items", [
      "label", "slab_id", "other_half_id", "logged_by",
    ]) == [`"1a" 1 3 2`, `"2" 1 null 2`, `"1b" 2 1 2`, `"3" 4 null 2`]
  })
}

test "a field sheet that's sent again adds only its new rows" {
  with_quarry(team => {
    _ = log(team.ann, season)
    before = records()
    expect log(team.bo, season) == "0, 0, 0" and records() == before

    expect log(team.bo, season + ["a,w2,10000,1B,1A", "B,W4,5000,4,3"]) == "0, 1, 1"
    expect labels_at(team.bo, "/specimens") == `"1a" "2" "1b" "3" "4"`
    expect abundance(team.bo)[1] == "5000 1 200.00"
  })
}

test "a field sheet with problems lists them all, and logs nothing" {
  with_quarry(team => {
    _ = log(team.ann, season)
    before = records()
    rows: List<Text> = [
      "A,W5,100,5,", "Z,W6,100,6,", "A,W5,200,7,", ",,,,", "A,W2,10000,2,", "A,W1,20000,8,1a",
      "A,W1,20000,9,3", "A,W7,0,,",
    ]
    expect log(team.ann, rows)
      == "3 bed, 4 volume_cm3, 6 slab, 7 other_half, 8 other_half, 9 volume_cm3"
    expect records() == before
  })
}

test "a field sheet is taken as a spreadsheet saves it, and keeps the first spellings" {
  with_quarry(team => {
    header = "\u{feff}specimen,other_half,slab,bed,volume_cm3"
    expect send_field(team.ann, "{header}\r\n\" 7, left \",,WQ-9,B,300\r\n8,,wq\u{2013}9,B,300\r\n")
      == "1, 2, 0"
    expect abundance(team.ann)[1] == "300 2 6666.67"
    expect labels_at(team.ann, "/slabs?label=wq-9") == `"WQ-9"`
    expect labels_at(team.ann, "/specimens?label=7%2C%20LEFT") == `"7, left"`
    expect labels_at(team.ann, "/specimens?label=7%2C%20LEFT&identified=true") == ""
    expect labels_at(team.ann, "/specimens?label=7") == ""

    expect log(team.ann, ["A,W 1,9,9a,9B", "A,w  1,9,9b,9A", "A,W 1,9,9B,"]) == "1, 2, 1"
    expect labels_at(team.ann, "/specimens?slab_id=2") == `"9a" "9b"`
  })
}

test "a field sheet needs its own header, a collector and no parameters" {
  with_quarry(team => {
    expect send_field(team.ann, field_header) == "0, 0, 0"
    expect send_field(team.ann, "") == "1 bed"
    expect send_field(team.ann, "bed,slab,volume_cm3,specimen") == "1 other_half"
    expect send_field(team.ann, "{field_header},notes") == "1 notes"
    expect log(team.sam, season) == "status 403" and log(anonymous(), season) == "status 401"

    reply = team.ann.post("/sheets/field?replace=true", field_header, :text)
    expect reply.status() == 400 and reply.text_at("field") == "replace"
  })
}

test "each fault is put down to its own row and column" {
  with_quarry(team => {
    _ = log(team.ann, season)
    before = records()
    cases: List<(Text, Text)> = [
      (",N,1,,|A,,1,,|B,W1,20000,,|A,W1,1,,", "2 bed, 3 slab, 4 bed, 5 volume_cm3"),
      (
        "A,N,,,|A,N,1.5,,|A,N,1000000001,,|A,N,1000000000,,",
        "2 volume_cm3, 3 volume_cm3, 4 volume_cm3",
      ),
      ("A,N  1,1,,|A,N,1,{"x".repeat(101)},|A,N,1,{"y".repeat(100)},", "2 slab, 3 specimen"),
      ("\0,N,1,,|A,\0,1,,|A,N,1,x\0,|A,N,1,x,\0", "2 bed, 3 slab, 4 specimen, 5 other_half"),
      ("A,N,1,,2|A,N,1,x,X|A,N,1,y,z", "2 other_half, 3 other_half, 4 other_half"),
      ("A,W1,20000,1a,2|A,N,1,x,2|A,N,1,y,2", "2 other_half, 4 other_half"),
      ("A,N,1,x,y|A,N,1,y,z|A,N,1,z,", "3 other_half"),
      // Of two rows that disagree, only the later is bad.
      ("A,N,100,,|A,N,200,,|A,N,100,,", "3 volume_cm3"),
      ("A,N,1,x,y|B,M,1,y,x", "3 other_half"),
      ("A,N,1,x,y|B,M,1,y,|A,N,1,x,", "3 bed"),
      // A bad row neither hides a later one, nor spoils one that refers to it.
      ("A,{"N".repeat(101)},1,,|".repeat(2), "2 slab, 3 slab"),
      ("Z,N,1,x,|A,N,2,,|A,M,1,x,", "2 bed, 3 volume_cm3, 4 slab"),
      ("A,N,1,x,y|Z,M,1,y,|A,N,1,v,w|A,N,1,w", "3 bed, 5 null"),
    ]
    for (rows, problems) in cases { expect log(team.ann, [rows.replace("|", "\n")]) == problems }
    expect records() == before
  })
}

// ## Identifications
fn identify(client: TestClient, rows: [Text], query: Str = "") -> Text {
  reply = client.post("/sheets/identifications{query}", "specimen,taxon\n{rows.join("\n")}", :text)
  outcome(reply, ["identified", "replaced"])
}

const first_names: List<Text> = ["1a,Marrella", "1b,arthropoda", "2,Ottoia", "3,"]

fn identifications(client: TestClient) -> List<Text> {
  listed(client.get("/specimens"), "items", ["taxon_id", "identified_by"])
}

test "a sheet identifies specimens, and changes nothing when it's sent again" {
  with_quarry(team => {
    _ = log(team.ann, season)
    expect identify(team.sam, first_names) == "3, 0"
    expect identifications(team.sam) == ["2 3", "4 3", "1 3", "null null"]
    diversity = team.sam.get("/reports/diversity?sample_size=2")
    expect listed(diversity, "units", ["identified", "expected_species", "rank"])
      == ["2 2.0000 1", "0 null null"]

    before = records()
    for query in ["", "?replace=true"] {
      expect identify(team.tess, first_names, query) == "0, 0"
      expect identify(team.tess, ["1a,", "2,"], query) == "0, 0"
    }

    expect log(team.bo, season) == "0, 0, 0" and records() == before
  })
}

test "a sheet replaces a taxon only when it's asked to" {
  with_quarry(team => {
    _ = (log(team.ann, season), identify(team.sam, first_names))
    before = records()
    revision: List<Text> = ["3,Ottoia", "1b,Canadaspis"]
    for query in ["", "?replace=false"] { expect identify(team.tess, revision, query) == "3 taxon" }
    expect records() == before

    expect identify(team.tess, revision, "?replace=true") == "1, 1"
    expect identifications(team.sam) == ["2 3", "4 3", "3 4", "4 4"]
    expect labels_at(team.sam, "/specimens?conflict=true") == `"1a" "1b"`
    expect identify(
      team.tess,
      ["2,Marrella", "2,Canadaspis", "99,Ottoia", "3,Otoia"],
      "?replace=true",
    ) == "3 taxon, 4 specimen, 5 taxon"
  })
}

test "rows may repeat a specimen if they agree, and it has to exist" {
  with_quarry(team => {
    _ = log(team.ann, season)
    expect identify(team.sam, ["2,", "2,Ottoia", "2,OTTOIA", "2,"]) == "1, 0"
    expect identify(team.sam, ["2,Ottoia", "2,Marrella"], "?replace=true") == "3 taxon"
    expect identify(team.sam, ["99,", ",Ottoia", "3,\0", "3,Ottoia", "3"])
      == "2 specimen, 3 specimen, 4 taxon, 6 null"
  })
}

test "identifications need a specialist, and take only replace" {
  with_quarry(team => {
    expect identify(team.ann, []) == "status 403" and identify(team.sam, []) == "0, 0"
    for query in ["replace=", "replace", "replace=maybe", "overwrite=true"] {
      reply = team.sam.post("/sheets/identifications?{query}", "specimen,taxon", :text)
      expect reply.status() == 400 and reply.text_at("field") == query.cut('=').0
    }
  })
}

// ## A field sheet's taxon column
const named_season: List<Text> = [
  "A,W1,20000,1a,1b,Marrella", "A,W1,20000,2,,ottoia", "A,W2,10000,1b,,Arthropoda", "A,W3,20000,,,",
  "B,W4,5000,3,,",
]

test "a field sheet identifies the specimens that it logs" {
  with_quarry(team => {
    expect log(team.lead, named_season, taxon_header) == "4, 4, 1, 3"
    expect identifications(team.lead) == ["2 5", "4 5", "1 5", "null null"]
    diversity = team.lead.get("/reports/diversity?sample_size=2")
    expect listed(diversity, "units", ["identified", "unidentified", "expected_species", "rank"])
      == ["2 0 2.0000 1", "0 1 null null"]
  })
}

test "a field sheet identifies a logged specimen, and leaves the rest as they were" {
  with_quarry(team => {
    _ = log(team.lead, named_season, taxon_header)
    before = records()
    expect log(team.lead, named_season, taxon_header) == "0, 0, 0, 0"
    expect log(add_member("deputy"), named_season, taxon_header) == "0, 0, 0, 0"
      and records() == before

    rows: List<Text> = ["B,W4,5000,3,,Canadaspis", "B,W4,5000,3,,CANADASPIS", "A,W1,20000,2,,"]
    expect log(team.lead, rows, taxon_header) == "0, 0, 0, 1"
    expect identifications(team.lead) == ["2 5", "4 5", "1 5", "3 5"]
  })
}

test "a field sheet with bad names lists them all, and logs nothing" {
  with_quarry(team => {
    _ = log(team.lead, named_season, taxon_header)
    before = records()
    rows: List<Text> = [
      "A,W5,100,5,,Marrella", "A,W5,100,6,,Otoia", "A,W5,100,5,,Canadaspis",
      "A,W1,20000,2,,Marrella", "A,W6,100,,,Ottoia", "Z,W7,100,7,,Otoia",
    ]
    for sender in [team.lead, team.ann] {
      expect log(sender, rows, taxon_header) == "3 taxon, 4 taxon, 5 taxon, 6 taxon, 7 bed"
    }

    expect records() == before
  })
}

test "a bad name is put down to its own row, unless that has another fault" {
  with_quarry(team => {
    _ = log(team.lead, named_season, taxon_header)
    cases: List<(Text, Text)> = [
      ("A,N,1,x,,\0|A,N,1,x,,{"y".repeat(1001)}|A,N,1,x,,Ottoia", "2 taxon, 3 taxon"),
      (
        "A,N,1,2,,Marrella|A,N,0,,,Ottoia|A,N,1,x  x,,Otoia|A,N,1,,2,Ottoia|A,N,1,x,Otoia",
        "2 slab, 3 volume_cm3, 4 specimen, 5 other_half, 6 null",
      ),
      // A row is compared with the record, or else with the first row that gave a taxon.
      ("A,W1,20000,2,,Marrella|A,W1,20000,2,,Ottoia|A,W1,20000,2,,Marrella", "2 taxon, 4 taxon"),
      ("A,N,1,x,,Ottoia|A,N,1,x,,Marrella|A,N,1,x,,Ottoia", "3 taxon"),
      ("Z,N,1,x,,Ottoia|A,N,1,x,,Marrella", "2 bed, 3 taxon"),
      // A broader or a narrower name is a different one too.
      ("A,W1,20000,1a,,Arthropoda|A,W2,10000,1b,,Marrella", "2 taxon, 3 taxon"),
    ]
    for (rows, problems) in cases {
      expect log(team.lead, [rows.replace("|", "\n")], taxon_header) == problems
    }
  })
}

test "a row's taxon says nothing of its other half" {
  with_quarry(team => {
    expect log(team.lead, ["A,W1,100,1a,1b,Marrella", "A,W1,100,1b,,"], taxon_header)
      == "1, 2, 1, 1"
    expect identifications(team.lead) == ["2 5", "null null"]
    expect team.lead.get("/specimens/2").int_at("counted_as") == 2

    expect log(team.lead, ["A,W1,100,1b,,Canadaspis"], taxon_header) == "0, 0, 0, 1"
    expect team.lead.get("/specimens/2").int_at("counted_as") == 1
    expect labels_at(team.lead, "/specimens?conflict=true") == `"1a" "1b"`
  })
}

test "the taxon column may be anywhere, and only a sheet that has it is told what it identified" {
  with_quarry(team => {
    expect send_field(team.lead, "taxon,{field_header}") == "0, 0, 0, 0"
    expect send_field(team.lead, "taxon,{field_header}\nOttoia,A,W1,100,1,") == "1, 1, 0, 1"
    expect team.lead.post("/sheets/field", field_header, :text).body
      == `{"slabs_added":0,"specimens_added":0,"pairs_added":0}`
    expect send_field(team.lead, "taxon,{field_header},taxon") == "1 taxon"
    expect send_field(team.lead, "notes,{field_header}") == "1 notes"

    reply = team.lead.post("/sheets/field?replace=true", "taxon,{field_header}", :text)
    expect reply.status() == 400 and reply.text_at("field") == "replace"
  })
}

test "a field sheet that would identify a specimen needs both roles" {
  with_quarry(team => {
    empty = records()
    for sender in [team.ann, team.sam] {
      expect log(sender, named_season, taxon_header) == "status 403" and records() == empty
    }

    _ = log(team.lead, named_season, taxon_header)
    expect log(team.ann, named_season + ["B,W5,100,4,,"], taxon_header) == "1, 1, 0, 0"
    expect identifications(team.ann) == ["2 5", "4 5", "1 5", "null null", "null null"]

    before = records()
    expect admin().put("/accounts/5/roles", `{"roles":["collector","researcher"]}`).status() == 200
    reply = post_rows(team.lead, ["B,W4,5000,3,,Ottoia"], taxon_header)
    expect reply.status() == 403 and reply.text_at("code") == "needs_role" and records() == before
  })
}

// ## How cells are spelled
test "slabs whose labels differ only in case, apostrophe or hyphen are logged once" {
  with_quarry(team => {
    labels = [
      "Weiß 1",
      "WEISS 1",
      "ΟΔΟΣ",
      "οδος",
      "O'Hara 1",
      "O\u{2bc}Hara 1",
      "WQ-1",
      "WQ\u{2014}1",
    ]
    expect log(team.lead, labels[..].map(label => "B,{label},1000,,,"), taxon_header)
      == "4, 0, 0, 0"
    expect abundance(team.lead)[1] == "4000 0 0.00"
    expect post_slab(team.lead, "weiss 1", 2, 1000).status() == 409
    expect labels_at(team.lead, "/slabs?label=WEISS%201") == `"Weiß 1"`
    expect log(team.lead, ["B,É1,1000,,,", "B,E1,1000,,,"], taxon_header) == "2, 0, 0, 0"
  })
}

test "a cell with just a zero-width space is empty, in both sheets" {
  with_quarry(team => {
    rows: List<Text> = ["A,W3,20000,\u{200b},,", "\u{200b},,,,,", "B,W4,100,4,\u{200b},\u{200b}"]
    expect log(team.lead, rows, taxon_header) == "2, 1, 0, 0"
    expect abundance(team.lead)[0] == "20000 0 0.00"
    expect log(team.lead, ["A,\u{200b},5,,,", "A,W3,20000,\u{200b},,Ottoia"], taxon_header)
      == "2 slab, 3 taxon"

    before = records()
    expect identify(team.sam, ["4,\u{200b}"]) == "0, 0" and records() == before
    expect log(team.lead, ["B,W4,100,4,,Otto\u{200b}ia"], taxon_header) == "0, 0, 0, 1"
    expect identifications(team.lead) == ["4 5"]
  })
}

// ## Corrected labels
fn relabel(client: TestClient, path: Str, label: Str) {
  expect client.patch(path, json.object().put("label", label).finish()).status() == 200
}

// Returns the error of each problem in a sheet that has to be refused.
fn errors_in(client: TestClient, rows: [Text]) -> List<Text> {
  reply = post_rows(client, rows, taxon_header)
  json.decode<List<Problem>>(reply.json_at("problems")).map(problem => problem.error)
}

const first_labels: List<Text> = ["A,W1,1000,1,,Ottoia", "A,W1,1000,2,,", "A,W2,1000,,,"]

fn log_and_correct(client: TestClient) {
  expect log(client, first_labels, taxon_header) == "2, 2, 0, 1"
  relabel(client, "/specimens/1", "11")
  relabel(client, "/slabs/2", "W22")
}

test "a sheet that still has a corrected label is refused, and is told the new one" {
  with_quarry(team => {
    log_and_correct(team.lead)
    before = records()
    expect log(team.lead, first_labels, taxon_header) == "2 specimen, 4 slab"
    errors = errors_in(team.lead, first_labels)
    expect errors[0].contains("11") and errors[1].contains("W22")
    expect records() == before and abundance(team.lead)[0] == "2000 2 1000.00"
    expect listed(team.lead.get("/reports/abundance"), "units.0.taxa", ["name", "specimens"])
      == [`"Ottoia" 1`]

    expect log(team.lead, ["A,W1,1000,11,,Ottoia", "A,W1,1000,2,,", "A,W22,1000,,,"], taxon_header)
      == "0, 0, 0, 0"
  })
}

test "every earlier label is refused, until a record has it or its own is deleted" {
  with_quarry(team => {
    log_and_correct(team.lead)
    relabel(team.lead, "/slabs/2", "W23")
    rows: List<Text> = ["A,w2,1000,,,", "A,W22,1000,,,"]
    expect log(team.lead, rows, taxon_header) == "2 slab, 3 slab"
    expect errors_in(team.lead, rows).all(error => error.contains("W23"))

    _ = created(post_slab(team.lead, "W2", 1, 500))
    expect log(team.lead, ["A,W2,500,3,,"], taxon_header) == "0, 1, 0, 0"
    expect team.lead.delete("/slabs/2").status() == 204
    expect log(team.lead, ["A,W22,1000,,,"], taxon_header) == "1, 0, 0, 0"
  })
}

test "an old label is put down to its own row and column, however it's spelled" {
  with_quarry(team => {
    _ = log(team.ann, season)
    relabel(team.ann, "/slabs/1", "Weiß")
    relabel(team.ann, "/slabs/1", "X1")
    relabel(team.ann, "/specimens/3", "x1b")
    cases: List<(Text, Text)> = [
      ("A,W1,20000,1a,|B,WEISS,1,,|A,w\u{200b}1,0,,", "2 slab, 3 slab, 4 slab"),
      ("A,W2,10000,1B,|A,N,1,1b,|Z,W1,1,,", "2 specimen, 3 specimen, 4 bed"),
      ("A,W2,10000,y,1b", "2 other_half"),
      // A slab's labels and a specimen's are apart.
      ("A,1b,1,W1,", "1, 1, 0"),
    ]
    for (rows, problems) in cases { expect log(team.ann, [rows.replace("|", "\n")]) == problems }

    relabel(team.ann, "/slabs/1", "W1")
    expect log(team.ann, ["A,W1,20000,1a,"]) == "0, 0, 0"
      and log(team.ann, ["A,X1,1,,"]) == "2 slab"
    expect team.ann.delete("/specimens/3").status() == 204
    expect log(team.ann, ["A,W2,10000,1b,"]) == "0, 1, 0"
  })
}

// ## Limits
fn full_sheet(bed: Str) -> List<Text> {
  List.filled_by(10_000, number => "{bed},S{number / 100},1000,{number},{number ^ 1}")
}

test "a sheet may have 10,000 rows, and its first 100 problems are listed" {
  set_time_limit(2m)
  with_quarry(team => {
    expect log(team.ann, full_sheet("A") + ["A,S0,1000,,"]) == "status 413"
    expect identify(team.sam, List.filled(10_001, "1,")) == "status 413"
    expect log(team.ann, full_sheet("Z")) == List.filled_by(100, at => "{at + 2} bed").join(", ")
    expect log(team.ann, full_sheet("A")) == "100, 10000, 5000"
    expect abundance(team.ann)[0] == "100000 5000 50000.00"
    expect post_bed(team.ann, "x".repeat(65_536), 20, 30).status() == 413
  })
}

test "a full field sheet is taken with all of its names, or not at all" {
  set_time_limit(2m)
  with_quarry(team => {
    rows = full_sheet("A").map(row => "{row},Marrella")
    before = records()
    expect log(team.lead, rows[..9999] + [rows[9999].replace("Marrella", "Otoia")], taxon_header)
      == "10001 taxon"
    expect records() == before

    expect log(team.lead, rows, taxon_header) == "100, 10000, 5000, 10000"
    expect listed(team.lead.get("/reports/abundance"), "units.0.taxa", ["name", "specimens"])
      == [`"Arthropoda" 5000`, `"Marrella" 5000`]
  })
}

// ## Races
test "a full sheet that two collectors send at once is logged once" {
  set_time_limit(2m)
  with_quarry(team => {
    outcomes = tasks.map([team.ann, team.bo], collector => log(collector, full_sheet("A")))
    expect outcomes.sorted() == ["0, 0, 0", "100, 10000, 5000"]
    expect abundance(team.ann)[0] == "100000 5000 50000.00"
  })
}

// Each of these writes clashes with `racing_rows`, which then has this problem.
table Rival         | problem: Str {
  logs_the_slab     | "3 volume_cm3"
  logs_the_specimen | "3 slab"
  pairs_the_half    | "3 other_half"
  moves_the_half    | "3 other_half"
  sends_a_sheet     | "3 bed"
}

const racing_rows: List<Text> = ["A,W5,100,5,", "B,W6,100,6,3"]

fn Rival.write(self, client: TestClient) -> Reply {
  match self {
    :logs_the_slab => post_slab(client, "w6", 2, 200)
    :logs_the_specimen => post_specimen(client, "6", 4)
    :pairs_the_half => put_other_half(client, 4, 5)
    :moves_the_half => client.patch("/slabs/4", `{"bed_id":1}`)
    :sends_a_sheet => post_rows(client, ["A,w6,100,,"])
  }
}

test "of a field sheet and a write that clashes with it, just one is taken" {
  set_time_limit(2m)
  rival = each(Rival.all)
  with_quarry(team => {
    _ = log(team.ann, season + ["B,W4,5000,4,"])
    outcomes = simulate(only: [], () => tasks.map_index(2, i => {
      if i == 0 { log(team.ann, racing_rows) } else { "{rival.write(team.bo).status()}" }
    }))

    first_row = labels_at(team.ann, "/slabs?label=W5") + labels_at(team.ann, "/specimens?label=5")
    if outcomes[1] is "200" | "201" {
      expect outcomes[0] == rival.problem and first_row == ""
    } else {
      expect outcomes[1] == if rival == :sends_a_sheet { "400" } else { "409" }
      expect outcomes[0] == "2, 2, 1" and first_row == `"W5""5"`
    }
  })
}

test "a sheet that races with a correction logs nothing again" {
  (path, problem) = each(("/slabs/3", "5 slab"), ("/specimens/4", "6 specimen"))
  with_quarry(team => {
    _ = log(team.ann, season)
    outcomes = simulate(only: [], () => tasks.map_index(2, i => {
      if i == 0 { return log(team.ann, season + ["B,W5,100,,"]) }
      relabel(team.bo, path, "Corrected")
      "corrected"
    }))

    expect outcomes[0] == problem or outcomes[0] == "1, 0, 0"
    expect abundance(team.ann)
      == ["50000 2 40.00", if outcomes[0] == problem { "5000 1 200.00" } else { "5100 1 196.08" }]
  })
}

test "a sheet can't undo an identification that's made as it arrives" {
  with_quarry(team => {
    _ = log(team.ann, season)
    outcomes = simulate(only: [], () => tasks.map_index(2, i => {
      if i == 0 {
        identify(team.sam, ["1a,Ottoia", "2,Ottoia"])
      } else {
        "{put_identification(team.tess, 2, 2).status()}"
      }
    }))

    first = if outcomes[0] == "2, 0" { "4 3" } else { "null null" }
    expect outcomes[0] is "2, 0" | "3 taxon" and outcomes[1] == "200"
    expect identifications(team.sam) == [first, "2 4", "null null", "null null"]
  })
}

// Each of these writes clashes with a sheet that gives specimen 2 the taxon Ottoia. The columns
// have its status, and the identification that the specimen ends with.
table NameRival           | if_first: (Str, Str) | if_second: (Str, Str) {
  identifies_the_specimen | ("200", "2 4")       | ("200", "2 4")
  sends_identifications   | ("200", "2 4")       | ("400", "4 5")
  deletes_the_taxon       | ("204", "null null") | ("409", "4 5")
}

fn NameRival.write(self, client: TestClient) -> Reply {
  match self {
    :identifies_the_specimen => put_identification(client, 2, 2)
    :sends_identifications =>
      client.post("/sheets/identifications", "specimen,taxon\n2,Marrella", :text)
    :deletes_the_taxon => client.delete("/taxa/4")
  }
}

test "a field sheet that races with a specialist is taken with its names, or not at all" {
  set_time_limit(2m)
  rival = each(NameRival.all)
  with_quarry(team => {
    _ = log(team.ann, ["A,W1,100,1,", "A,W1,100,2,"])
    outcomes = simulate(only: [], () => tasks.map_index(2, i => {
      if i == 0 {
        log(team.lead, ["A,W2,100,3,,Canadaspis", "A,W1,100,2,,Ottoia"], taxon_header)
      } else {
        "{rival.write(team.tess).status()}"
      }
    }))

    if outcomes[0] == "1, 1, 0, 2" {
      (status, identification) = rival.if_second
      expect outcomes[1] == status and labels_at(team.ann, "/slabs") == `"W1" "W2"`
      expect identifications(team.ann) == ["null null", identification, "3 5"]
    } else {
      (status, identification) = rival.if_first
      expect outcomes == ["3 taxon", status] and labels_at(team.ann, "/slabs") == `"W1"`
      expect identifications(team.ann) == ["null null", identification]
    }
  })
}

test "a sheet whose reply is lost can be sent again" {
  with_quarry(team => {
    retrying = team.ann.with_header("idempotency-key", "k")
    expect log(retrying, ["Z,W1,1,,"]) == "2 bed"

    sheet = "{field_header}\n{season.join("\n")}"
    _ = simulate(only: [:lost_reply], () => retrying.post("/sheets/field", sheet, :text))
    expect send_field(retrying, sheet) == "4, 4, 1" and send_field(team.ann, sheet) == "0, 0, 0"
    expect abundance(team.ann) == ["50000 2 40.00", "5000 1 200.00"]
  })
}
