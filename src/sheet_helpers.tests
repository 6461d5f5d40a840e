// The quarry and the steps that the scenes about sheets share.
import json
import server/scenarios { Reply, TestClient }
import server/test_db
import ./helpers { add_member, created, listed, post_bed, post_taxon, with_server }
import ./spreadsheet { Problem }

// Two collectors, two specialists and a lead with every role, whose accounts are numbered from 1.
pub data Team {
  ann: TestClient,
  bo: TestClient,
  sam: TestClient,
  tess: TestClient,
  lead: TestClient,
}

// It has beds A and B. Taxa 1 to 4 are Arthropoda, its species Marrella and Canadaspis, and Ottoia.
pub fn with_quarry(scene: fn(Team)) {
  with_server(() => {
    (ann, bo) = (add_member("ann", [:collector]), add_member("bo", [:collector]))
    (sam, tess) = (add_member("sam", [:specialist]), add_member("tess", [:specialist]))
    _ = (created(post_bed(ann, "A", 0, 10)), created(post_bed(ann, "B", 10, 20)))
    phylum = created(post_taxon(sam, "Arthropoda", :phylum))
    for name in ["Marrella", "Canadaspis"] { _ = created(post_taxon(sam, name, :species, phylum)) }
    _ = created(post_taxon(sam, "Ottoia", :species))
    scene(Team { ann, bo, sam, tess, lead: add_member("lead") })
  })
}

// Returns those counts that a reply has, as in "4, 4, 1", or its problems, as in "3 bed, 5 null".
pub fn outcome(reply: Reply, counts: [Str]) -> Text {
  if reply.status() == 200 {
    given = counts.filter(name => reply.body.contains(json.quote(name)))
    return given.map(name => reply.json_at(name)).join(", ")
  }

  if reply.status() != 400 { return "status {reply.status()}" }

  expect reply.text_at("code") == "bad_sheet"
  problems = json.decode<List<Problem>>(reply.json_at("problems"))
  expect problems.all(problem => not problem.error.is_blank())
  problems.map(problem => "{problem.row} {problem.column else "null"}").join(", ")
}

pub const field_header: Str = "bed,slab,volume_cm3,specimen,other_half"
pub const taxon_header: Str = "bed,slab,volume_cm3,specimen,other_half,taxon"
const field_counts: List<Str> = ["slabs_added", "specimens_added", "pairs_added", "identified"]

// For a sheet that's written out whole, and not as a header and rows.
pub fn send_field(client: TestClient, sheet: Str) -> Text {
  outcome(client.post("/sheets/field", sheet, :text), field_counts)
}

pub fn post_rows(client: TestClient, rows: [Text], header: Str = field_header) -> Reply {
  client.post("/sheets/field", "{header}\n{rows.join("\n")}", :text)
}

pub fn log(client: TestClient, rows: [Text], header: Str = field_header) -> Text {
  outcome(post_rows(client, rows, header), field_counts)
}

pub fn identify(client: TestClient, rows: [Text], query: Str = "") -> Text {
  reply = client.post("/sheets/identifications{query}", "specimen,taxon\n{rows.join("\n")}", :text)
  outcome(reply, ["identified", "replaced"])
}

pub fn relabel(client: TestClient, path: Str, label: Str) {
  expect client.patch(path, json.object().put("label", label).finish()).status() == 200
}

// `xmin` changes with every write to a row, even one that leaves its values alone.
pub fn records() -> Text {
  slab_rows = test_db.rows("select xmin::text, slab::text from slab order by id")
  "{slab_rows} {test_db.rows("select xmin::text, specimen::text from specimen order by id")}"
}

pub fn identifications(client: TestClient) -> List<Text> {
  listed(client.get("/specimens"), "items", ["taxon_id", "identified_by"])
}

pub fn abundance(client: TestClient) -> List<Text> {
  listed(client.get("/reports/abundance"), "units", ["volume_cm3", "specimens", "per_m3"])
}

pub const season: List<Text> = [
  "A,W1,20000,1a,1b", "A,W1,20000,2,", "A,W2,10000,1b,", "A,W3,20000,,", "B,W4,5000,3,",
]
