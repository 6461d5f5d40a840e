// Sheets that still have a label which has since been corrected.
import json
import keys
import server/scenarios { TestClient }
import ./helpers { created, labels_at, listed, post_slab, test_keys }
import ./sheet_helpers {
  abundance, identify, log, post_rows, records, relabel, season, taxon_header, with_quarry,
}
import ./spreadsheet { Problem }

with scenarios
with Keys, keys.KeyChecks = test_keys()

// Returns the error of each problem in a sheet that has to be refused.
fn errors_in(client: TestClient, rows: [Text]) -> List<Text> {
  reply = post_rows(client, rows, taxon_header)
  json.decode<List<Problem>>(reply.json_at("problems")).map(problem => problem.error)
}

const first_labels: List<Text> = ["A,W1,1000,1,,Ottoia", "A,W1,1000,2,,", "A,W2,1000,,,"]

fn log_and_correct(client: TestClient) {
  expect log(client, first_labels, taxon_header) == "2, 2, 0, 1"
  relabel(client, "/specimens/1", "11")
  relabel(client, "/slabs/2", "W22")
}

test "a sheet that still has a corrected label is refused, and is told the new one" {
  with_quarry(team => {
    log_and_correct(team.lead)
    before = records()
    expect log(team.lead, first_labels, taxon_header) == "2 specimen, 4 slab"
    errors = errors_in(team.lead, first_labels)
    expect errors[0].contains("11") and errors[1].contains("W22")
    expect records() == before and abundance(team.lead)[0] == "2000 2 1000.00"
    expect listed(team.lead.get("/reports/abundance"), "units.0.taxa", ["name", "specimens"])
      == [`"Ottoia" 1`]

    expect log(team.lead, ["A,W1,1000,11,,Ottoia", "A,W1,1000,2,,", "A,W22,1000,,,"], taxon_header)
      == "0, 0, 0, 0"
  })
}

test "every earlier label is refused, until a record has it or its own is deleted" {
  with_quarry(team => {
    log_and_correct(team.lead)
    relabel(team.lead, "/slabs/2", "W23")
    rows: List<Text> = ["A,w2,1000,,,", "A,W22,1000,,,"]
    expect log(team.lead, rows, taxon_header) == "2 slab, 3 slab"
    expect errors_in(team.lead, rows).all(error => error.contains("W23"))

    _ = created(post_slab(team.lead, "W2", 1, 500))
    expect log(team.lead, ["A,W2,500,3,,"], taxon_header) == "0, 1, 0, 0"
    expect team.lead.delete("/slabs/2").status() == 204
    expect log(team.lead, ["A,W22,1000,,,"], taxon_header) == "1, 0, 0, 0"
  })
}

test "an old label is put down to its own row and column, however it's spelled" {
  with_quarry(team => {
    _ = log(team.ann, season)
    relabel(team.ann, "/slabs/1", "Weiß")
    relabel(team.ann, "/slabs/1", "X1")
    relabel(team.ann, "/specimens/3", "x1b")
    cases: List<(Text, Text)> = [
      ("A,W1,20000,1a,|B,WEISS,1,,|A,w\u{200b}1,0,,", "2 slab, 3 slab, 4 slab"),
      ("A,W2,10000,1B,|A,N,1,1b,|Z,W1,1,,", "2 specimen, 3 specimen, 4 bed"),
      ("A,W2,10000,y,1b", "2 other_half"),
      // A slab's labels and a specimen's are apart.
      ("A,1b,1,W1,", "1, 1, 0"),
    ]
    for (rows, problems) in cases { expect log(team.ann, [rows.replace("|", "\n")]) == problems }

    relabel(team.ann, "/slabs/1", "W1")
    expect log(team.ann, ["A,W1,20000,1a,"]) == "0, 0, 0"
      and log(team.ann, ["A,X1,1,,"]) == "2 slab"
    expect team.ann.delete("/specimens/3").status() == 204
    expect log(team.ann, ["A,W2,10000,1b,"]) == "0, 1, 0"
  })
}

test "slabs that swapped labels go by their present ones" {
  with_quarry(team => {
    _ = log(team.lead, ["A,W1,1000,,,", "A,W2,2000,,,"], taxon_header)
    relabel(team.lead, "/slabs/1", "X")
    relabel(team.lead, "/slabs/2", "W1")
    relabel(team.lead, "/slabs/1", "W2")
    expect log(team.lead, ["A,W1,2000,,,", "A,W2,1000,,,"], taxon_header) == "0, 0, 0, 0"

    rows: List<Text> = ["A,W1,1000,,,", "A,X,1000,,,"]
    expect log(team.lead, rows, taxon_header) == "2 volume_cm3, 3 slab"
    expect errors_in(team.lead, rows)[1]
      == `A slab once had this label, and it was corrected to "W2".`
  })
}

test "identifications and searches know a specimen only by its present label" {
  with_quarry(team => {
    _ = log(team.lead, ["A,W1,1000,1,,Ottoia"], taxon_header)
    relabel(team.lead, "/specimens/1", "11")
    expect identify(team.lead, ["1,Ottoia"]) == "2 specimen"
    expect labels_at(team.lead, "/specimens?label=1") == ""
    expect identify(team.lead, ["11,Ottoia"]) == "0, 0"
  })
}
