// A sheet is taken whole or not at all, however large it is and whatever it races with.
import keys
import tasks
import server/scenarios { Reply, TestClient }
import ./helpers {
  labels_at, listed, post_bed, post_slab, post_specimen, put_identification, put_other_half,
  test_keys,
}
import ./sheet_helpers {
  abundance, field_header, identifications, identify, log, post_rows, records, relabel, season,
  send_field, taxon_header, with_quarry,
}

with scenarios
with Keys, keys.KeyChecks = test_keys()

// ## Limits
fn full_sheet(bed: Str) -> List<Text> {
  List.filled_by(10_000, number => "{bed},S{number / 100},1000,{number},{number ^ 1}")
}

test "a sheet may have 10,000 rows, and its first 100 problems are listed" {
  set_time_limit(2m)
  with_quarry(team => {
    expect log(team.ann, full_sheet("A") + ["A,S0,1000,,"]) == "status 413"
    expect identify(team.sam, List.filled(10_001, "1,")) == "status 413"
    expect log(team.ann, full_sheet("Z")) == List.filled_by(100, at => "{at + 2} bed").join(", ")
    expect log(team.ann, full_sheet("A")) == "100, 10000, 5000"
    expect abundance(team.ann)[0] == "100000 5000 50000.00"
    expect post_bed(team.ann, "x".repeat(65_536), 20, 30).status() == 413
  })
}

test "a full field sheet is taken with all of its names, or not at all" {
  set_time_limit(2m)
  with_quarry(team => {
    rows = full_sheet("A").map(row => "{row},Marrella")
    before = records()
    expect log(team.lead, rows[..9999] + [rows[9999].replace("Marrella", "Otoia")], taxon_header)
      == "10001 taxon"
    expect records() == before

    expect log(team.lead, rows, taxon_header) == "100, 10000, 5000, 10000"
    expect listed(team.lead.get("/reports/abundance"), "units.0.taxa", ["name", "specimens"])
      == [`"Arthropoda" 5000`, `"Marrella" 5000`]
  })
}

// ## Races
test "a full sheet that two collectors send at once is logged once" {
  set_time_limit(2m)
  with_quarry(team => {
    outcomes = tasks.map([team.ann, team.bo], collector => log(collector, full_sheet("A")))
    expect outcomes.sorted() == ["0, 0, 0", "100, 10000, 5000"]
    expect abundance(team.ann)[0] == "100000 5000 50000.00"
  })
}

// Each of these writes clashes with `racing_rows`, which then has this problem.
table Rival         | problem: Str {
  logs_the_slab     | "3 volume_cm3"
  logs_the_specimen | "3 slab"
  pairs_the_half    | "3 other_half"
  moves_the_half    | "3 other_half"
  sends_a_sheet     | "3 bed"
}

const racing_rows: List<Text> = ["A,W5,100,5,", "B,W6,100,6,3"]

fn Rival.write(self, client: TestClient) -> Reply {
  match self {
    :logs_the_slab => post_slab(client, "w6", 2, 200)
    :logs_the_specimen => post_specimen(client, "6", 4)
    :pairs_the_half => put_other_half(client, 4, 5)
    :moves_the_half => client.patch("/slabs/4", `{"bed_id":1}`)
    :sends_a_sheet => post_rows(client, ["A,w6,100,,"])
  }
}

test "of a field sheet and a write that clashes with it, just one is taken" {
  set_time_limit(2m)
  rival = each(Rival.all)
  with_quarry(team => {
    _ = log(team.ann, season + ["B,W4,5000,4,"])
    outcomes = simulate(only: [], () => tasks.map_index(2, i => {
      if i == 0 { log(team.ann, racing_rows) } else { "{rival.write(team.bo).status()}" }
    }))

    first_row = labels_at(team.ann, "/slabs?label=W5") + labels_at(team.ann, "/specimens?label=5")
    if outcomes[1] is "200" | "201" {
      expect outcomes[0] == rival.problem and first_row == ""
    } else {
      expect outcomes[1] == if rival == :sends_a_sheet { "400" } else { "409" }
      expect outcomes[0] == "2, 2, 1" and first_row == `"W5""5"`
    }
  })
}

test "a sheet that races with a correction logs nothing again" {
  (path, problem) = each(("/slabs/3", "5 slab"), ("/specimens/4", "6 specimen"))
  with_quarry(team => {
    _ = log(team.ann, season)
    outcomes = simulate(only: [], () => tasks.map_index(2, i => {
      if i == 0 { return log(team.ann, season + ["B,W5,100,,"]) }
      relabel(team.bo, path, "Corrected")
      "corrected"
    }))

    expect outcomes[0] == problem or outcomes[0] == "1, 0, 0"
    expect abundance(team.ann)
      == ["50000 2 40.00", if outcomes[0] == problem { "5000 1 200.00" } else { "5100 1 196.08" }]
  })
}

test "a sheet can't undo an identification that's made as it arrives" {
  with_quarry(team => {
    _ = log(team.ann, season)
    outcomes = simulate(only: [], () => tasks.map_index(2, i => {
      if i == 0 {
        identify(team.sam, ["1a,Ottoia", "2,Ottoia"])
      } else {
        "{put_identification(team.tess, 2, 2).status()}"
      }
    }))

    first = if outcomes[0] == "2, 0" { "4 3" } else { "null null" }
    expect outcomes[0] is "2, 0" | "3 taxon" and outcomes[1] == "200"
    expect identifications(team.sam) == [first, "2 4", "null null", "null null"]
  })
}

// Each of these writes clashes with a sheet that gives specimen 2 the taxon Ottoia. The columns
// have its status, and the identification that the specimen ends with.
table NameRival           | if_first: (Str, Str) | if_second: (Str, Str) {
  identifies_the_specimen | ("200", "2 4")       | ("200", "2 4")
  sends_identifications   | ("200", "2 4")       | ("400", "4 5")
  deletes_the_taxon       | ("204", "null null") | ("409", "4 5")
}

fn NameRival.write(self, client: TestClient) -> Reply {
  match self {
    :identifies_the_specimen => put_identification(client, 2, 2)
    :sends_identifications =>
      client.post("/sheets/identifications", "specimen,taxon\n2,Marrella", :text)
    :deletes_the_taxon => client.delete("/taxa/4")
  }
}

test "a field sheet that races with a specialist is taken with its names, or not at all" {
  set_time_limit(2m)
  rival = each(NameRival.all)
  with_quarry(team => {
    _ = log(team.ann, ["A,W1,100,1,", "A,W1,100,2,"])
    outcomes = simulate(only: [], () => tasks.map_index(2, i => {
      if i == 0 {
        log(team.lead, ["A,W2,100,3,,Canadaspis", "A,W1,100,2,,Ottoia"], taxon_header)
      } else {
        "{rival.write(team.tess).status()}"
      }
    }))

    if outcomes[0] == "1, 1, 0, 2" {
      (status, identification) = rival.if_second
      expect outcomes[1] == status and labels_at(team.ann, "/slabs") == `"W1" "W2"`
      expect identifications(team.ann) == ["null null", identification, "3 5"]
    } else {
      (status, identification) = rival.if_first
      expect outcomes == ["3 taxon", status] and labels_at(team.ann, "/slabs") == `"W1"`
      expect identifications(team.ann) == ["null null", identification]
    }
  })
}

test "a sheet whose reply is lost can be sent again" {
  with_quarry(team => {
    retrying = team.ann.with_header("idempotency-key", "k")
    expect log(retrying, ["Z,W1,1,,"]) == "2 bed"

    sheet = "{field_header}\n{season.join("\n")}"
    _ = simulate(only: [:lost_reply], () => retrying.post("/sheets/field", sheet, :text))
    expect send_field(retrying, sheet) == "4, 4, 1" and send_field(team.ann, sheet) == "0, 0, 0"
    expect abundance(team.ann) == ["50000 2 40.00", "5000 1 200.00"]
  })
}
