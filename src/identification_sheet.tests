import keys
import server/scenarios
import ./helpers { labels_at, listed, test_keys }
import ./sheet_helpers {
  identifications, identify, log, outcome, records, season, taxon_header, with_quarry,
}

with scenarios
with Keys, keys.KeyChecks = test_keys()

const first_names: List<Text> = ["1a,Marrella", "1b,arthropoda", "2,Ottoia", "3,"]

test "a sheet identifies specimens, and changes nothing when it's sent again" {
  with_quarry(team => {
    _ = log(team.ann, season)
    expect identify(team.sam, first_names) == "3, 0"
    expect identifications(team.sam) == ["2 3", "4 3", "1 3", "null null"]
    diversity = team.sam.get("/reports/diversity?sample_size=2")
    expect listed(diversity, "units", ["identified", "expected_species", "rank"])
      == ["2 2.0000 1", "0 null null"]

    before = records()
    for query in ["", "?replace=true"] {
      expect identify(team.tess, first_names, query) == "0, 0"
      expect identify(team.tess, ["1a,", "2,"], query) == "0, 0"
    }

    expect log(team.bo, season) == "0, 0, 0" and records() == before
  })
}

test "a sheet replaces a taxon only when it's asked to" {
  with_quarry(team => {
    _ = (log(team.ann, season), identify(team.sam, first_names))
    before = records()
    revision: List<Text> = ["3,Ottoia", "1b,Canadaspis"]
    for query in ["", "?replace=false"] { expect identify(team.tess, revision, query) == "3 taxon" }
    expect records() == before

    expect identify(team.tess, revision, "?replace=true") == "1, 1"
    expect identifications(team.sam) == ["2 3", "4 3", "3 4", "4 4"]
    expect labels_at(team.sam, "/specimens?conflict=true") == `"1a" "1b"`
    expect identify(
      team.tess,
      ["2,Marrella", "2,Canadaspis", "99,Ottoia", "3,Otoia"],
      "?replace=true",
    ) == "3 taxon, 4 specimen, 5 taxon"
  })
}

test "a long sheet has to ask too, even if only its last row replaces a taxon" {
  with_quarry(team => {
    finds = List.filled_by(200, number => "A,W1,1000,s{number},,Marrella")
    expect log(team.lead, finds, taxon_header) == "1, 200, 0, 200"

    revision = List.filled_by(199, number => "s{number},Marrella") + ["s199,Ottoia"]
    expect identify(team.lead, revision) == "201 taxon"
    expect labels_at(team.lead, "/specimens?taxon_id=4") == ""

    expect identify(team.lead, revision, "?replace=true") == "0, 1"
    expect labels_at(team.lead, "/specimens?taxon_id=4") == `"s199"`
  })
}

test "identifications may have their columns in either order" {
  with_quarry(team => {
    _ = log(team.lead, ["A,W1,1000,1,,", "A,W1,1000,2,,"], taxon_header)
    reply = team.lead.post("/sheets/identifications", "taxon,specimen\nOttoia,1\nMarrella,2", :text)
    expect outcome(reply, ["identified", "replaced"]) == "2, 0"
    expect identifications(team.lead) == ["4 5", "2 5"]
  })
}

test "rows may repeat a specimen if they agree, and it has to exist" {
  with_quarry(team => {
    _ = log(team.ann, season)
    expect identify(team.sam, ["2,", "2,Ottoia", "2,OTTOIA", "2,"]) == "1, 0"
    expect identify(team.sam, ["2,Ottoia", "2,Marrella"], "?replace=true") == "3 taxon"
    expect identify(team.sam, ["99,", ",Ottoia", "3,\0", "3,Ottoia", "3"])
      == "2 specimen, 3 specimen, 4 taxon, 6 null"
  })
}

test "identifications need a specialist, and take only replace" {
  with_quarry(team => {
    expect identify(team.ann, []) == "status 403" and identify(team.sam, []) == "0, 0"
    for query in ["replace=", "replace", "replace=maybe", "overwrite=true"] {
      reply = team.sam.post("/sheets/identifications?{query}", "specimen,taxon", :text)
      expect reply.status() == 400 and reply.text_at("field") == query.cut('=').0
    }
  })
}
