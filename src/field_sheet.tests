import keys
import server/scenarios { anonymous }
import ./helpers { add_member, admin, labels_at, listed, test_keys }
import ./sheet_helpers {
  abundance, field_header, identifications, log, post_rows, records, season, send_field,
  taxon_header, with_quarry,
}

with scenarios
with Keys, keys.KeyChecks = test_keys()

// ## Slabs, specimens and pairs
test "a field sheet logs each slab, specimen and pair once" {
  with_quarry(team => {
    expect log(team.bo, season) == "4, 4, 1"
    expect abundance(team.bo) == ["50000 2 40.00", "5000 1 200.00"]
    expect listed(team.bo.get("/slabs"), "items", ["label", "bed_id", "logged_by"])
      == [`"W1" 1 2`, `"W2" 1 2`, `"W3" 1 2`, `"W4" 2 2`]
    expect listed(team.bo.get("/specimens"), "items", [
      "label", "slab_id", "other_half_id", "logged_by",
    ]) == [`"1a" 1 3 2`, `"2" 1 null 2`, `"1b" 2 1 2`, `"3" 4 null 2`]
  })
}

test "a field sheet that's sent again adds only its new rows" {
  with_quarry(team => {
    _ = log(team.ann, season)
    before = records()
    expect log(team.bo, season) == "0, 0, 0" and records() == before

    expect log(team.bo, season + ["a,w2,10000,1B,1A", "B,W4,5000,4,3"]) == "0, 1, 1"
    expect labels_at(team.bo, "/specimens") == `"1a" "2" "1b" "3" "4"`
    expect abundance(team.bo)[1] == "5000 1 200.00"
  })
}

test "a field sheet with problems lists them all, and logs nothing" {
  with_quarry(team => {
    _ = log(team.ann, season)
    before = records()
    rows: List<Text> = [
      "A,W5,100,5,", "Z,W6,100,6,", "A,W5,200,7,", ",,,,", "A,W2,10000,2,", "A,W1,20000,8,1a",
      "A,W1,20000,9,3", "A,W7,0,,",
    ]
    expect log(team.ann, rows)
      == "3 bed, 4 volume_cm3, 6 slab, 7 other_half, 8 other_half, 9 volume_cm3"
    expect records() == before
  })
}

test "a field sheet is taken as a spreadsheet saves it, and keeps the first spellings" {
  with_quarry(team => {
    header = "\u{feff}specimen,other_half,slab,bed,volume_cm3"
    expect send_field(team.ann, "{header}\r\n\" 7, left \",,WQ-9,B,300\r\n8,,wq\u{2013}9,B,300\r\n")
      == "1, 2, 0"
    expect abundance(team.ann)[1] == "300 2 6666.67"
    expect labels_at(team.ann, "/slabs?label=wq-9") == `"WQ-9"`
    expect labels_at(team.ann, "/specimens?label=7%2C%20LEFT") == `"7, left"`
    expect labels_at(team.ann, "/specimens?label=7%2C%20LEFT&identified=true") == ""
    expect labels_at(team.ann, "/specimens?label=7") == ""

    expect log(team.ann, ["A,W 1,9,9a,9B", "A,w  1,9,9b,9A", "A,W 1,9,9B,"]) == "1, 2, 1"
    expect labels_at(team.ann, "/specimens?slab_id=2") == `"9a" "9b"`
  })
}

test "a field sheet needs its own header, a collector and no parameters" {
  with_quarry(team => {
    expect send_field(team.ann, field_header) == "0, 0, 0"
    expect send_field(team.ann, "") == "1 bed"
    expect send_field(team.ann, "bed,slab,volume_cm3,specimen") == "1 other_half"
    expect send_field(team.ann, "{field_header},notes") == "1 notes"
    expect log(team.sam, season) == "status 403" and log(anonymous(), season) == "status 401"

    reply = team.ann.post("/sheets/field?replace=true", field_header, :text)
    expect reply.status() == 400 and reply.text_at("field") == "replace"
  })
}

test "each fault is put down to its own row and column" {
  with_quarry(team => {
    _ = log(team.ann, season)
    before = records()
    cases: List<(Text, Text)> = [
      (",N,1,,|A,,1,,|B,W1,20000,,|A,W1,1,,", "2 bed, 3 slab, 4 bed, 5 volume_cm3"),
      (
        "A,N,,,|A,N,1.5,,|A,N,1000000001,,|A,N,1000000000,,",
        "2 volume_cm3, 3 volume_cm3, 4 volume_cm3",
      ),
      ("A,N  1,1,,|A,N,1,{"x".repeat(101)},|A,N,1,{"y".repeat(100)},", "2 slab, 3 specimen"),
      ("\0,N,1,,|A,\0,1,,|A,N,1,x\0,|A,N,1,x,\0", "2 bed, 3 slab, 4 specimen, 5 other_half"),
      ("A,N,1,,2|A,N,1,x,X|A,N,1,y,z", "2 other_half, 3 other_half, 4 other_half"),
      ("A,W1,20000,1a,2|A,N,1,x,2|A,N,1,y,2", "2 other_half, 4 other_half"),
      ("A,N,1,x,y|A,N,1,y,z|A,N,1,z,", "3 other_half"),
      // Of two rows that disagree, only the later is bad.
      ("A,N,100,,|A,N,200,,|A,N,100,,", "3 volume_cm3"),
      ("A,N,1,x,y|B,M,1,y,x", "3 other_half"),
      ("A,N,1,x,y|B,M,1,y,|A,N,1,x,", "3 bed"),
      // A bad row neither hides a later one, nor spoils one that refers to it.
      ("A,{"N".repeat(101)},1,,|".repeat(2), "2 slab, 3 slab"),
      ("Z,N,1,x,|A,N,2,,|A,M,1,x,", "2 bed, 3 volume_cm3, 4 slab"),
      ("A,N,1,x,y|Z,M,1,y,|A,N,1,v,w|A,N,1,w", "3 bed, 5 null"),
    ]
    for (rows, problems) in cases { expect log(team.ann, [rows.replace("|", "\n")]) == problems }
    expect records() == before
  })
}

test "the cells of a row with too many don't count against other rows" {
  with_quarry(team => {
    empty = records()
    expect log(team.lead, ["A,W5,100,7,,,note", "A,W5,200,8,,"], taxon_header) == "2 null"
    expect log(team.lead, ["A,W5,200,8,7,", "A,W5,200,7,,,note"], taxon_header) == "3 null"
    expect records() == empty
  })
}

test "a volume is written in digits alone" {
  with_quarry(team => {
    for volume in ["1 000", "+5"] {
      expect log(team.lead, ["A,W1,{volume},,,"], taxon_header) == "2 volume_cm3"
    }

    expect log(team.lead, ["A,W1,007,,,"], taxon_header) == "1, 0, 0, 0"
    expect listed(team.lead.get("/slabs"), "items", ["volume_cm3"]) == ["7"]
  })
}

// ## The taxon column
const named_season: List<Text> = [
  "A,W1,20000,1a,1b,Marrella", "A,W1,20000,2,,ottoia", "A,W2,10000,1b,,Arthropoda", "A,W3,20000,,,",
  "B,W4,5000,3,,",
]

test "a field sheet identifies the specimens that it logs" {
  with_quarry(team => {
    expect log(team.lead, named_season, taxon_header) == "4, 4, 1, 3"
    expect identifications(team.lead) == ["2 5", "4 5", "1 5", "null null"]
    diversity = team.lead.get("/reports/diversity?sample_size=2")
    expect listed(diversity, "units", ["identified", "unidentified", "expected_species", "rank"])
      == ["2 0 2.0000 1", "0 1 null null"]
  })
}

test "a field sheet identifies a logged specimen, and leaves the rest as they were" {
  with_quarry(team => {
    _ = log(team.lead, named_season, taxon_header)
    before = records()
    expect log(team.lead, named_season, taxon_header) == "0, 0, 0, 0"
    expect log(add_member("deputy"), named_season, taxon_header) == "0, 0, 0, 0"
      and records() == before

    rows: List<Text> = ["B,W4,5000,3,,Canadaspis", "B,W4,5000,3,,CANADASPIS", "A,W1,20000,2,,"]
    expect log(team.lead, rows, taxon_header) == "0, 0, 0, 1"
    expect identifications(team.lead) == ["2 5", "4 5", "1 5", "3 5"]
  })
}

test "a field sheet with bad names lists them all, and logs nothing" {
  with_quarry(team => {
    _ = log(team.lead, named_season, taxon_header)
    before = records()
    rows: List<Text> = [
      "A,W5,100,5,,Marrella", "A,W5,100,6,,Otoia", "A,W5,100,5,,Canadaspis",
      "A,W1,20000,2,,Marrella", "A,W6,100,,,Ottoia", "Z,W7,100,7,,Otoia",
    ]
    for sender in [team.lead, team.ann] {
      expect log(sender, rows, taxon_header) == "3 taxon, 4 taxon, 5 taxon, 6 taxon, 7 bed"
    }

    expect records() == before
  })
}

test "a bad name is put down to its own row, unless that has another fault" {
  with_quarry(team => {
    _ = log(team.lead, named_season, taxon_header)
    cases: List<(Text, Text)> = [
      ("A,N,1,x,,\0|A,N,1,x,,{"y".repeat(1001)}|A,N,1,x,,Ottoia", "2 taxon, 3 taxon"),
      (
        "A,N,1,2,,Marrella|A,N,0,,,Ottoia|A,N,1,x  x,,Otoia|A,N,1,,2,Ottoia|A,N,1,x,Otoia",
        "2 slab, 3 volume_cm3, 4 specimen, 5 other_half, 6 null",
      ),
      // A row is compared with the record, or else with the first row that gave a taxon.
      ("A,W1,20000,2,,Marrella|A,W1,20000,2,,Ottoia|A,W1,20000,2,,Marrella", "2 taxon, 4 taxon"),
      ("A,N,1,x,,Ottoia|A,N,1,x,,Marrella|A,N,1,x,,Ottoia", "3 taxon"),
      ("Z,N,1,x,,Ottoia|A,N,1,x,,Marrella", "2 bed, 3 taxon"),
      // A broader or a narrower name is a different one too.
      ("A,W1,20000,1a,,Arthropoda|A,W2,10000,1b,,Marrella", "2 taxon, 3 taxon"),
    ]
    for (rows, problems) in cases {
      expect log(team.lead, [rows.replace("|", "\n")], taxon_header) == problems
    }
  })
}

test "a row's taxon says nothing of its other half" {
  with_quarry(team => {
    expect log(team.lead, ["A,W1,100,1a,1b,Marrella", "A,W1,100,1b,,"], taxon_header)
      == "1, 2, 1, 1"
    expect identifications(team.lead) == ["2 5", "null null"]
    expect team.lead.get("/specimens/2").int_at("counted_as") == 2

    expect log(team.lead, ["A,W1,100,1b,,Canadaspis"], taxon_header) == "0, 0, 0, 1"
    expect team.lead.get("/specimens/2").int_at("counted_as") == 1
    expect labels_at(team.lead, "/specimens?conflict=true") == `"1a" "1b"`
  })
}

test "the taxon column may be anywhere, and only a sheet that has it is told what it identified" {
  with_quarry(team => {
    expect send_field(team.lead, "taxon,{field_header}") == "0, 0, 0, 0"
    expect send_field(team.lead, "taxon,{field_header}\nOttoia,A,W1,100,1,") == "1, 1, 0, 1"
    expect team.lead.post("/sheets/field", field_header, :text).body
      == `{"slabs_added":0,"specimens_added":0,"pairs_added":0}`
    expect send_field(team.lead, "taxon,{field_header},taxon") == "1 taxon"
    expect send_field(team.lead, "notes,{field_header}") == "1 notes"

    reply = team.lead.post("/sheets/field?replace=true", "taxon,{field_header}", :text)
    expect reply.status() == 400 and reply.text_at("field") == "replace"
  })
}

test "a field sheet that would identify a specimen needs both roles" {
  with_quarry(team => {
    empty = records()
    for sender in [team.ann, team.sam] {
      expect log(sender, named_season, taxon_header) == "status 403" and records() == empty
    }

    _ = log(team.lead, named_season, taxon_header)
    expect log(team.ann, named_season + ["B,W5,100,4,,"], taxon_header) == "1, 1, 0, 0"
    expect identifications(team.ann) == ["2 5", "4 5", "1 5", "null null", "null null"]

    before = records()
    expect admin().put("/accounts/5/roles", `{"roles":["collector","researcher"]}`).status() == 200
    reply = post_rows(team.lead, ["B,W4,5000,3,,Ottoia"], taxon_header)
    expect reply.status() == 403 and reply.text_at("code") == "needs_role" and records() == before
  })
}
