// What a cell refers to, however it's spelled.
import keys
import server/scenarios
import ./helpers { labels_at, post_slab, test_keys }
import ./sheet_helpers {
  abundance, identifications, identify, log, records, taxon_header, with_quarry,
}

with scenarios
with Keys, keys.KeyChecks = test_keys()

test "slabs whose labels differ only in case, apostrophe or hyphen are logged once" {
  with_quarry(team => {
    labels = [
      "Weiß 1",
      "WEISS 1",
      "ΟΔΟΣ",
      "οδος",
      "O'Hara 1",
      "O\u{2bc}Hara 1",
      "WQ-1",
      "WQ\u{2014}1",
    ]
    expect log(team.lead, labels[..].map(label => "B,{label},1000,,,"), taxon_header)
      == "4, 0, 0, 0"
    expect abundance(team.lead)[1] == "4000 0 0.00"
    expect post_slab(team.lead, "weiss 1", 2, 1000).status() == 409
    expect labels_at(team.lead, "/slabs?label=WEISS%201") == `"Weiß 1"`
    expect log(team.lead, ["B,É1,1000,,,", "B,E1,1000,,,"], taxon_header) == "2, 0, 0, 0"
  })
}

test "a cell with just a zero-width space is empty, in both sheets" {
  with_quarry(team => {
    rows: List<Text> = ["A,W3,20000,\u{200b},,", "\u{200b},,,,,", "B,W4,100,4,\u{200b},\u{200b}"]
    expect log(team.lead, rows, taxon_header) == "2, 1, 0, 0"
    expect abundance(team.lead)[0] == "20000 0 0.00"
    expect log(team.lead, ["A,\u{200b},5,,,", "A,W3,20000,\u{200b},,Ottoia"], taxon_header)
      == "2 slab, 3 taxon"

    before = records()
    expect identify(team.sam, ["4,\u{200b}"]) == "0, 0" and records() == before
    expect log(team.lead, ["B,W4,100,4,,Otto\u{200b}ia"], taxon_header) == "0, 0, 0, 1"
    expect identifications(team.lead) == ["4 5"]
  })
}
