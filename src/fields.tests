// Blank text, in names and in cells.
import json
import keys
import random
import sim
import server/scenarios
import server/test_db
import ./helpers {
  admin, created, new_scheme, post_bed, post_specimen, post_taxon, refused_field, test_keys,
  with_server,
}
import ./name_helpers { Named, draw_blank, member_with_a_slab }
import ./spreadsheet

with Keys, keys.KeyChecks = test_keys()

test "no record can be given a blank name" (seed: sim.Seed) with scenarios {
  with_server(() => {
    ann = member_with_a_slab()
    _ = (created(post_bed(ann, "Second", 0, 1)), created(post_specimen(ann, "First", 1)))
    _ = (created(post_taxon(ann, "First", :species)), new_scheme(ann, "First"))
    var rng = random.new(seed)
    for blank in List.filled_by(5, _ => draw_blank(edit rng)) + ["\u{200b}"] {
      for kind in Named.all {
        body = kind.body(blank, 1)
        expect refused_field(ann.post(kind.path, body)) == kind.field
        if kind != :scheme {
          expect refused_field(ann.patch("{kind.path}/1", body)) == kind.field
        }
      }

      merge = json.object().put("name", blank).put("bottom_bed_id", 1).put("top_bed_id", 2)
      expect refused_field(ann.post("/schemes/1/merges", merge.finish())) == "name"
      account = json.object().put("name", blank).put("roles", ["collector"])
      expect refused_field(admin().post("/accounts", account.finish())) == "name"
    }
  })
}

fn printable(codes: [Int]) -> List<Char> {
  codes.filter_map(code => Char.of(u32(code))).filter(char => not char.is_unsafe_to_print())
}

test "the characters that look empty are just those that names ignore" with scenarios {
  set_time_limit(2m)
  blank = printable(List.filled_by(0x110000, code => code)).filter(char => looks_empty("{char}"))
  with_server(() => {
    ignored = test_db.rows("""
      select code from generate_series(1, 1114111) code
      where case when code not between 55296 and 57343 then name_key(chr(code)) = '' end
      """)
    expect printable(ignored.filter_map(row => row[0]?.to_int())) == blank
  })
}

test "a sheet reads the same with blank text in its empty cells" (seed: sim.Seed) {
  var rng = random.new(seed), plain = "a,b", padded = "a,b"
  for _ in 0..5 {
    cells = List.filled_by(rng.between(1, 3), _ => if rng.chance(0.3) { "x\u{200b}" } else { "" })
    plain += "\n{cells.join(",")}"
    filled: List<Text> =
      cells.map(cell => if cell.is_empty() { "\"{draw_blank(edit rng)}\"" } else { copy cell })
    padded += "\n{filled.join(",")}"
  }

  expect spreadsheet.read(padded, ["a", "b"]) == spreadsheet.read(plain, ["a", "b"])
}
