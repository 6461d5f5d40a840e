import json
import keys
import random { Rng }
import sim
import sql
import server/db { Schema }
import server/scenarios { Reply, TestClient, anonymous }
import server/test_db
import ./database
import ./main
import ./spreadsheet
import ./helpers {
  add_member, admin, created, labels_at, new_scheme, post_bed, post_slab, post_specimen, post_taxon,
  test_keys, with_server,
}

with Keys, keys.KeyChecks = test_keys()

test "a species that's pasted from a paper can't be listed a second time" with scenarios {
  with_server(() => {
    sam = add_member("sam", [:specialist])
    _ = created(post_taxon(sam, "Waptia fieldensis", :species))

    // With a no-break space, a soft hyphen, a zero-width space and a ligature.
    for pasted in [
      "Waptia\u{a0}fieldensis",
      "Waptia field\u{ad}ensis",
      "Waptia fieldensis\u{200b}",
      "Waptia \u{fb01}eldensis",
    ] {
      reply = post_taxon(sam, pasted, :species)
      expect reply.status() == 409 and reply.text_at("code") == "name_taken"
    }
  })
}

// The records whose names are unique.
table Named | path: Str    | field: Str {
  bed       | "/beds"      | "name"
  slab      | "/slabs"     | "label"
  specimen  | "/specimens" | "label"
  taxon     | "/taxa"      | "name"
  scheme    | "/schemes"   | "name"
}

// No two records that are sent with different numbers can clash, except by their names.
fn Named.body(self, name: Str, number: Int) -> Text {
  body = json.object().put(@field, name)
  match self {
    :bed => body.put("base_mm", number).put("top_mm", number + 1).finish()
    :slab => body.put("bed_id", 1).put("volume_cm3", 500).finish()
    :specimen => body.put("slab_id", 1).finish()
    :taxon => body.put("rank", "species").finish()
    :scheme => body.finish()
  }
}

fn member_with_a_slab() -> TestClient {
  ann = add_member("ann")
  _ = created(post_slab(ann, "First", created(post_bed(ann, "First", -10, 0)), 500))
  ann
}

// Draws from Unicode's own tables, with each of a property's ranges as likely as any other.
fn any_char_that_is(property: Str, edit rng: Rng) -> Char {
  ends = unicode.property_ranges(property) else panic("it's a Unicode property")
  range = 2 * rng.below(ends.size / 2)
  Char.of(u32(rng.between(ends[range], ends[range + 1]))) else panic("it has no surrogates")
}

// One that a name may have.
fn char_that_is(property: Str, edit rng: Rng) -> Char {
  loop {
    char = any_char_that_is(property, edit rng)
    if not char.is_unsafe_to_print() { return char }
  }
}

// Returns another way to write `name`, which someone would read as the same.
fn respelled(name: Str, edit rng: Rng) -> Text {
  var written = ""
  for char in name.chars {
    plain = "{char}"
    ways: List<Text> = match char {
      ' ' => ["{char_that_is("White_Space", edit rng)}", " \u{a0}", "\u{2009} "]
      '-' => [
        "-",
        "\u{2010}",
        "\u{2011}",
        "\u{2012}",
        "\u{2013}",
        "\u{2014}",
        "\u{2015}",
        "\u{2212}",
      ]
      '\'' => ["'", "\u{2bc}", "\u{2018}", "\u{2019}"]
      else => [copy plain, unicode.upper(plain), unicode.lower(plain), unicode.nfd(plain)]
    }

    for part in ways[rng.below(ways.size)].chars {
      written.push_char(part)
      if rng.chance(0.1) {
        written.push_char(char_that_is("Default_Ignorable_Code_Point", edit rng))
      }
    }
  }

  if rng.chance(0.2) { written = "\u{feff} {written} \u{200b}" }
  written.replace("fi", "\u{fb01}")
}

test "no two records of a kind have names that read the same" (seed: sim.Seed) with scenarios {
  with_server(() => {
    ann = member_with_a_slab()
    var rng = random.new(seed)
    for kind in Named.all {
      name = "Éloi's field Ö-12 Weiß ᾠδῆς ǰ"
      _ = created(ann.post(kind.path, kind.body(respelled(name, edit rng), 0)))
      other = created(ann.post(kind.path, kind.body("Other", 1)))
      for _ in 0..8 {
        body = kind.body(respelled(name, edit rng), 2)
        expect ann.post(kind.path, body).text_at("code") == "{kind.field}_taken"
        if kind != :scheme {
          expect ann.patch("{kind.path}/{other}", body).text_at("code") == "{kind.field}_taken"
        }
      }
    }
  })
}

test "names that read differently are all taken, and kept as they were typed" with scenarios {
  with_server(() => {
    ann = member_with_a_slab()
    names = [
      "Pré 12",
      "Pre 12",
      "Pré 1 2",
      "Pré 1-2",
      "Pré 1.2",
      "Pré 12'",
      "Pré\u{a0}13",
      "澄江",
      "凯里",
      "Marrella",
      "M\u{430}rrella",
      "Ilık",
      "Ilik",
      "οδος",
      "οδός",
    ]
    for kind in Named.all {
      for number, name in names {
        expect ann.post(kind.path, kind.body(name, number)).text_at(kind.field) == name
      }
    }
  })
}

test "a name that was stored before names had keys is kept, and counts as taken" with scenarios {
  before_keys = database.Migrations.steps[..13]
  pasted: Sql = "insert into taxon (name, rank) values ('Ottoia\u{a0}prolifica', 'genus')"
  test_db.run(main.main, before_keys, inserts: [pasted], () => {
    sam = add_member("sam", [:specialist])
    expect sam.patch("/taxa/1", `{"rank":"species"}`).text_at("name") == "Ottoia\u{a0}prolifica"
    expect post_taxon(sam, "Ottoia prolifica", :species).text_at("code") == "name_taken"
  })
}

// The migrations of the build before case was folded and blank names were refused.
fn older_steps() -> List<db.Step> { copy database.Migrations.steps[..20] }

const old_slab: Sql = """
  insert into account (name, roles) values ('Bo', '\{}');
  insert into bed (name, base_mm, top_mm) values ('A', 0, 1);
  insert into slab (label, bed_id, volume_cm3, logged_by) values ('Weiß 1', 1, 500, 1)
  """

test "a label that was stored before case was folded counts as taken" with scenarios {
  test_db.run(main.main, older_steps(), inserts: [old_slab], () => {
    expect post_slab(add_member("ann"), "WEISS 1", 1, 500).text_at("code") == "label_taken"
  })
}

test "two stored labels that now read the same stop the upgrade, and can be found" with scenarios {
  twin: Sql =
    "insert into slab (label, bed_id, volume_cm3, logged_by) values ('WEISS 1', 1, 500, 1)"
  test_db.run(main.main, older_steps(), autostart: false, inserts: [old_slab, twin], () => {
    expect scenarios.start_command("").wait_for_exit(1m) == 2
    expect test_db.rows("select label from slab order by id") == [["Weiß 1"], ["WEISS 1"]]

    // As README.md says.
    expect test_db.rows(
      "select array_agg(id) from slab group by name_key(label) having count(*) > 1"
    ) == [["\{1,2}"]]
  })
}

// Returns those pairs of names that the database keeps apart.
fn kept_apart(pairs: [(Text, Text)]) -> List<Text> {
  (ones, others) = (pairs.map(pair => pair.0), pairs.map(pair => pair.1))
  with db.Pool = db.new_pool(), db.Db = test_db.of_scene() {
    db.all<Text>("""
      select one || ' ' || other from unnest({ones}::text[], {others}::text[]) as pair (one, other)
      where name_key(one) <> name_key(other)
      """)
  }
}

test "every letter reads the same as what Unicode folds it to" with scenarios {
  var pairs = List<(Text, Text)>()
  for code in 1..0x20000 {
    letter = "{Char.of(u32(code)) else continue}"
    if unicode.fold_full(letter) == letter { continue }
    for name in [copy letter, "a{letter}", "{unicode.nfd(letter)}\u{301}"] {
      pairs.push((name, unicode.fold_full(unicode.nfd(name))))
    }
  }

  with_server(() => { expect pairs.size > 4_000 and kept_apart(pairs) == [] })
}

test "a dotted capital I reads the same as a plain one, as it always has" with scenarios {
  with_server(() => {
    expect kept_apart([("İzmir", "izmir"), ("İzmir", "IZMIR")]) == []
  })
}

// ## Blank text
fn draw_blank(edit rng: Rng) -> Text {
  var blank = ""
  for _ in 0..rng.between(1, 4) {
    property = if rng.chance(0.3) { "White_Space" } else { "Default_Ignorable_Code_Point" }
    blank.push_char(any_char_that_is(property, edit rng))
  }

  blank
}

test "no record can be given a blank name" (seed: sim.Seed) with scenarios {
  with_server(() => {
    ann = member_with_a_slab()
    _ = (created(post_bed(ann, "Second", 0, 1)), created(post_specimen(ann, "First", 1)))
    _ = (created(post_taxon(ann, "First", :species)), new_scheme(ann, "First"))
    var rng = random.new(seed)
    for blank in List.filled_by(5, _ => draw_blank(edit rng)) + ["\u{200b}"] {
      for kind in Named.all {
        body = kind.body(blank, 1)
        expect refused_field(ann.post(kind.path, body)) == kind.field
        if kind != :scheme {
          expect refused_field(ann.patch("{kind.path}/1", body)) == kind.field
        }
      }

      merge = json.object().put("name", blank).put("bottom_bed_id", 1).put("top_bed_id", 2)
      expect refused_field(ann.post("/schemes/1/merges", merge.finish())) == "name"
      account = json.object().put("name", blank).put("roles", ["collector"])
      expect refused_field(admin().post("/accounts", account.finish())) == "name"
    }
  })
}

fn printable(codes: [Int]) -> List<Char> {
  codes.filter_map(code => Char.of(u32(code))).filter(char => not char.is_unsafe_to_print())
}

test "the characters that look empty are just those that names ignore" with scenarios {
  set_time_limit(2m)
  blank = printable(List.filled_by(0x110000, code => code)).filter(char => looks_empty("{char}"))
  with_server(() => {
    ignored = test_db.rows("""
      select code from generate_series(1, 1114111) code
      where case when code not between 55296 and 57343 then name_key(chr(code)) = '' end
      """)
    expect printable(ignored.filter_map(row => row[0]?.to_int())) == blank
  })
}

test "a sheet reads the same with blank text in its empty cells" (seed: sim.Seed) {
  var rng = random.new(seed), plain = "a,b", padded = "a,b"
  for _ in 0..5 {
    cells = List.filled_by(rng.between(1, 3), _ => if rng.chance(0.3) { "x\u{200b}" } else { "" })
    plain += "\n{cells.join(",")}"
    filled: List<Text> =
      cells.map(cell => if cell.is_empty() { "\"{draw_blank(edit rng)}\"" } else { copy cell })
    padded += "\n{filled.join(",")}"
  }

  expect spreadsheet.read(padded, ["a", "b"]) == spreadsheet.read(plain, ["a", "b"])
}

const blank_records: Sql = """
  insert into account (name, roles) values (U&'\\200b', '\{}');
  insert into bed (name, base_mm, top_mm) values (U&'\\200b', 0, 1);
  insert into slab (label, bed_id, volume_cm3, logged_by) values (U&'\\200b', 1, 500, 1);
  insert into taxon (name, rank) values (U&'\\200b', 'species');
  insert into specimen (label, slab_id, logged_by, taxon_id) values (U&'\\200b', 1, 1, 1)
  """

test "a blank name from an older build is listed, and can be corrected or deleted" with scenarios {
  is_corrected = each(true, false)
  test_db.run(main.main, older_steps(), inserts: [blank_records], () => {
    ann = add_member("ann")
    expect admin().get("/accounts").text_at("items.0.name") == "\u{200b}"
    expect ann.get("/reports/abundance").text_at("units.0.taxa.0.name") == "\u{200b}"
    expect ann.get("/reports/diversity?sample_size=1").int_at("units.0.rank") == 1
    expect ann.get("/reports/turnover?sample_size=1").status() == 200
    for (kind, other_field) in [
      (Named.specimen, `{"slab_id":1}`),
      (Named.slab, `{"volume_cm3":600}`),
      (Named.bed, `{"top_mm":2}`),
      (Named.taxon, `{"rank":"genus"}`),
    ] {
      path = "{kind.path}/1"
      expect ann.get(kind.path).text_at("items.0.{kind.field}") == "\u{200b}"
      expect ann.patch(path, other_field).text_at(kind.field) == "\u{200b}"
      expect refused_field(ann.patch(path, "\{\"{kind.field}\":null}")) == kind.field
      if is_corrected {
        expect ann.patch(path, kind.body("Named", 0)).text_at(kind.field) == "Named"
      } else {
        expect ann.delete(path).status() == 204
      }
    }
  })
}

// ## Finding a label
test "a label finds just the record that reads the same" (seed: sim.Seed) with scenarios {
  with_server(() => {
    ann = member_with_a_slab()
    var rng = random.new(seed)
    for (kind, filter) in [(Named.slab, "bed_id"), (Named.specimen, "slab_id")] {
      label = "Éloi's field Ö-12"
      for name in ["{label}3", label] { _ = created(ann.post(kind.path, kind.body(name, 0))) }

      path = "{kind.path}?label={respelled(label, edit rng).percent_encode()}"
      expect labels_at(ann, path) == json.quote(label)
      expect labels_at(ann, "{path}&{filter}=1") == json.quote(label)
      expect labels_at(ann, "{path}&{filter}=2") == ""
      for other in ["Éloi", "Eloi's field O-12", "%", " ", "\u{0}", "x".repeat(101)] {
        expect labels_at(ann, "{kind.path}?label={other.percent_encode()}") == ""
      }
    }
  })
}

// ## Parameters
fn refused_field(reply: Reply) -> Text {
  expect reply.status() == 400
  reply.text_at("field")
}

test "a mistyped parameter is refused by its name" with scenarios {
  with_server(() => {
    ann = add_member("ann", [])
    for (path, field) in [
      ("/reports/diversity?sample_size=4&scheme=1", "scheme"),
      ("/reports/turnover?sample_size=4&scheme_id=", "scheme_id"),
      ("/reports/turnover?sample=4", "sample"),
      ("/reports/abundance?sample_size=4", "sample_size"),
      ("/specimens?slab=1", "slab"),
      ("/specimens?conflict=maybe", "conflict"),
    ] {
      expect refused_field(ann.get(path)) == field
      expect anonymous().get(path).status() == 401
    }

    expect anonymous().get("/healthz?x=1").status() == 200
  })
}

// From README.md. A route that's added later is taken for a plain list, until it's given here.
fn parameters_of(route: Str) -> List<Text> {
  match route {
    "/reports/abundance" => ["scheme_id"]
    "/reports/diversity" | "/reports/turnover" => ["scheme_id", "sample_size"]
    "/slabs" => ["after", "limit", "bed_id", "label"]
    "/specimens" => ["after", "limit", "slab_id", "taxon_id", "identified", "conflict", "label"]
    else => ["after", "limit"]
  }
}

// Each parameter that any route takes, and some that none does.
const parameters: List<Text> = [
  "scheme_id=1", "sample_size=1", "after=1", "limit=1", "bed_id=1", "slab_id=1", "taxon_id=1",
  "identified=true", "conflict=true", "label=1", "id=1", "paging=1", "Limit=1", "scheme_ids=1",
]

test "every report and list takes just its own parameters, and none empty" with scenarios {
  with_server(() => {
    _ = new_scheme(add_member("ann"), "Coarse")
    for (method, route) in scenarios.served_routes() {
      if method != "GET" or route is "/healthz" | "/specimens/:id" { continue }
      for parameter in parameters {
        (name, _) = parameter.cut('=')
        needs_size = parameters_of(route).has("sample_size") and name != "sample_size"
        path = route.replace(":id", "1") + if needs_size { "?sample_size=1&" } else { "?" }
        if not parameters_of(route).has(name) {
          expect refused_field(admin().get(path + parameter)) == name
        } else if name != "after" {  // Its value has to come from an earlier page.
          expect admin().get(path + parameter).status() == 200
        }

        for empty in ["", "="] {
          expect refused_field(admin().get("{path}{name}{empty}")) == name
        }
      }

      expect anonymous().get("{route.replace(":id", "1")}?x=").status() == 401
    }
  })
}
