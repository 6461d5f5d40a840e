import json
import keys
import random { Rng }
import sim
import sql
import server/db { Schema }
import server/scenarios { Reply, TestClient, anonymous }
import server/test_db
import ./database
import ./main
import ./helpers {
  add_member, admin, created, new_scheme, post_bed, post_slab, post_taxon, test_keys, with_server,
}

with Keys, keys.KeyChecks = test_keys()

test "a species that's pasted from a paper can't be listed a second time" with scenarios {
  with_server(() => {
    sam = add_member("sam", [:specialist])
    _ = created(post_taxon(sam, "Waptia fieldensis", :species))

    // With a no-break space, a soft hyphen, a zero-width space and a ligature.
    for pasted in [
      "Waptia\u{a0}fieldensis",
      "Waptia field\u{ad}ensis",
      "Waptia fieldensis\u{200b}",
      "Waptia \u{fb01}eldensis",
    ] {
      reply = post_taxon(sam, pasted, :species)
      expect reply.status() == 409 and reply.text_at("code") == "name_taken"
    }
  })
}

// The records whose names are unique.
table Named | path: Str    | field: Str {
  bed       | "/beds"      | "name"
  slab      | "/slabs"     | "label"
  specimen  | "/specimens" | "label"
  taxon     | "/taxa"      | "name"
  scheme    | "/schemes"   | "name"
}

// No two records that are sent with different numbers can clash, except by their names.
fn Named.body(self, name: Str, number: Int) -> Text {
  body = json.object().put(@field, name)
  match self {
    :bed => body.put("base_mm", number).put("top_mm", number + 1).finish()
    :slab => body.put("bed_id", 1).put("volume_cm3", 500).finish()
    :specimen => body.put("slab_id", 1).finish()
    :taxon => body.put("rank", "species").finish()
    :scheme => body.finish()
  }
}

fn member_with_a_slab() -> TestClient {
  ann = add_member("ann")
  _ = created(post_slab(ann, "First", created(post_bed(ann, "First", -10, 0)), 500))
  ann
}

// Draws from Unicode's own tables, with each of a property's ranges as likely as any other.
fn char_that_is(property: Str, edit rng: Rng) -> Char {
  ends = unicode.property_ranges(property) else panic("it's a Unicode property")
  loop {
    range = 2 * rng.below(ends.size / 2)
    code = rng.between(ends[range], ends[range + 1])
    if Char.of(u32(code)) is some(char) and not char.is_unsafe_to_print() { return char }
  }
}

// Returns another way to write `name`, which someone would read as the same.
fn respelled(name: Str, edit rng: Rng) -> Text {
  var written = ""
  for char in name.chars {
    plain = "{char}"
    ways: List<Text> = match char {
      ' ' => ["{char_that_is("White_Space", edit rng)}", " \u{a0}", "\u{2009} "]
      '-' => ["-", "\u{2010}", "\u{2011}", "\u{2012}", "\u{2013}", "\u{2212}"]
      '\'' => ["'", "\u{2018}", "\u{2019}"]
      else => [copy plain, unicode.upper(plain), unicode.lower(plain), unicode.nfd(plain)]
    }

    for part in ways[rng.below(ways.size)].chars {
      written.push_char(part)
      if rng.chance(0.1) {
        written.push_char(char_that_is("Default_Ignorable_Code_Point", edit rng))
      }
    }
  }

  if rng.chance(0.2) { written = "\u{feff} {written} \u{200b}" }
  written.replace("fi", "\u{fb01}")
}

test "no two records of a kind have names that read the same" (seed: sim.Seed) with scenarios {
  with_server(() => {
    ann = member_with_a_slab()
    var rng = random.new(seed)
    for kind in Named.all {
      name = "Éloi's field Ö-12"
      _ = created(ann.post(kind.path, kind.body(respelled(name, edit rng), 0)))
      other = created(ann.post(kind.path, kind.body("Other", 1)))
      for _ in 0..8 {
        body = kind.body(respelled(name, edit rng), 2)
        expect ann.post(kind.path, body).text_at("code") == "{kind.field}_taken"
        if kind != :scheme {
          expect ann.patch("{kind.path}/{other}", body).text_at("code") == "{kind.field}_taken"
        }
      }
    }
  })
}

test "names that read differently are all taken, and kept as they were typed" with scenarios {
  with_server(() => {
    ann = member_with_a_slab()
    names = [
      "Pré 12",
      "Pre 12",
      "Pré 1 2",
      "Pré 1-2",
      "Pré 1.2",
      "Pré 12'",
      "Pré\u{a0}13",
      "澄江",
      "凯里",
    ]
    for kind in Named.all {
      for number, name in names {
        expect ann.post(kind.path, kind.body(name, number)).text_at(kind.field) == name
      }
    }
  })
}

test "a name that was stored before names had keys is kept, and counts as taken" with scenarios {
  before_keys = database.Migrations.steps[..13]
  pasted: Sql = "insert into taxon (name, rank) values ('Ottoia\u{a0}prolifica', 'genus')"
  test_db.run(main.main, before_keys, inserts: [pasted], () => {
    sam = add_member("sam", [:specialist])
    expect sam.patch("/taxa/1", `{"rank":"species"}`).text_at("name") == "Ottoia\u{a0}prolifica"
    expect post_taxon(sam, "Ottoia prolifica", :species).text_at("code") == "name_taken"
  })
}

// ## Finding a label
fn labels_at(client: TestClient, path: Str) -> List<Text> {
  page = client.get(path)
  List.filled_by(page.int_at("items.size"), at => page.text_at("items.{at}.label"))
}

test "a label finds just the record that reads the same" (seed: sim.Seed) with scenarios {
  with_server(() => {
    ann = member_with_a_slab()
    var rng = random.new(seed)
    for (kind, filter) in [(Named.slab, "bed_id"), (Named.specimen, "slab_id")] {
      label = "Éloi's field Ö-12"
      for name in ["{label}3", label] { _ = created(ann.post(kind.path, kind.body(name, 0))) }

      path = "{kind.path}?label={respelled(label, edit rng).percent_encode()}"
      expect labels_at(ann, path) == [label]
      expect labels_at(ann, "{path}&{filter}=1") == [label]
      expect labels_at(ann, "{path}&{filter}=2").is_empty()
      for other in ["Éloi", "Eloi's field O-12", "%", " ", "\u{0}", "x".repeat(101)] {
        expect labels_at(ann, "{kind.path}?label={other.percent_encode()}").is_empty()
      }
    }
  })
}

// ## Parameters
fn refused_field(reply: Reply) -> Text {
  expect reply.status() == 400
  reply.text_at("field")
}

test "a mistyped parameter is refused by its name" with scenarios {
  with_server(() => {
    ann = add_member("ann", [])
    for (path, field) in [
      ("/reports/diversity?sample_size=4&scheme=1", "scheme"),
      ("/reports/turnover?sample_size=4&scheme_id=", "scheme_id"),
      ("/reports/turnover?sample=4", "sample"),
      ("/reports/abundance?sample_size=4", "sample_size"),
      ("/specimens?slab=1", "slab"),
      ("/specimens?conflict=maybe", "conflict"),
    ] {
      expect refused_field(ann.get(path)) == field
      expect anonymous().get(path).status() == 401
    }

    expect anonymous().get("/healthz?x=1").status() == 200
  })
}

// From README.md. A route that's added later is taken for a plain list, until it's given here.
fn parameters_of(route: Str) -> List<Text> {
  match route {
    "/reports/abundance" => ["scheme_id"]
    "/reports/diversity" | "/reports/turnover" => ["scheme_id", "sample_size"]
    "/slabs" => ["after", "limit", "bed_id", "label"]
    "/specimens" => ["after", "limit", "slab_id", "taxon_id", "identified", "conflict", "label"]
    else => ["after", "limit"]
  }
}

// Each parameter that any route takes, and some that none does.
const parameters: List<Text> = [
  "scheme_id=1", "sample_size=1", "after=1", "limit=1", "bed_id=1", "slab_id=1", "taxon_id=1",
  "identified=true", "conflict=true", "label=1", "id=1", "paging=1", "Limit=1", "scheme_ids=1",
]

test "every report and list takes just its own parameters, and none empty" with scenarios {
  with_server(() => {
    _ = new_scheme(add_member("ann"), "Coarse")
    for (method, route) in scenarios.served_routes() {
      if method != "GET" or route is "/healthz" | "/specimens/:id" { continue }
      for parameter in parameters {
        (name, _) = parameter.cut('=')
        needs_size = parameters_of(route).has("sample_size") and name != "sample_size"
        path = route.replace(":id", "1") + if needs_size { "?sample_size=1&" } else { "?" }
        if not parameters_of(route).has(name) {
          expect refused_field(admin().get(path + parameter)) == name
        } else if name != "after" {  // Its value has to come from an earlier page.
          expect admin().get(path + parameter).status() == 200
        }

        for empty in ["", "="] {
          expect refused_field(admin().get("{path}{name}{empty}")) == name
        }
      }

      expect anonymous().get("{route.replace(":id", "1")}?x=").status() == 401
    }
  })
}
