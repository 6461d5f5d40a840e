// The kinds of record that have names, and odd ways to write one, for the tests of names.
import json
import random { Rng }
import unicode
import server/scenarios { TestClient }
import ./helpers { add_member, created, post_bed, post_slab }

// The records whose names are unique.
pub table Named | path: Str    | field: Str {
  bed           | "/beds"      | "name"
  slab          | "/slabs"     | "label"
  specimen      | "/specimens" | "label"
  taxon         | "/taxa"      | "name"
  scheme        | "/schemes"   | "name"
}

// No two records that are sent with different numbers can clash, except by their names.
pub fn Named.body(self, name: Str, number: Int) -> Text {
  body = json.object().put(@field, name)
  match self {
    :bed => body.put("base_mm", number).put("top_mm", number + 1).finish()
    :slab => body.put("bed_id", 1).put("volume_cm3", 500).finish()
    :specimen => body.put("slab_id", 1).finish()
    :taxon => body.put("rank", "species").finish()
    :scheme => body.finish()
  }
}

pub fn member_with_a_slab() -> TestClient {
  ann = add_member("ann")
  _ = created(post_slab(ann, "First", created(post_bed(ann, "First", -10, 0)), 500))
  ann
}

// Draws from Unicode's own tables, with each of a property's ranges as likely as any other.
fn any_char_that_is(property: Str, edit rng: Rng) -> Char {
  ends = unicode.property_ranges(property) else panic("it's a Unicode property")
  range = 2 * rng.below(ends.size / 2)
  Char.of(u32(rng.between(ends[range], ends[range + 1]))) else panic("it has no surrogates")
}

// One that a name may have.
fn char_that_is(property: Str, edit rng: Rng) -> Char {
  loop {
    char = any_char_that_is(property, edit rng)
    if not char.is_unsafe_to_print() { return char }
  }
}

// Returns another way to write `name`, which someone would read as the same.
pub fn respelled(name: Str, edit rng: Rng) -> Text {
  var written = ""
  for char in name.chars {
    plain = "{char}"
    ways: List<Text> = match char {
      ' ' => ["{char_that_is("White_Space", edit rng)}", " \u{a0}", "\u{2009} "]
      '-' => [
        "-",
        "\u{2010}",
        "\u{2011}",
        "\u{2012}",
        "\u{2013}",
        "\u{2014}",
        "\u{2015}",
        "\u{2212}",
      ]
      '\'' => ["'", "\u{2bc}", "\u{2018}", "\u{2019}"]
      else => [copy plain, unicode.upper(plain), unicode.lower(plain), unicode.nfd(plain)]
    }

    for part in ways[rng.below(ways.size)].chars {
      written.push_char(part)
      if rng.chance(0.1) {
        written.push_char(char_that_is("Default_Ignorable_Code_Point", edit rng))
      }
    }
  }

  if rng.chance(0.2) { written = "\u{feff} {written} \u{200b}" }
  written.replace("fi", "\u{fb01}")
}

pub fn draw_blank(edit rng: Rng) -> Text {
  var blank = ""
  for _ in 0..rng.between(1, 4) {
    property = if rng.chance(0.3) { "White_Space" } else { "Default_Ignorable_Code_Point" }
    blank.push_char(any_char_that_is(property, edit rng))
  }

  blank
}
