import json
import keys
import random
import sim
import unicode
import server/db
import server/scenarios
import server/test_db
import ./helpers { add_member, created, labels_at, post_taxon, test_keys, with_server }
import ./name_helpers { Named, member_with_a_slab, respelled }

with scenarios
with Keys, keys.KeyChecks = test_keys()

test "a species that's pasted from a paper can't be listed a second time" {
  with_server(() => {
    sam = add_member("sam", [:specialist])
    _ = created(post_taxon(sam, "Waptia fieldensis", :species))

    // With a no-break space, a soft hyphen, a zero-width space and a ligature.
    for pasted in [
      "Waptia\u{a0}fieldensis",
      "Waptia field\u{ad}ensis",
      "Waptia fieldensis\u{200b}",
      "Waptia \u{fb01}eldensis",
    ] {
      reply = post_taxon(sam, pasted, :species)
      expect reply.status() == 409 and reply.text_at("code") == "name_taken"
    }
  })
}

test "no two records of a kind have names that read the same" (seed: sim.Seed) {
  with_server(() => {
    ann = member_with_a_slab()
    var rng = random.new(seed)
    for kind in Named.all {
      name = "Éloi's field Ö-12 Weiß ᾠδῆς ǰ"
      _ = created(ann.post(kind.path, kind.body(respelled(name, edit rng), 0)))
      other = created(ann.post(kind.path, kind.body("Other", 1)))
      for _ in 0..8 {
        body = kind.body(respelled(name, edit rng), 2)
        expect ann.post(kind.path, body).text_at("code") == "{kind.field}_taken"
        if kind != :scheme {
          expect ann.patch("{kind.path}/{other}", body).text_at("code") == "{kind.field}_taken"
        }
      }
    }
  })
}

test "names that read differently are all taken, and kept as they were typed" {
  with_server(() => {
    ann = member_with_a_slab()
    names = [
      "Pré 12",
      "Pre 12",
      "Pré 1 2",
      "Pré 1-2",
      "Pré 1.2",
      "Pré 12'",
      "Pré\u{a0}13",
      "澄江",
      "凯里",
      "Marrella",
      "M\u{430}rrella",
      "Ilık",
      "Ilik",
      "οδος",
      "οδός",
    ]
    for kind in Named.all {
      for number, name in names {
        expect ann.post(kind.path, kind.body(name, number)).text_at(kind.field) == name
      }
    }
  })
}

test "a label finds just the record that reads the same" (seed: sim.Seed) {
  with_server(() => {
    ann = member_with_a_slab()
    var rng = random.new(seed)
    for (kind, filter) in [(Named.slab, "bed_id"), (Named.specimen, "slab_id")] {
      label = "Éloi's field Ö-12"
      for name in ["{label}3", label] { _ = created(ann.post(kind.path, kind.body(name, 0))) }

      path = "{kind.path}?label={respelled(label, edit rng).percent_encode()}"
      expect labels_at(ann, path) == json.quote(label)
      expect labels_at(ann, "{path}&{filter}=1") == json.quote(label)
      expect labels_at(ann, "{path}&{filter}=2") == ""
      for other in ["Éloi", "Eloi's field O-12", "%", " ", "\u{0}", "x".repeat(101)] {
        expect labels_at(ann, "{kind.path}?label={other.percent_encode()}") == ""
      }
    }
  })
}

// Returns those pairs of names that the database keeps apart.
fn kept_apart(pairs: [(Text, Text)]) -> List<Text> {
  (ones, others) = (pairs.map(pair => pair.0), pairs.map(pair => pair.1))
  with db.Pool = db.new_pool(), db.Db = test_db.of_scene() {
    db.all<Text>("""
      select one || ' ' || other from unnest({ones}::text[], {others}::text[]) as pair (one, other)
      where name_key(one) <> name_key(other)
      """)
  }
}

test "every letter reads the same as what Unicode folds it to" {
  var pairs = List<(Text, Text)>()
  for code in 1..0x20000 {
    letter = "{Char.of(u32(code)) else continue}"
    if unicode.fold_full(letter) == letter { continue }
    for name in [copy letter, "a{letter}", "{unicode.nfd(letter)}\u{301}"] {
      pairs.push((name, unicode.fold_full(unicode.nfd(name))))
    }
  }

  with_server(() => { expect pairs.size > 4_000 and kept_apart(pairs) == [] })
}

test "a dotted capital I reads the same as a plain one, as it always has" {
  with_server(() => {
    expect kept_apart([("İzmir", "izmir"), ("İzmir", "IZMIR")]) == []
  })
}
