// Which query parameters each list and report takes.
import keys
import server/scenarios { anonymous }
import ./helpers { add_member, admin, new_scheme, refused_field, test_keys, with_server }

with scenarios
with Keys, keys.KeyChecks = test_keys()

test "a mistyped parameter is refused by its name" {
  with_server(() => {
    ann = add_member("ann", [])
    for (path, field) in [
      ("/reports/diversity?sample_size=4&scheme=1", "scheme"),
      ("/reports/turnover?sample_size=4&scheme_id=", "scheme_id"),
      ("/reports/turnover?sample=4", "sample"),
      ("/reports/abundance?sample_size=4", "sample_size"),
      ("/specimens?slab=1", "slab"),
      ("/specimens?conflict=maybe", "conflict"),
    ] {
      expect refused_field(ann.get(path)) == field
      expect anonymous().get(path).status() == 401
    }

    expect anonymous().get("/healthz?x=1").status() == 200
  })
}

// From README.md. A route that's added later is taken for a plain list, until it's given here.
fn parameters_of(route: Str) -> List<Text> {
  match route {
    "/reports/abundance" => ["scheme_id"]
    "/reports/diversity" | "/reports/turnover" => ["scheme_id", "sample_size"]
    "/slabs" => ["after", "limit", "bed_id", "label"]
    "/specimens" => ["after", "limit", "slab_id", "taxon_id", "identified", "conflict", "label"]
    else => ["after", "limit"]
  }
}

// Each parameter that any route takes, and some that none does.
const parameters: List<Text> = [
  "scheme_id=1", "sample_size=1", "after=1", "limit=1", "bed_id=1", "slab_id=1", "taxon_id=1",
  "identified=true", "conflict=true", "label=1", "id=1", "paging=1", "Limit=1", "scheme_ids=1",
]

test "every report and list takes just its own parameters, and none empty" {
  with_server(() => {
    _ = new_scheme(add_member("ann"), "Coarse")
    for (method, route) in scenarios.served_routes() {
      if method != "GET" or route is "/healthz" | "/specimens/:id" { continue }
      for parameter in parameters {
        (name, _) = parameter.cut('=')
        needs_size = parameters_of(route).has("sample_size") and name != "sample_size"
        path = route.replace(":id", "1") + if needs_size { "?sample_size=1&" } else { "?" }
        if not parameters_of(route).has(name) {
          expect refused_field(admin().get(path + parameter)) == name
        } else if name != "after" {  // Its value has to come from an earlier page.
          expect admin().get(path + parameter).status() == 200
        }

        for empty in ["", "="] {
          expect refused_field(admin().get("{path}{name}{empty}")) == name
        }
      }

      expect anonymous().get("{route.replace(":id", "1")}?x=").status() == 401
    }
  })
}
