import keys
import tasks
import server/scenarios { TestClient }
import ./helpers { add_member, new_scheme, created, post_bed, post_merge, test_keys, with_server }

with scenarios
with Keys, keys.KeyChecks = test_keys()

// Returns someone who has every role, once beds 1 to 5 are stacked in that order.
fn five_beds() -> TestClient {
  ann = add_member("ann")
  for number in 1..=5 {
    expect created(post_bed(ann, "Bed {number}", 10 * number, 10 * number + 10)) == number
  }

  ann
}

test "a bed is in at most one of a scheme's merges" {
  with_server(() => {
    ann = five_beds()
    scheme = new_scheme(ann, "Coarse")
    merge = created(post_merge(ann, scheme, 2, 4))
    for (bottom, top) in [(1, 2), (4, 5), (1, 5), (2, 3), (2, 4)] {
      expect post_merge(ann, scheme, bottom, top).status() == 409
    }

    expect post_merge(ann, new_scheme(ann, "Coarser"), 1, 5).status() == 201
    expect ann.get("/schemes/{scheme}/merges").int_at("items.size") == 1

    expect ann.delete("/schemes/{scheme}/merges/{merge}").status() == 204
    expect post_merge(ann, scheme, 1, 2).status() == 201
    expect post_merge(ann, scheme, 3, 5).status() == 201
  })
}

test "a merge runs upward, between two beds that exist" {
  with_server(() => {
    ann = five_beds()
    scheme = new_scheme(ann, "Coarse")
    for (bottom, top) in [(3, 2), (3, 3), (3, 6), (0, 3)] {
      expect post_merge(ann, scheme, bottom, top).status() == 400
    }

    expect post_merge(ann, scheme + 1, 1, 2).status() == 404
  })
}

test "correcting a bed can't turn a merge over, or push it into another" {
  with_server(() => {
    ann = five_beds()
    scheme = new_scheme(ann, "Coarse")
    _ = created(post_merge(ann, scheme, 1, 2))
    _ = created(post_merge(ann, scheme, 3, 4))
    to_the_top = `{"base_mm":100,"top_mm":110}`
    expect ann.patch("/beds/{each(2, 3)}", to_the_top).status() == 409
    expect ann.delete("/beds/1").text_at("code") == "in_use"

    expect ann.delete("/schemes/{scheme}").status() == 204
    expect ann.patch("/beds/2", to_the_top).status() == 200
    expect ann.delete("/beds/1").status() == 204
  })
}

test "other researchers can see a scheme, but not change it" {
  with_server(() => {
    (ann, rui) = (five_beds(), add_member("rui", [:researcher]))
    scheme = new_scheme(ann, "Coarse")
    merge = created(post_merge(ann, scheme, 1, 2))
    own_scheme = new_scheme(rui, "Coarse")
    expect rui.get("/schemes").int_at("items.size") == 2

    expect post_merge(rui, scheme, 3, 4).status() == 403
    expect rui.delete("/schemes/{scheme}").status() == 403
    expect rui.delete("/schemes/{scheme}/merges/{merge}").status() == 403
    expect rui.delete("/schemes/{own_scheme}/merges/{merge}").status() == 404
    expect rui.get("/schemes/{scheme}/merges").int_at("items.size") == 1
  })
}

test "a deletion takes only the merge or the scheme that its path names" {
  with_server(() => {
    ann = five_beds()
    (fine, coarse) = (new_scheme(ann, "Fine"), new_scheme(ann, "Coarse"))
    (lower, upper) = (created(post_merge(ann, fine, 1, 2)), created(post_merge(ann, fine, 3, 4)))
    whole = created(post_merge(ann, coarse, 1, 5))
    expect ann.delete("/schemes/{fine}/merges/{whole}").status() == 404

    expect ann.delete("/schemes/{fine}/merges/{lower}").status() == 204
    left = ann.get("/schemes/{fine}/merges")
    expect left.int_at("items.size") == 1 and left.int_at("items.0.id") == upper

    expect ann.delete("/schemes/{fine}").status() == 204
    expect ann.get("/schemes/{fine}/merges").status() == 404
    expect ann.get("/schemes/{coarse}/merges").int_at("items.0.id") == whole
  })
}

test "of two overlapping merges that are sent at once, only one is added" {
  with_server(() => {
    ann = five_beds()
    scheme = new_scheme(ann, "Coarse")
    statuses = tasks.map_index(2, i => post_merge(ann, scheme, 1 + i, 2 + i).status())
    expect statuses.sorted() == [201, 409]
  })
}
