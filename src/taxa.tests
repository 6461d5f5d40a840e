import keys
import tasks
import server/scenarios
import ./helpers { add_member, created, post_taxon, test_keys, with_server }

with scenarios
with Keys, keys.KeyChecks = test_keys()

test "a taxon can only lie within a broader one" {
  with_server(() => {
    sam = add_member("sam", [:specialist])
    for at, rank in Rank.all {
      parent = created(post_taxon(sam, "Parent {at}", rank))
      for child_at, child_rank in Rank.all {
        reply = post_taxon(sam, "Child {at} {child_at}", child_rank, parent)
        expect reply.status() == if child_at > at { 201 } else { 409 }
      }
    }

    expect post_taxon(sam, "Orphan", :genus, 9999).text_at("field") == "parent_id"
    expect post_taxon(sam, "PARENT 0", :genus).text_at("code") == "name_taken"
  })
}

test "a revision can move a taxon, but can't make a loop or strand its members" {
  with_server(() => {
    sam = add_member("sam", [:specialist])
    class = created(post_taxon(sam, "Trilobita", :class))
    genus = created(post_taxon(sam, "Olenoides", :genus, class))
    expect sam.patch("/taxa/{class}", `{"parent_id":1}`).status() == 409
    expect sam.patch("/taxa/{class}", `{"parent_id":2}`).status() == 409
    expect sam.patch("/taxa/{class}", `{"rank":"species"}`).status() == 409
    expect sam.delete("/taxa/{class}").text_at("code") == "in_use"

    expect sam.patch("/taxa/{genus}", `{"parent_id":null}`).status() == 200
    expect sam.delete("/taxa/{class}").status() == 204
    expect sam.get("/taxa").json_at("items.0.parent_id") == "null"
  })
}

test "two revisions at once can't put each taxon inside the other" {
  with_server(() => {
    team = [add_member("sam"), add_member("tia")]
    ids = [created(post_taxon(team[0], "A", :order)), created(post_taxon(team[0], "B", :order))]
    statuses = tasks.map_index(2, i => {
      team[i].patch("/taxa/{ids[i]}", "\{\"rank\":\"genus\",\"parent_id\":{ids[1 - i]}}").status()
    })

    expect statuses.sorted() == [200, 409]
  })
}
