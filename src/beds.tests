import keys
import tasks
import server/scenarios { anonymous }
import ./helpers { add_member, created, post_bed, test_keys, with_server }

with scenarios
with Keys, keys.KeyChecks = test_keys()

test "beds may touch, but can't overlap or share a name" {
  with_server(() => {
    ann = add_member("ann")
    expect post_bed(ann, "Great Eldonia", -100, 0).status() == 201
    expect post_bed(ann, "Great Marrella", 0, 40).status() == 201
    expect post_bed(ann, "Overlapping", 39, 80).text_at("code") == "beds_overlap"
    expect post_bed(ann, "great marrella", 40, 80).text_at("code") == "name_taken"
    expect post_bed(ann, "Flat", 50, 50).status() == 400
    expect post_bed(anonymous(), "Stranger's", 50, 60).status() == 401
  })
}

test "beds are listed from the bottom up, and can be corrected or deleted" {
  with_server(() => {
    ann = add_member("ann")
    upper = created(post_bed(ann, "Upper", 100, 200))
    lower = created(post_bed(ann, "Lower", 0, 50))
    expect ann.get("/beds").int_at("items.0.id") == lower

    expect ann.patch("/beds/{lower}", `{"top_mm":100}`).text_at("name") == "Lower"
    expect ann.patch("/beds/{lower}", `{"top_mm":101}`).status() == 409
    expect ann.patch("/beds/{lower}", `{"base_mm":100}`).status() == 400
    expect ann.get("/beds").int_at("items.0.top_mm") == 100

    expect ann.delete("/beds/{lower}").status() == 204
    expect ann.delete("/beds/{lower}").status() == 404
    expect ann.get("/beds").int_at("items.0.id") == upper
  })
}

test "when two collectors log the same heights at once, only one bed is added" {
  with_server(() => {
    team = [add_member("ann"), add_member("bo")]
    statuses = tasks.map_index(2, i => post_bed(team[i], "Bed {i}", i, 50).status())
    expect statuses.sorted() == [201, 409]
  })
}
