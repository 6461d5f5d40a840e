import keys
import server/scenarios { anonymous }
import ./helpers { add_member, post_bed, test_keys, with_server }

with scenarios
with Keys, keys.KeyChecks = test_keys()

test "beds may touch, but can't overlap or share a name" {
  with_server(() => {
    ann = add_member("ann")
    expect post_bed(ann, "Great Eldonia", -100, 0).status() == 201
    expect post_bed(ann, "Great Marrella", 0, 40).status() == 201
    expect post_bed(ann, "Overlapping", 39, 80).status() == 409
    expect post_bed(ann, "great marrella", 40, 80).status() == 409
    expect post_bed(ann, "Flat", 50, 50).status() == 400
    expect post_bed(anonymous(), "Stranger's", 50, 60).status() == 401
  })
}
