import keys
import server/scenarios
import ./helpers { add_member, created, post_taxon, test_keys, with_server }

with Keys, keys.KeyChecks = test_keys()

test "a species that's pasted from a paper can't be listed a second time" with scenarios {
  with_server(() => {
    sam = add_member("sam", [:specialist])
    _ = created(post_taxon(sam, "Waptia fieldensis", :species))

    // With a no-break space, a soft hyphen, a zero-width space and a ligature.
    for pasted in [
      "Waptia\u{a0}fieldensis",
      "Waptia field\u{ad}ensis",
      "Waptia fieldensis\u{200b}",
      "Waptia \u{fb01}eldensis",
    ] {
      reply = post_taxon(sam, pasted, :species)
      expect reply.status() == 409 and reply.text_at("code") == "name_taken"
    }
  })
}
