import ./kinds { Kind, community_of, community_of_counts }

fn mean(one: [Kind], other: [Kind]) -> Share {
  mean_dissimilarity(community_of(one), community_of(other))
}

test "chance parts lone specimens completely, and can't part a single name" {
  expect mean([:marrella], [:ottoia, :elrathina]) == 1.0
  expect mean([:marrella], [:marrella, :marrella]) == 0.0
}

test "a group is a name of its own, and unidentified specimens aren't dealt" {
  expect mean([:arthropoda], [:marrella]) == 1.0
  expect mean([:marrella, :marrella, :unknown], [:ottoia, :ottoia]) == 0.3333
}

test "a lone specimen differs from a million by the share that's of other names" {
  large = community_of_counts([(:marrella, 749_999), (:ottoia, 250_000)])
  lone = community_of([:marrella])

  // Three times in four it's a Marrella, and differs by a quarter. Otherwise it's three quarters.
  expect mean_dissimilarity(lone, large) == 0.375 and mean_dissimilarity(large, lone) == 0.375
}
