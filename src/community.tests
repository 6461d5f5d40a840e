import ./kinds { Kind, community_of, plain_species }

test "a group adds a species only if none of its members is present" {
  expect community_of([:trilobita]).species() == 1
  expect community_of([:trilobita, :trilobita]).species() == 1
  expect community_of([:trilobita, :marrella]).species() == 2
  expect community_of([:trilobita, :elrathina]).species() == 1
  expect community_of([:elrathina, :trilobita]).species() == 1
}

test "a member may be a narrower group, or lie several ranks down" {
  expect community_of([:arthropoda, :trilobita]).species() == 1
  expect community_of([:arthropoda, :olenoides_serratus]).species() == 1
}

test "a community agrees with a plain count" (specimens: List<Kind>) {
  community = community_of(specimens)
  expect community.species() == plain_species(specimens)
  expect community.specimens() == specimens.size
  expect community.unidentified == specimens.count(kind => kind == :unknown)
}
