import ./kinds { Kind, community_of, community_of_counts, plain_species }

test "one specimen is one species, and a second may be another" {
  community = community_of([:marrella, :marrella, :marrella, :ottoia])
  expect expected_species(community, 1) == 1.0
  expect expected_species(community, 2) == 1.5
  expect expected_species(community, 4) == 2.0
  expect expected_species(community, each(5, Int.max_value())) is none
}

test "a group adds a species to just those samples that lack its members" {
  // Of the three pairs, only the two trilobites are one species.
  expect expected_species(community_of([:trilobita, :elrathina, :ottoia]), 2) == 1.6667
}

test "unidentified specimens don't fill a sample" {
  expect expected_species(community_of([:ottoia, :unknown]), 1) == 1.0
  expect expected_species(community_of([:ottoia, :unknown]), 2) is none
  expect expected_species(community_of([]), 1) is none
}

test "a bed that's dug a hundred times as much doesn't look richer" {
  lightly_dug = community_of_counts([(:marrella, 900), (:ottoia, 100)])
  heavily_dug = community_of_counts([(:marrella, 90_000), (:ottoia, 9_990), (:elrathina, 10)])
  expect lightly_dug.species() < heavily_dug.species()
  expect expected_species(lightly_dug, 20) == 1.8810
  expect expected_species(heavily_dug, 20) == 1.8802
}

// Every way to choose `size` of the specimens.
fn samples(specimens: [Kind], size: Int) -> List<List<Kind>> {
  if size == 0 { return [[]] }
  [first, ..] = specimens else return []
  samples(specimens[1..], size - 1).map(rest => rest + [first]) + samples(specimens[1..], size)
}

type SmallBed = List<Kind> where it.size <= 10

test "it's the mean over every sample that could be drawn" (specimens: SmallBed) {
  identified = specimens.filter(kind => kind != :unknown)
  for size in 1..=identified.size {
    drawn = samples(identified, size)
    mean = Species.from_ratio(drawn.sum(sample => plain_species(sample)), drawn.size, :half_up)
    expect expected_species(community_of(specimens), size) == mean
  }
}

// This is the harm that rarefaction is for: where digging stopped mustn't raise or lower a score.
test "on average, stopping the dig one specimen sooner gives the same score" (bed: SmallBed) {
  specimens = bed.filter(kind => kind != :unknown)
  for size in 1..specimens.size {
    sooner = samples(specimens, specimens.size - 1).sum(sample => score(sample, size))

    // Each score on either side is rounded by up to half a unit.
    expect (sooner - specimens.size * score(specimens, size)).abs() <= specimens.size
  }
}

fn score(specimens: [Kind], size: Int) -> Int {
  (expected_species(community_of(specimens), size) else panic("it's large enough")).units
}
