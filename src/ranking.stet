// Puts units in order of richness at one sample size.
import ./rarefaction { SampleSize, Species, expected_species }
import ./section { Unit }

pub data Standing { species: Species, rank: Int }

// Returns each unit's standing, or none if it's left unranked.
pub fn standings(units: [Unit], sample_size: SampleSize) -> List<Standing?> {
  claim result.size == units.size
  claim every at, unit in units {
    (result[at] is none) == (unit.community.identified < sample_size)
      and result[at]?.species == expected_species(unit.community, sample_size)
  }

  // The richer of two units always ranks ahead, and equally rich ones share a rank.
  claim every one in result {
    every other in result {
      if one is some(a) and other is some(b) { (a.rank < b.rank) == (a.species > b.species) }
    }
  }

  // The richest is first, and ties use up the ranks after theirs.
  claim every one in result {
    if one is some(a) {
      a.rank == 1 + result.count(other => other is some(b) and b.species > a.species)
    }
  }

  scores = units.map(unit => expected_species(unit.community, sample_size))
  scores.map(score => score.map(species => Standing { species, rank: rank_of(species, scores) }))
}

// Returns 1 for the highest value. Ties share a rank and use up the next, as in 1, 1, 3.
fn rank_of(value: Species, rivals: [Species?]) -> Int {
  1 + rivals.count(rival => rival is some(other) and other > value)
}

expect rank_of(2.0, [2.0, none, 2.0, 1.0]) == 1 and rank_of(1.0, [2.0, none, 2.0, 1.0]) == 3
