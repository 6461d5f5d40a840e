// The number of species that's expected in a sample drawn at random, without replacement, from a
// community's identified specimens.
//
// A taxon adds a species to a sample that has a specimen of that name, and none of its members. So
// it adds one with this chance, which for a species is Hurlbert's (1971) usual term:
//
//     P(the sample misses its members) - P(it misses both its members and its own specimens)
//
// Chances are whole numbers of parts in 10^18, and not floats, so that the order of a sum can't
// break a tie and the error can be proved.
import ./community { Community, Tally }

pub type SampleSize = Int where it >= 1
pub type Species = Decimal(4)

const certain = 1_000_000_000_000_000_000
const parts_per_species_unit = certain / 10_000

type Chance = Int where 0 <= it <= certain

// The number of ways to put `count` specimens, in order, in some of `places`.
spec fn arrangements(places: Int, count: Int) -> Int {
  claim result >= 0
  claim if count <= places { result >= 1 }

  if count <= 0 { 1 } else { arrangements(places, count - 1) * max(places - count + 1, 0) }
}

// Shuffle all the specimens, and take the first ones as the sample. It misses `count` given
// specimens if they all land in the other places. This is that chance, rounded down.
spec fn exact_chance_of_missing(total: Int, sample_size: Int, count: Int) -> Int {
  certain * arrangements(total - sample_size, count) / max(arrangements(total, count), 1)
}

spec fn exact_expectation(tallies: [Tally], total: Int, sample_size: Int) -> Int {
  tallies.sum(
    tally => exact_chance_of_missing(total, sample_size, tally.members)
      - exact_chance_of_missing(total, sample_size, tally.members + tally.named)
  )
}

// In parts of 10^18. With a billion specimens, that's still under 10^-8 of a species.
spec fn most_error(tallies: [Tally]) -> Int { tallies.sum(tally => tally.named + tally.members) }

spec fn is_near(value: Int, exact: Int, error: Int) -> Bool {
  exact - error <= value <= exact + error
}

// `rounded` is at most `error` below `ways / all`. Scaling both by `kept / places`, which is at
// most 1, and rounding down again, adds at most 1 to that.
pub proof fn error_grows_by_one(
  rounded: Int,
  error: Int,
  ways: Int,
  all: Int,
  kept: Int,
  places: Int,
) {
  require rounded >= 0, error >= 0, ways >= 0, all >= 1, 0 <= kept <= places, places >= 1
  require rounded <= ways / all <= rounded + error

  spec next = rounded * kept / places
  claim next <= ways * kept / (all * places) <= next + error + 1

  // Multiply out each division, and then compare the two sides over `all * places`.
  prove rounded * all <= ways < (rounded + error + 1) * all
  prove next * places <= rounded * kept < (next + 1) * places
  prove next * (all * places) <= rounded * kept * all <= ways * kept
  prove (rounded + error + 1) * kept < (next + error + 2) * places
  prove ways * kept <= (rounded + error + 1) * kept * all < (next + error + 2) * (all * places)
}

// Returns, for each count from 0 to `total`, the chance that a sample misses that many specimens.
fn chances_of_missing(total: Size, sample_size: SampleSize) -> List<Chance> {
  require sample_size <= total

  claim result.size == total + 1
  claim every count, chance in result {
    chance <= exact_chance_of_missing(total, sample_size, count) <= chance + count
  }

  claim result[0] == certain
  claim every more in 0..result.size {
    every fewer in 0..more { result[more] <= result[fewer] }
  }

  claim every count, chance in result { count <= total - sample_size or chance == 0 }

  var chances: List<Chance> = [certain]
  for count in 0..total {
    invariant chances.size == count + 1

    places_outside = max(total - sample_size - count, 0)
    proof error_grows_by_one(
      chances[count],
      count,
      certain * arrangements(total - sample_size, count),
      arrangements(total, count),
      places_outside,
      total - count,
    )
    chances.push(Int(i128(chances[count]) * places_outside / (total - count)))
  }

  chances
}

// Returns none if the community is smaller than the sample. Nothing is extrapolated.
pub fn expected_species(community: Community, sample_size: SampleSize) -> Species? {
  claim (result is none) == (community.identified < sample_size)

  // It's the exact expectation, rounded to four places. The scale is written out, so that coarser
  // chances can't loosen the bound.
  spec last_place = 100_000_000_000_000
  claim if result is some(species) {
    is_near(
      species.units * last_place,
      exact_expectation(community.tallies.values(), community.identified, sample_size),
      last_place / 2 + most_error(community.tallies.values()),
    )
  }

  // A sample of the whole community has just the species that were seen.
  claim if sample_size == community.identified {
    result is some(species) and species.units == 10_000 * community.species()
  }

  if community.identified < sample_size { return none }

  missing = chances_of_missing(community.identified, sample_size)
  var parts: i128 = 0
  tallies = community.tallies.values()
  for at, tally in tallies {
    invariant parts >= 0
    invariant is_near(
      parts,
      exact_expectation(tallies[..at], community.identified, sample_size),
      most_error(tallies[..at]),
    )

    parts += missing[tally.members] - missing[tally.specimens()]
  }

  Species.units(Int((parts + parts_per_species_unit / 2) / parts_per_species_unit))
}
