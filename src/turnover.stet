// How much the community changes from each unit to the next one up.
import ./community { Community }
import ./rarefaction { SampleSize }
import ./section { Unit }

pub type Share = Decimal(4)

// `lower` and `upper` are positions among the units. Any between them were too small to compare.
pub data Boundary { lower: Size, upper: Size, dissimilarity: Share }

spec fn compares_large_units(boundary: Boundary, units: [Unit], sample_size: Int) -> Bool {
  boundary.lower < boundary.upper < units.size
    and units[boundary.lower].community.identified >= sample_size
    and units[boundary.upper].community.identified >= sample_size
}

// Returns the sharpest change first, and of equal ones the lowest.
pub fn boundaries(units: [Unit], sample_size: SampleSize) -> List<Boundary> {
  claim every boundary in result { compares_large_units(boundary, units, sample_size) }

  var found = List<Boundary>(), last_compared: Size? = none
  for upper, unit in units {
    invariant if last_compared is some(lower) {
      lower < upper and units[lower].community.identified >= sample_size
    }

    if unit.community.identified < sample_size { continue }
    if last_compared is some(lower) {
      change = dissimilarity(units[lower].community, unit.community)
      found.push(Boundary { lower, upper, dissimilarity: change })
    }

    last_compared = upper
  }

  found.sorted_by(boundary => -boundary.dissimilarity.units)
}

// Scales both communities to the same size, matches as many specimens as could be of one species,
// and returns the share that's left over. If all are named to species, this is the Bray-Curtis
// dissimilarity of their proportions.
fn dissimilarity(one: Community, other: Community) -> Share {
  require one.identified > 0, other.identified > 0

  // The matches within each group, and under none those within the whole community. Narrow taxa go
  // first, so that a group's are complete when it's reached.
  var matches = Map<Int?, Int>()
  for taxon in one.tallies.keys().sorted_by(taxon => -one.tallies[taxon].depth) {
    ours = one.tallies[taxon]
    theirs = other.tallies.get(taxon) else continue

    // A specimen that's named only to this taxon can match any in it that's still free.
    named = ours.named * other.identified + theirs.named * one.identified
    available = min(ours.specimens() * other.identified, theirs.specimens() * one.identified)
    matched = min((matches.get(taxon) else 0) + named, available)
    matches.get_or_insert(ours.parent, 0) += matched
  }

  size = one.identified * other.identified
  Share.from_ratio(size - (matches.get(none) else 0), size, :half_up) else panic("it's at most 1")
}
