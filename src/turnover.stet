// How much the community changes from each unit to the next one up.
import ./community { Community }
import ./rarefaction { SampleSize }
import ./section { Unit }

pub type Share = Decimal(4)

// `lower` and `upper` are positions among the units. Any between them were too small to compare.
pub data Boundary { lower: Size, upper: Size, dissimilarity: Share }

// Both units are large enough to compare, and none between them is.
spec fn are_neighbors(lower: Int, upper: Int, units: [Unit], sample_size: Int) -> Bool {
  0 <= lower < upper < units.size
    and units[lower].community.identified >= sample_size
    and units[upper].community.identified >= sample_size
    and every between in lower + 1..upper { units[between].community.identified < sample_size }
}

spec fn Boundary.comes_before(self, other: Boundary) -> Bool {
  @dissimilarity > other.dissimilarity
    or (@dissimilarity == other.dissimilarity and @upper <= other.lower)
}

// Returns the sharpest change first, and of equal ones the lowest.
pub fn boundaries(units: [Unit], sample_size: SampleSize) -> List<Boundary> {
  claim every boundary in result {
    are_neighbors(boundary.lower, boundary.upper, units, sample_size)
      and boundary.dissimilarity
        == dissimilarity(units[boundary.lower].community, units[boundary.upper].community)
  }

  // No pair of neighbors is left out.
  claim every upper in 0..units.size {
    every lower in 0..upper {
      if are_neighbors(lower, upper, units, sample_size) {
        any boundary in result { boundary.lower == lower and boundary.upper == upper }
      }
    }
  }

  // The order is strict, so no pair is listed twice either.
  claim every later in 0..result.size {
    every earlier in 0..later { result[earlier].comes_before(result[later]) }
  }

  var found = List<Boundary>(), last_compared: Size? = none
  for upper, unit in units {
    invariant if last_compared is some(lower) {
      lower < upper and units[lower].community.identified >= sample_size
    }

    invariant every between in (last_compared else -1) + 1..upper {
      units[between].community.identified < sample_size
    }

    invariant every boundary in found { boundary.upper <= (last_compared else -1) }
    invariant every later in 0..found.size {
      every earlier in 0..later { found[earlier].upper <= found[later].lower }
    }

    if unit.community.identified < sample_size { continue }
    if last_compared is some(lower) {
      change = dissimilarity(units[lower].community, unit.community)
      found.push(Boundary { lower, upper, dissimilarity: change })
    }

    last_compared = upper
  }

  found.sorted_by(boundary => -boundary.dissimilarity.units)
}

// Scales both communities to the same size, matches as many specimens as could be of one species,
// and returns the share that's left over. If all are named to species, this is the Bray-Curtis
// dissimilarity of their proportions.
fn dissimilarity(one: Community, other: Community) -> Share {
  require one.identified > 0, other.identified > 0

  // The matches within each group, and under none those within the whole community. Narrow taxa go
  // first, so that a group's are complete when it's reached.
  var matches = Map<Int?, Int>()
  for taxon in one.tallies.keys().sorted_by(taxon => -one.tallies[taxon].depth) {
    ours = one.tallies[taxon]
    theirs = other.tallies.get(taxon) else continue

    // A specimen that's named only to this taxon can match any in it that's still free.
    named = ours.named * other.identified + theirs.named * one.identified
    available = min(ours.specimens() * other.identified, theirs.specimens() * one.identified)
    matched = min((matches.get(taxon) else 0) + named, available)
    matches.get_or_insert(ours.parent, 0) += matched
  }

  size = one.identified * other.identified
  Share.from_ratio(size - (matches.get(none) else 0), size, :half_up) else panic("it's at most 1")
}
