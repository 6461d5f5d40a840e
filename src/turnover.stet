// How much the community changes from each unit to the next one up.
part proofs/turnover

import ./chance
import ./community { Community, Tally, members_in, named_in, specimens_in, specimens_within }
import ./rarefaction { SampleSize }
import ./section { Unit }

pub type Share = Decimal(4)

// `lower` and `upper` are positions among the units. Any between them were too small to compare.
pub data Boundary {
  lower: Size,
  upper: Size,
  dissimilarity: Share,
  by_chance: Share,
  beyond_chance: Share,
}

// Both units are large enough to compare, and none between them is.
spec fn are_neighbors(lower: Int, upper: Int, units: [Unit], sample_size: Int) -> Bool {
  0 <= lower < upper < units.size
    and units[lower].community.identified >= sample_size
    and units[upper].community.identified >= sample_size
    and every between in lower + 1..upper { units[between].community.identified < sample_size }
}

spec fn Boundary.comes_before(self, other: Boundary) -> Bool {
  @beyond_chance > other.beyond_chance
    or (@beyond_chance == other.beyond_chance and @upper <= other.lower)
}

// Returns the change that's furthest beyond chance first, and of equal ones the lowest.
pub fn boundaries(units: [Unit], sample_size: SampleSize) -> List<Boundary> {
  proved require section.are_classified_alike(units)

  claim every boundary in result {
    are_neighbors(boundary.lower, boundary.upper, units, sample_size)
      and boundary.dissimilarity
        == dissimilarity(units[boundary.lower].community, units[boundary.upper].community)
      and boundary.by_chance == chance.mean_dissimilarity(
        units[boundary.lower].community,
        units[boundary.upper].community,
      )
  }

  claim every boundary in result {
    boundary.beyond_chance.units == max(boundary.dissimilarity.units - boundary.by_chance.units, 0)
  }

  // No pair of neighbors is left out.
  claim every upper in 0..units.size {
    every lower in 0..upper {
      if are_neighbors(lower, upper, units, sample_size) {
        any boundary in result { boundary.lower == lower and boundary.upper == upper }
      }
    }
  }

  // The order is strict, so no pair is listed twice either.
  claim every later in 0..result.size {
    every earlier in 0..later { result[earlier].comes_before(result[later]) }
  }

  var found = List<Boundary>(), last_compared: Size? = none
  for upper, unit in units {
    invariant if last_compared is some(lower) {
      lower < upper and units[lower].community.identified >= sample_size
    }

    invariant every between in (last_compared else -1) + 1..upper {
      units[between].community.identified < sample_size
    }

    invariant every boundary in found { boundary.upper <= (last_compared else -1) }
    invariant every later in 0..found.size {
      every earlier in 0..later { found[earlier].upper <= found[later].lower }
    }

    invariant every above in 0..upper {
      every below in 0..above {
        if are_neighbors(below, above, units, sample_size) {
          any boundary in found { boundary.lower == below and boundary.upper == above }
        }
      }
    }

    if unit.community.identified < sample_size { continue }
    if last_compared is some(lower) {
      change = dissimilarity(units[lower].community, unit.community)
      by_chance = chance.mean_dissimilarity(units[lower].community, unit.community)
      beyond_chance = max(change - by_chance, 0.0)
      found.push(Boundary { lower, upper, dissimilarity: change, by_chance, beyond_chance })
    }

    last_compared = upper
  }

  found.sorted_by(boundary => -boundary.beyond_chance.units)
}

// From here on, each community's counts are scaled by the other's size, so both are as large.

// The specimens of this name that have a partner of just the same name.
spec fn same_name(one: Community, other: Community, taxon: Int) -> Int {
  min(
    named_in(one.tallies, taxon) * other.identified,
    named_in(other.tallies, taxon) * one.identified,
  )
}

// This is what the Bray-Curtis measure counts.
spec fn same_names(one: Community, other: Community) -> Int {
  one.tallies.keys().sum(taxon => same_name(one, other, taxon))
}

// No specimen in either is named only to a group that has members in either.
spec fn has_no_vague_names(one: Community, other: Community) -> Bool {
  opaque

  every taxon, _ in one.tallies {
    named = named_in(one.tallies, taxon) + named_in(other.tallies, taxon)
    named == 0 or named == specimens_in(one.tallies, taxon) + specimens_in(other.tallies, taxon)
  }
}

// No taxon has a larger share in `one`, so it's `other` with vaguer names, or with the same ones.
spec fn is_a_vaguer_view(one: Community, other: Community) -> Bool {
  opaque

  every taxon: Int {
    specimens_in(one.tallies, taxon) * other.identified
      <= specimens_in(other.tallies, taxon) * one.identified
  }
}

// Neither has a specimen in any taxon that the other's were named as.
spec fn has_nothing_in_common(one: Community, other: Community) -> Bool {
  opaque

  every taxon: Int {
    (named_in(one.tallies, taxon) == 0 or specimens_in(other.tallies, taxon) == 0)
      and (named_in(other.tallies, taxon) == 0 or specimens_in(one.tallies, taxon) == 0)
  }
}

// Scales both communities to the same size, matches as many specimens as could be of one species,
// and returns the share that's left over. If all are named to species, this is the Bray-Curtis
// dissimilarity of their proportions.
fn dissimilarity(one: Community, other: Community) -> Share {
  require one.identified > 0, other.identified > 0
  proved require one.is_classified_like(other)

  claim 0.0 <= result <= 1.0
  claim if has_nothing_in_common(one, other) { result == 1.0 }

  // The same proportions show no change, even if one's names are vaguer.
  claim if is_a_vaguer_view(one, other) or is_a_vaguer_view(other, one) { result == 0.0 }

  // To four places, it's at most the Bray-Curtis measure, and only vague names make it less.
  spec scaled = one.identified * other.identified
  spec excess = result.units * scaled - 10_000 * (scaled - same_names(one, other))
  claim 2 * excess <= scaled
  claim if has_no_vague_names(one, other) { -scaled <= 2 * excess }

  size = one.identified * other.identified
  Share.from_ratio(size - count_matches(one, other), size, :half_up) else panic("it's at most 1")
}

fn count_matches(one: Community, other: Community) -> Int {
  proved require one.identified > 0 and other.identified > 0 and one.is_classified_like(other)

  claim 0 <= result <= one.identified * other.identified
  claim result >= same_names(one, other)
  claim if has_no_vague_names(one, other) { result == same_names(one, other) }
  claim if has_nothing_in_common(one, other) { result == 0 }
  claim if is_a_vaguer_view(one, other) or is_a_vaguer_view(other, one) {
    result == one.identified * other.identified
  }

  // The matches within each group, and under none those within the whole community. Narrow taxa go
  // first, so that a group's are complete when it's reached.
  var matches = Map<Int?, Int>()
  order = one.tallies.keys().sorted_by(taxon => -one.tallies[taxon].depth)
  for at, taxon in order {
    // No group has more matches than its members so far could make, and none has been lost.
    invariant is_matched_up_to(at, order, matches, one, other)

    // This is for a taxon that `other` lacks, which adds nothing.
    proof next_taxon(one, other, order, at, matches, matches)
    spec before = matches
    ours = one.tallies[taxon]
    theirs = other.tallies.get(taxon) else continue

    // A specimen that's named only to this taxon can match any in it that's still free.
    named = ours.named * other.identified + theirs.named * one.identified
    available = min(ours.specimens() * other.identified, theirs.specimens() * one.identified)
    matched = min((matches.get(taxon) else 0) + named, available)
    matches.get_or_insert(ours.parent, 0) += matched
    prove matched == matched_in(one, other, taxon, matches_in(before, taxon))
    prove adds_to(ours.parent, matched, before, matches)
    proof next_taxon(one, other, order, at, before, matches)
  }

  proof all_are_matched(one, other, order, matches)
  proof permutation_sum(order, one.tallies.keys(), taxon => same_name(one, other, taxon))
  matches.get(none) else 0
}
