// The difference that chance alone would give two communities: the mean Bray-Curtis dissimilarity
// over every way to deal their pooled specimens into two piles of their own sizes.
//
// That measure is a sum over the names, so its mean is too, and a name's part depends only on how
// many specimens have it. Deal `count` of them into piles of `ours` and `theirs`. If `fair` is our
// pile's fair share of them, rounded down, their part of the mean comes to
//
//     C(ours - 1, fair) * C(theirs - 1, count - 1 - fair) / C(ours + theirs, count)
//
// As in rarefaction, it's worked out in whole parts of 10^18, and not in floats, so that the order
// in which the records are read can't change it.
part proofs/chance

import ./community { Community, named_in }
import ./rarefaction { error_grows_by_one }
import ./turnover { Share }

const whole = 1_000_000_000_000_000_000
const parts_per_share_unit = whole / 10_000

// The number of ways to choose `count` of the places, by Pascal's triangle.
spec fn choose(places: Int, count: Int) -> Int {
  claim result >= 0
  claim if 0 <= count <= places { result >= 1 }

  if count <= 0 { return 1 }
  if places <= 0 { 0 } else { choose(places - 1, count - 1) + choose(places - 1, count) }
}

// Adds up how far apart a name's proportions in the two piles are, over the ways to put `dealt` of
// its `count` specimens in ours and the rest in theirs. Each pile is scaled by the other's size.
spec fn gap(ours: Int, theirs: Int, count: Int, dealt: Int) -> Int {
  choose(ours, dealt) * choose(theirs, count - dealt)
    * (dealt * theirs - (count - dealt) * ours).abs()
}

spec fn total_gap(ours: Int, theirs: Int, count: Int) -> Int {
  range_list(0, count + 1).sum(dealt => gap(ours, theirs, count, dealt))
}

// A name adds half of its gap to the Bray-Curtis measure. This is the mean of that, in parts of
// 10^18, rounded down.
spec fn exact_part(ours: Int, theirs: Int, count: Int) -> Int {
  whole * total_gap(ours, theirs, count) / max(2 * ours * theirs * choose(ours + theirs, count), 1)
}

// A name's part of the mean, over its share of the pool. It's whole for a lone specimen, which has
// to land in just one pile, and smaller for a commoner name, which is dealt more evenly.
type Unevenness = Int where 0 <= it <= whole

// Returns it for each count from 0 to the whole pool, getting each from the one before.
fn unevenness_by_count(ours: Size, theirs: Size) -> List<Unevenness> {
  require ours > 0, theirs > 0

  claim every count, unevenness in result { gives_part(unevenness, ours, theirs, count) }

  total = ours + theirs
  var found: List<Unevenness> = [0, whole]
  proof one_specimen(ours, theirs)
  proof part_is_near(whole, ours, theirs, 1, 1)

  // The fewest specimens of the name that would be more than each pile's fair share.
  var our_excess = 1, their_excess = 1
  for count in 1..total {
    invariant found.size == count + 1 and our_excess + their_excess == count + 1
    invariant is_least_excess(our_excess, ours, theirs, count)
    invariant every done, unevenness in found { gives_part(unevenness, ours, theirs, done) }

    // No step's ratio is over 1, so each adds at most 1 to the error.
    invariant found[count]
      <= exact_unevenness(edge(ours, theirs, count, our_excess), ours, theirs, count)
      <= found[count] + count

    var left = 0, excess = 0
    if (count + 1) * ours >= our_excess * total {
      proof next_count(found[count], ours, our_excess, theirs, their_excess, count)
      (left, excess) = (ours - our_excess, our_excess)
      our_excess += 1
    } else {
      proof next_count(found[count], theirs, their_excess, ours, our_excess, count)
      (left, excess) = (theirs - their_excess, their_excess)
      their_excess += 1
    }

    found.push(Int(i128(found[count]) * (left * count) / (excess * (total - count))))
    proof part_is_near(found[count + 1], ours, theirs, count + 1, our_excess)
  }

  found
}

// How many specimens have each name. Here a group is a name of its own, without its members.
fn pool(one: Community, other: Community) -> Map<Int, Int> {
  claim every taxon: Int {
    (result.get(taxon) else 0) == named_in(one.tallies, taxon) + named_in(other.tallies, taxon)
  }

  var counts = Map<Int, Int>()
  add_names(edit counts, one)
  add_names(edit counts, other)
  counts
}

fn add_names(edit counts: Map<Int, Int>, community: Community) {
  claim every taxon: Int {
    (counts.get(taxon) else 0)
      == ((old counts).get(taxon) else 0) + named_in(community.tallies, taxon)
  }

  for taxon, tally in community.tallies {
    invariant every each: Int {
      (counts.get(each) else 0)
        == ((old counts).get(each) else 0)
          + if _rest.has(each) { 0 } else { named_in(community.tallies, each) }
    }

    counts.get_or_insert(taxon, 0) += tally.named
  }
}

pub fn mean_dissimilarity(one: Community, other: Community) -> Share {
  require one.identified > 0, other.identified > 0

  claim result >= 0.0

  // It's the exact mean, rounded to four places. The scale is written out, so that coarser parts
  // can't loosen the bound.
  spec last_place = 100_000_000_000_000
  spec pooled = pool(one, other).values()
  spec exact = pooled.sum(count => exact_part(one.identified, other.identified, count))
  claim (result.units * last_place - exact).abs() <= last_place / 2 + pooled.sum(count => count + 1)

  unevenness = unevenness_by_count(one.identified, other.identified)
  counts = pool(one, other).values()
  var parts: i128 = 0
  for at, count in counts {
    invariant 0
      <= parts
      <= counts[..at].sum(each => exact_part(one.identified, other.identified, each))
      <= parts + counts[..at].sum(each => each + 1)

    parts += i128(unevenness[count]) * count / (one.identified + other.identified)
  }

  Share.units(Int((parts + parts_per_share_unit / 2) / parts_per_share_unit))
}
