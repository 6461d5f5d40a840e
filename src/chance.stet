// The difference that chance alone would give two communities: the mean Bray-Curtis dissimilarity
// over every way to deal their pooled specimens into two piles of their own sizes.
//
// That measure is a sum over the names, so its mean is too, and a name's part depends only on how
// many specimens have it. Deal `count` of them into piles of `ours` and `theirs`. If `fair` is our
// pile's fair share of them, rounded down, their part of the mean comes to
//
//     C(ours - 1, fair) * C(theirs - 1, count - 1 - fair) / C(ours + theirs, count)
//
// As in rarefaction, it's worked out in whole parts of 10^18, and not in floats, so that the order
// in which the records are read can't change it.
import ./community { Community }
import ./turnover { Share }

const whole = 1_000_000_000_000_000_000
const parts_per_share_unit = whole / 10_000

// A name's part of the mean, over its share of the pool. It's whole for a lone specimen, which has
// to land in just one pile, and smaller for a commoner name, which is dealt more evenly.
type Unevenness = Int where 0 <= it <= whole

// Returns it for each count from 0 to the whole pool, getting each from the one before.
fn unevenness_by_count(ours: Size, theirs: Size) -> List<Unevenness> {
  require ours > 0, theirs > 0

  total = ours + theirs
  var found: List<Unevenness> = [0, whole]

  // The fewest specimens of the name that would be more than each pile's fair share.
  var our_excess = 1, their_excess = 1
  for count in 1..total {
    var left = 0, excess = 0
    if (count + 1) * ours >= our_excess * total {
      (left, excess) = (ours - our_excess, our_excess)
      our_excess += 1
    } else {
      (left, excess) = (theirs - their_excess, their_excess)
      their_excess += 1
    }

    found.push(Int(i128(found[count]) * (left * count) / (excess * (total - count))))
  }

  found
}

// How many specimens have each name. Here a group is a name of its own, without its members.
fn pool(one: Community, other: Community) -> Map<Int, Int> {
  var counts = Map<Int, Int>()
  for taxon, tally in one.tallies { counts[taxon] = tally.named }
  for taxon, tally in other.tallies { counts.get_or_insert(taxon, 0) += tally.named }
  counts
}

pub fn mean_dissimilarity(one: Community, other: Community) -> Share {
  require one.identified > 0, other.identified > 0

  unevenness = unevenness_by_count(one.identified, other.identified)
  var parts: i128 = 0
  for count in pool(one, other).values() { parts += i128(unevenness[count]) * count }

  mean = parts / (one.identified + other.identified)
  Share.units(Int((mean + parts_per_share_unit / 2) / parts_per_share_unit))
}
