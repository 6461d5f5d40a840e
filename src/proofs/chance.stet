// Why the steps in `unevenness_by_count` give the mean over every deal.
part of chance

// The ways to choose `count` of the places, and then mark one of those.
spec fn marked(places: Int, count: Int) -> Int { count * choose(places, count) }

// Instead, choose the unmarked ones first, and then the marked one from the rest.
proof fn mark_last(places: Int, count: Int) {
  require places >= 0, count >= 0
  decreases places

  claim marked(places, count + 1) == (places - count) * choose(places, count)

  if places > 0 {
    mark_last(places - 1, count)
    if count > 0 { mark_last(places - 1, count - 1) }
  }
}

// Each term of `total_gap` is the difference between two of these, so nearly all of it cancels.
spec fn edge(ours: Int, theirs: Int, count: Int, dealt: Int) -> Int {
  marked(ours, dealt) * marked(theirs, count + 1 - dealt)
}

proof fn edges_differ_by_a_term(ours: Int, theirs: Int, count: Int, dealt: Int) {
  require ours > 0, theirs > 0, 0 <= dealt <= count

  spec rise = edge(ours, theirs, count, dealt + 1) - edge(ours, theirs, count, dealt)
  claim gap(ours, theirs, count, dealt)
    == if dealt * (ours + theirs) <= count * ours { rise } else { -rise }

  // These give both edges the term's two binomials as a factor.
  mark_last(ours, dealt)
  mark_last(theirs, count - dealt)
}

// `excess` is the fewest of `count` specimens that are more than our pile's fair share.
spec fn is_least_excess(excess: Int, ours: Int, theirs: Int, count: Int) -> Bool {
  1 <= excess <= count + 1
    and (excess - 1) * (ours + theirs) <= count * ours < excess * (ours + theirs)
}

// The edges rise from 0 until `excess`, and then fall back to 0.
proof fn terms_cancel(ours: Int, theirs: Int, count: Int, excess: Int, end: Int) {
  require ours > 0, theirs > 0, 0 <= end <= count + 1, is_least_excess(excess, ours, theirs, count)
  decreases end

  spec last = edge(ours, theirs, count, end)
  claim range_list(0, end).sum(dealt => gap(ours, theirs, count, dealt))
    == if end <= excess { last } else { 2 * edge(ours, theirs, count, excess) - last }

  if end > 0 {
    terms_cancel(ours, theirs, count, excess, end - 1)
    edges_differ_by_a_term(ours, theirs, count, end - 1)
  }
}

proof fn equal_fractions(top: Int, bottom: Int, other_top: Int, other_bottom: Int) {
  require top >= 0, other_top >= 0, bottom > 0, other_bottom > 0
  require top * other_bottom == other_top * bottom

  claim top / bottom == other_top / other_bottom

  spec floor = top / bottom
  prove floor * other_bottom * bottom <= other_top * bottom < (floor + 1) * other_bottom * bottom
}

// The exact unevenness of `count` specimens, rounded down, given their highest edge.
spec fn exact_unevenness(peak: Int, ours: Int, theirs: Int, count: Int) -> Int {
  whole * (ours + theirs) * peak / max(ours * theirs * marked(ours + theirs, count), 1)
}

proof fn one_specimen(ours: Int, theirs: Int) {
  require ours > 0, theirs > 0

  claim exact_unevenness(edge(ours, theirs, 1, 1), ours, theirs, 1) == whole

  spec total = ours + theirs
  mark_last(ours, 0)
  mark_last(theirs, 0)
  prove edge(ours, theirs, 1, 1) == ours * theirs and marked(total, 1) == total
  equal_fractions(whole * total * (ours * theirs), ours * theirs * total, whole, 1)
}

// One more specimen raises the `excess` of the pile of this `size`, and adds at most 1 to the
// error.
proof fn next_count(
  rounded: Int,
  size: Int,
  excess: Int,
  other_size: Int,
  other_excess: Int,
  count: Int,
) {
  require rounded >= 0, 1 <= excess <= size, 1 <= other_excess <= other_size
  require 1 <= count < size + other_size, count * size <= excess * (size + other_size)
  require rounded
    <= exact_unevenness(
      marked(size, excess) * marked(other_size, other_excess),
      size,
      other_size,
      count,
    )
    <= rounded + count

  spec total = size + other_size
  spec kept = (size - excess) * count
  spec places = excess * (total - count)
  spec next = rounded * kept / places
  spec next_peak = marked(size, excess + 1) * marked(other_size, other_excess)
  claim next <= exact_unevenness(next_peak, size, other_size, count + 1) <= next + count + 1

  mark_last(size, excess)
  mark_last(total, count)
  spec top = whole * total * (marked(size, excess) * marked(other_size, other_excess))
  spec bottom = size * other_size * marked(total, count)
  spec next_top = whole * total * next_peak
  spec next_bottom = size * other_size * marked(total, count + 1)
  prove top * kept * next_bottom
    == (next_top * excess) * (next_bottom * count)
    == next_top * (bottom * places)
  error_grows_by_one(rounded, count, top, bottom, kept, places)
  equal_fractions(top * kept, bottom * places, next_top, next_bottom)
}

spec fn gives_part(unevenness: Int, ours: Int, theirs: Int, count: Int) -> Bool {
  opaque

  rounded = unevenness * count / max(ours + theirs, 1)
  rounded <= exact_part(ours, theirs, count) <= rounded + count + 1
}

proof fn part_is_near(rounded: Int, ours: Int, theirs: Int, count: Int, excess: Int) {
  require rounded >= 0, ours > 0, theirs > 0, 0 <= count <= ours + theirs
  require is_least_excess(excess, ours, theirs, count)
  require rounded
    <= exact_unevenness(edge(ours, theirs, count, excess), ours, theirs, count)
    <= rounded + count

  claim gives_part(rounded, ours, theirs, count)

  spec total = ours + theirs
  spec peak = edge(ours, theirs, count, excess)
  terms_cancel(ours, theirs, count, excess, count + 1)
  prove total_gap(ours, theirs, count) == 2 * peak
  if count > 0 {
    spec top = whole * total * peak
    spec bottom = ours * theirs * marked(total, count)
    error_grows_by_one(rounded, count, top, bottom, count, total)
    equal_fractions(
      top * count,
      bottom * total,
      whole * 2 * peak,
      2 * ours * theirs * choose(total, count),
    )
  }
}
