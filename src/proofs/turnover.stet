// What the loop in `count_matches` keeps true, and the lemmas that show it.
part of turnover

spec fn matches_in(matches: Map<Int?, Int>, group: Int?) -> Int { matches.get(group) else 0 }

spec fn are_distinct(taxa: [Int]) -> Bool {
  every later in 0..taxa.size {
    every earlier in 0..later { taxa[earlier] != taxa[later] }
  }
}

// `order` has each taxon once, and none after the group that holds it.
spec fn has_members_first(order: [Int], tallies: Map<Int, Tally>) -> Bool {
  are_distinct(order)
    and every taxon in order { tallies.has(taxon) }
    and every taxon, _ in tallies { order.has(taxon) }
    and every later in 0..order.size {
      every earlier in 0..=later { tallies[order[later]].parent != order[earlier] }
    }
}

spec fn brought_to(group: Int?, tally: Tally) -> Int {
  if tally.parent == group { tally.named + tally.members } else { 0 }
}

// The specimens of the taxa in `done` that are directly within `group`.
spec fn counted(tallies: Map<Int, Tally>, done: [Int], group: Int?) -> Int {
  done.sum(taxon => if tallies.get(taxon) is some(tally) { brought_to(group, tally) } else { 0 })
}

// What's known of the number of matches within `group`, once the taxa in `done` have been matched.
spec fn fits(found: Int, one: Community, other: Community, done: [Int], group: Int?) -> Bool {
  ours = counted(one.tallies, done, group) * other.identified
  theirs = counted(other.tallies, done, group) * one.identified
  0 <= found <= min(ours, theirs)
    and (found == 0 or not has_nothing_in_common(one, other))
    and (found == ours or not is_a_vaguer_view(one, other))
    and (found == theirs or not is_a_vaguer_view(other, one))
}

// All the matches so far. Each has been carried up to the top, or to a group that's still `left`.
spec fn carried(matches: Map<Int?, Int>, left: [Int]) -> Int {
  matches_in(matches, none) + left.sum(taxon => matches_in(matches, taxon))
}

// The loop's invariant.
spec fn is_matched_up_to(
  at: Int,
  order: [Int],
  matches: Map<Int?, Int>,
  one: Community,
  other: Community,
) -> Bool {
  opaque

  if not (0 <= at <= order.size) { return false }
  same = order[..at].sum(taxon => same_name(one, other, taxon))
  carried(matches, order[at..]) >= same
    and (carried(matches, order[at..]) == same or not has_no_vague_names(one, other))
    and every group: Int? {
      fits(matches_in(matches, group), one, other, order[..at], group)
    }
}

// All the matches in `taxon`, if there are `below` among its members.
spec fn matched_in(one: Community, other: Community, taxon: Int, below: Int) -> Int {
  named = named_in(one.tallies, taxon) * other.identified
    + named_in(other.tallies, taxon) * one.identified
  ours = specimens_in(one.tallies, taxon) * other.identified
  theirs = specimens_in(other.tallies, taxon) * one.identified
  min(below + named, min(ours, theirs))
}

spec fn adds_to(parent: Int?, added: Int, before: Map<Int?, Int>, after: Map<Int?, Int>) -> Bool {
  every group: Int? {
    matches_in(after, group) == matches_in(before, group) + if group == parent { added } else { 0 }
  }
}

proof fn carries_up(
  before: Map<Int?, Int>,
  after: Map<Int?, Int>,
  left: [Int],
  parent: Int?,
  added: Int,
) {
  require are_distinct(left), if parent is some(id) { left.has(id) }
  require adds_to(parent, added, before, after)

  claim carried(after, left) == carried(before, left) + added
}

proof fn counted_by_entries(tallies: Map<Int, Tally>, done: [Int], group: Int?) {
  require are_distinct(done)

  claim counted(tallies, done, group) == tallies.entry_list()
    .sum(entry => if done.has(entry.key) { brought_to(group, entry.value) } else { 0 })

  if done.last() is some(last) {
    earlier = done[..done.size - 1]
    counted_by_entries(tallies, earlier, group)
    if tallies.entry_list().find_where(entry => entry.key == last) is some(at) {
      sum_differs_at(
        tallies.entry_list(),
        at,
        entry => if done.has(entry.key) { brought_to(group, entry.value) } else { 0 },
        entry => if earlier.has(entry.key) { brought_to(group, entry.value) } else { 0 },
      )
    }
  }
}

// Some of a group's members have no more specimens than all of them.
proof fn counted_once(tallies: Map<Int, Tally>, done: [Int], group: Int?) {
  require are_distinct(done)

  claim counted(tallies, done, group) <= specimens_within(tallies, group)
  claim if every taxon, tally in tallies { done.has(taxon) or brought_to(group, tally) == 0 } {
    counted(tallies, done, group) == specimens_within(tallies, group)
  }

  counted_by_entries(tallies, done, group)
}

// By the time that a group is reached, so have all of its members that `one` has.
proof fn members_are_done(one: Community, other: Community, order: [Int], at: Int) {
  require one.identified > 0,
    one.is_classified_like(other),
    has_members_first(order, one.tallies),
    0 <= at < order.size

  spec group = order[at]
  claim counted(one.tallies, order[..at], group) == members_in(one.tallies, group)
  claim counted(other.tallies, order[..at], group) <= members_in(other.tallies, group)
  claim if is_a_vaguer_view(other, one) {
    counted(other.tallies, order[..at], group) == members_in(other.tallies, group)
  }

  prove if is_a_vaguer_view(other, one) {
    every taxon, _ in other.tallies {
      one.tallies.has(taxon) or specimens_in(other.tallies, taxon) == 0
    }
  }

  prove every taxon, tally in one.tallies { tally.parent != group or order[..at].has(taxon) }
  counted_once(one.tallies, order[..at], group)
  counted_once(other.tallies, order[..at], group)
}

// What's known of the matches among a taxon's members carries over to the taxon.
proof fn fits_its_group(one: Community, other: Community, order: [Int], at: Int, below: Int) {
  require one.identified > 0,
    one.is_classified_like(other),
    has_members_first(order, one.tallies),
    0 <= at < order.size
  require fits(below, one, other, order[..at], order[at])

  spec taxon = order[at]
  spec matched = matched_in(one, other, taxon, below)
  claim matched >= below + same_name(one, other, taxon) >= 0
  claim if has_no_vague_names(one, other) { matched == below + same_name(one, other, taxon) }
  claim if has_nothing_in_common(one, other) { matched == 0 }
  claim if is_a_vaguer_view(one, other) {
    matched == specimens_in(one.tallies, taxon) * other.identified
  }

  claim if is_a_vaguer_view(other, one) {
    matched == specimens_in(other.tallies, taxon) * one.identified
  }

  members_are_done(one, other, order, at)
}

proof fn one_more_counted(
  tallies: Map<Int, Tally>,
  order: [Int],
  at: Int,
  group: Int?,
  scale: Int,
) {
  require 0 <= at < order.size

  claim counted(tallies, order[..at + 1], group) * scale
    == counted(tallies, order[..at], group) * scale
      + if tallies.get(order[at]) is some(tally) and tally.parent == group {
        specimens_in(tallies, order[at]) * scale
      } else {
        0
      }
}

// One turn of the loop keeps the invariant.
proof fn next_taxon(
  one: Community,
  other: Community,
  order: [Int],
  at: Int,
  before: Map<Int?, Int>,
  after: Map<Int?, Int>,
) {
  require one.identified > 0,
    one.is_classified_like(other),
    has_members_first(order, one.tallies),
    0 <= at < order.size
  require is_matched_up_to(at, order, before, one, other)

  spec below = matches_in(before, order[at])
  spec parent = one.tallies[order[at]].parent
  spec matched = matched_in(one, other, order[at], below)
  claim if adds_to(parent, matched, before, after) {
    is_matched_up_to(at + 1, order, after, one, other)
  }

  if not adds_to(parent, matched, before, after) { return }
  fits_its_group(one, other, order, at, below)
  if parent is some(id) { prove one.tallies.has(id) and order.has(id) }

  carries_up(before, after, order[at + 1..], parent, matched)
  prove carried(before, order[at..]) == below + carried(before, order[at + 1..])
  prove every group: Int? {
    fits(matches_in(after, group), one, other, order[..at + 1], group)
  } by {
    one_more_counted(one.tallies, order, at, group, other.identified)
    one_more_counted(other.tallies, order, at, group, one.identified)
  }
}

// At the end, the invariant gives the claims.
proof fn all_are_matched(one: Community, other: Community, order: [Int], matches: Map<Int?, Int>) {
  require one.identified > 0, has_members_first(order, one.tallies)
  require is_matched_up_to(order.size, order, matches, one, other)

  spec total = matches_in(matches, none)
  spec same = order.sum(taxon => same_name(one, other, taxon))
  claim 0 <= total <= one.identified * other.identified
  claim if has_no_vague_names(one, other) { total == same } else { total >= same }
  claim if has_nothing_in_common(one, other) { total == 0 }
  claim if is_a_vaguer_view(one, other) or is_a_vaguer_view(other, one) {
    total == one.identified * other.identified
  }

  prove if is_a_vaguer_view(other, one) {
    every taxon, _ in other.tallies {
      one.tallies.has(taxon) or specimens_in(other.tallies, taxon) == 0
    }
  }

  counted_once(one.tallies, order, none)
  counted_once(other.tallies, order, none)
}
