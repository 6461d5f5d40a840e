import ./kinds { Kind, community_of }

fn change(one: [Kind], other: [Kind]) -> Share {
  dissimilarity(community_of(one), community_of(other))
}

test "change runs from 0 for the same proportions to 1 for nothing in common" {
  expect change([:marrella, :ottoia], [:ottoia, :marrella, :ottoia, :marrella, :unknown]) == 0.0
  expect change([:marrella, :ottoia], [:marrella, :marrella, :marrella, :ottoia]) == 0.25
  expect change([:marrella], [:elrathina]) == 1.0
}

test "a vaguer name isn't a change, but can't match twice or outside its group" {
  expect change([:arthropoda, :trilobita], [:marrella, :olenoides_serratus]) == 0.0
  expect change([:trilobita, :ottoia], [:elrathina, :olenoides_serratus]) == 0.5
  expect change([:trilobita], [:marrella]) == 1.0
}

fn could_be_the_same(one: Kind, other: Kind) -> Bool {
  one == other or one.is_member_of(other) or other.is_member_of(one)
}

// The textbook search for a largest matching: finds `specimen` a partner, moving others if need be.
fn find_partner(
  specimen: Kind,
  others: [Kind],
  edit partners: List<Kind?>,
  edit tried: Set<Int>,
) -> Bool {
  for at, other in others {
    if tried.has(at) or not could_be_the_same(specimen, other) { continue }
    tried.add(at)
    if partners[at] is some(rival) and not find_partner(rival, others, edit partners, edit tried) {
      continue
    }

    partners[at] = specimen
    return true
  }

  false
}

type Named = Kind where it != :unknown
type SmallBed = List<Named> where 1 <= it.size <= 6

fn repeated(specimens: SmallBed, times: Int) -> List<Kind> {
  specimens.flat_map(kind => List.filled(times, kind))
}

test "it's the share that the best matching leaves over" (one: SmallBed, other: SmallBed) {
  (ours, theirs) = (repeated(one, other.size), repeated(other, one.size))
  var partners = List<Kind?>.filled(theirs.size, none)
  for specimen in ours {
    var tried = Set<Int>()
    _ = find_partner(specimen, theirs, edit partners, edit tried)
  }

  left_over = Share.from_ratio(partners.count(partner => partner is none), ours.size, :half_up)
  expect change(repeated(one, 1), repeated(other, 1)) == left_over
  expect change(repeated(other, 7), repeated(one, 1)) == left_over
}

// The mean Bray-Curtis dissimilarity of two piles of these sizes, over every way to deal them. With
// under 32 specimens it's never halfway between two figures, so only one rounding is right.
fn mean_of_every_deal(one: SmallBed, other: SmallBed) -> Share {
  pooled = one + other
  var differences = 0, totals = 0
  for deal in 0..1 << pooled.size {
    var ours = List<Kind>(), theirs = List<Kind>()
    for at, kind in pooled {
      if ((deal >> at) & 1) == 1 { ours.push(kind) } else { theirs.push(kind) }
    }

    if ours.size != one.size { continue }
    for kind in Kind.all {
      our_share = ours.count(each => each == kind) * theirs.size
      their_share = theirs.count(each => each == kind) * ours.size
      differences += (our_share - their_share).abs()
      totals += our_share + their_share
    }
  }

  Share.from_ratio(differences, totals, :half_up) else panic("there's at least one deal")
}

test "by_chance is the mean over every deal, in whatever order the records come" (
  one: SmallBed,
  other: SmallBed,
) {
  [boundary] = boundaries([unit_of(one), unit_of(other)], 1) else panic("both are large enough")
  expect boundary.by_chance == mean_of_every_deal(one, other)
  expect boundaries([unit_of(other.reversed()), unit_of(one.reversed())], 1) == [boundary]
}

fn unit_of(bed: SmallBed) -> Unit {
  community = community_of(repeated(bed, 1))
  Unit { name: "", bed_ids: [], base_mm: 0, top_mm: 0, volume_cm3: 0, community }
}

type SmallSection = List<SmallBed> where 2 <= it.size <= 5

test "changes are listed by how far they go beyond what dealing gives" (beds: SmallSection) {
  var expected = List<(Share, Int)>()
  for lower in 0..beds.size - 1 {
    (one, other) = (beds[lower], beds[lower + 1])
    beyond = change(repeated(one, 1), repeated(other, 1)) - mean_of_every_deal(one, other)
    expected.push((max(beyond, 0.0), lower))
  }

  expected.sort_by(((beyond, lower)) => (-beyond.units, lower))
  listed = boundaries(beds.map(bed => unit_of(bed)), 1)
  expect listed.map(boundary => Int(boundary.lower)) == expected.map(((_, lower)) => lower)
}
