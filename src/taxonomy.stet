// Which groups hold which taxa, and what a fossil counts as when each half has been given a name.

// A taxon's id, after those of the groups that hold it, broadest first. It's empty for a specimen
// that's unidentified.
pub type Lineage = List<Int> where has_no_repeats(it)

fn has_no_repeats(ids: [Int]) -> Bool {
  every later in 0..ids.size {
    every earlier in 0..later { ids[earlier] != ids[later] }
  }
}

// The first taxon is in no group, and each of the others is directly within the one before it.
pub spec fn descends(lineage: [Int], parents: Map<Int, Int?>) -> Bool {
  every at, taxon in lineage {
    parents.get(taxon) is some(parent) and parent == lineage.get(at - 1)
  }
}

pub type Taxonomy { pub readonly parents: Map<Int, Int?>, lineages: Map<Int, Lineage> }
  claim every id, _ in @parents { @lineages.has(id) }
  claim every id, lineage in @lineages { lineage.last() == id and descends(lineage, @parents) }

// `parents` has every taxon, and the database keeps it free of loops.
pub fn Taxonomy.new(parents: Map<Int, Int?>) -> Taxonomy {
  claim result.parents == parents

  var lineages = Map<Int, Lineage>()
  for id, _ in parents {
    var ids: List<Int> = [id]
    while parents[ids[0]] is some(parent) {
      invariant ids.last() == id
      invariant every at in 1..ids.size {
        parents.get(ids[at]) is some(group) and group == ids[at - 1]
      }

      if ids.has(parent) { panic("no group contains itself") }
      ids.insert(0, parent)
    }

    lineages[id] = ids
  }

  Taxonomy { parents, lineages }
}

spec fn Taxonomy.lineage_of(self, taxon: Int?) -> [Int] {
  if taxon is some(id) and @lineages.get(id) is some(lineage) { lineage } else { [] }
}

// What `counted_as` has to return. Unlike that, it can be used inside a claim's sums.
pub spec fn Taxonomy.lineage_of_fossil(self, half: Int?, other_half: Int?) -> [Int] {
  reconciled(@lineage_of(half), @lineage_of(other_half))
}

// Returns what a fossil counts as. With only one half, pass none for the other.
pub fn Taxonomy.counted_as(self, half: Int?, other_half: Int?) -> Lineage {
  claim result == @lineage_of_fossil(half, other_half)
  claim descends(result, @parents)
  claim if other_half is none or other_half == half { result.last() == half }

  reconcile(@lineage(half), @lineage(other_half))
}

fn Taxonomy.lineage(self, taxon: Int?) -> Lineage {
  id = taxon else return []
  @lineages.get(id) else panic("a specimen's taxon exists")
}

spec fn is_within(taxon: [Int], group: [Int]) -> Bool {
  group.size <= taxon.size and every at in 0..group.size { taxon[at] == group[at] }
}

spec fn reconciled(half: [Int], other: [Int]) -> [Int] {
  if is_within(half, other) {
    half
  } else if is_within(other, half) {
    other
  } else {
    narrowest_holding(half, other)
  }
}

// Widens `group` until it holds `taxon`.
spec fn narrowest_holding(group: [Int], taxon: [Int]) -> [Int] {
  claim is_within(group, result) and is_within(taxon, result)
  claim result.size == min(group.size, taxon.size) or group[result.size] != taxon[result.size]

  if is_within(taxon, group) { group } else { narrowest_holding(group[..group.size - 1], taxon) }
}

pub fn reconcile(half: Lineage, other: Lineage) -> Lineage {
  claim result == reconciled(half, other)

  // If the names agree, the more precise one is used.
  claim if is_within(half, other) { result == half }
  claim if is_within(other, half) { result == other }

  // If they conflict, it's the narrowest group that holds both.
  claim if not is_within(half, other) and not is_within(other, half) {
    is_within(half, result) and is_within(other, result) and half[result.size] != other[result.size]
  }

  // The fossil never gets a name that either half contradicts.
  claim is_within(result, half) or is_within(half, result)
  claim is_within(result, other) or is_within(other, result)

  for at in 0..min(half.size, other.size) {
    if half[at] != other[at] { return copy half[..at] }
  }

  if half.size >= other.size { half } else { other }
}

pub proof fn either_half_may_come_first(half: Lineage, other: Lineage) {
  claim reconcile(half, other) == reconcile(other, half)
}
