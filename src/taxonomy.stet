// Which groups hold which taxa, and what a fossil counts as when each half has been given a name.

// A taxon's id, after those of the groups that hold it, broadest first. It's empty for a specimen
// that's unidentified.
pub type Lineage = List<Int> where has_no_repeats(it)

fn has_no_repeats(ids: [Int]) -> Bool {
  every later in 0..ids.size {
    every earlier in 0..later { ids[earlier] != ids[later] }
  }
}

pub type Taxonomy { lineages: Map<Int, Lineage> }

// `parents` has every taxon, and the database keeps it free of loops.
pub fn Taxonomy.new(parents: Map<Int, Int?>) -> Taxonomy {
  var lineages = Map<Int, Lineage>()
  for id, _ in parents {
    var ids: List<Int> = [id]
    while parents[ids[0]] is some(parent) {
      if ids.has(parent) { panic("no group contains itself") }
      ids.insert(0, parent)
    }

    lineages[id] = ids
  }

  Taxonomy { lineages }
}

// Returns what a fossil counts as. With only one half, pass none for the other.
pub fn Taxonomy.counted_as(self, half: Int?, other_half: Int?) -> Lineage {
  reconcile(@lineage(half), @lineage(other_half))
}

fn Taxonomy.lineage(self, taxon: Int?) -> Lineage {
  id = taxon else return []
  @lineages.get(id) else panic("a specimen's taxon exists")
}

spec fn is_within(taxon: [Int], group: [Int]) -> Bool {
  group.size <= taxon.size and every at in 0..group.size { taxon[at] == group[at] }
}

pub fn reconcile(half: Lineage, other: Lineage) -> Lineage {
  // If the names agree, the more precise one is used.
  claim if is_within(half, other) { result == half }
  claim if is_within(other, half) { result == other }

  // If they conflict, it's the narrowest group that holds both.
  claim if not is_within(half, other) and not is_within(other, half) {
    is_within(half, result) and is_within(other, result) and half[result.size] != other[result.size]
  }

  // The fossil never gets a name that either half contradicts.
  claim is_within(result, half) or is_within(half, result)
  claim is_within(result, other) or is_within(other, result)

  for at in 0..min(half.size, other.size) {
    if half[at] != other[at] { return copy half[..at] }
  }

  if half.size >= other.size { half } else { other }
}

pub proof fn either_half_may_come_first(half: Lineage, other: Lineage) {
  claim reconcile(half, other) == reconcile(other, half)
}
