// The specimens of one bed, or of several merged ones, counted by taxon.
import ./taxonomy { Lineage, Taxonomy }

pub data Tally {
  parent: Int?,
  depth: Size,        // How many groups hold this taxon.
  named: Size = 0,    // Specimens that were identified as this taxon, and no more precisely.
  members: Size = 0,  // Specimens that were identified as something within it.
}

pub fn Tally.specimens(self) -> Int { @named + @members }

// A species has no members, so this one rule covers species and groups alike.
pub fn Tally.adds_a_species(self) -> Bool { @named > 0 and @members == 0 }

// `tallies` has each taxon that was found, and each group that holds one.
pub type Community {
  pub readonly tallies: Map<Int, Tally> = Map(),
  pub readonly identified: Size = 0,
  pub readonly unidentified: Size = 0,
}
  claim every _, tally in @tallies { tally.named + tally.members <= @identified }

  // The tallies form a tree, in which a group's members are the specimens directly within it.
  claim every _, tally in @tallies { tally.depth == depth_within(@tallies, tally.parent) }
  claim every _, tally in @tallies {
    if tally.parent is some(group) { @tallies.has(group) }
  }
  claim every group: Int {
    members_in(@tallies, group) == specimens_within(@tallies, group)
  }
  claim @identified == specimens_within(@tallies, none)

  // Each identified specimen is named as just one taxon.
  claim @identified == @tallies.values().sum(tally => tally.named)

pub fn Community.new() -> Community { Community {} }

pub fn Community.specimens(self) -> Int { @identified + @unidentified }

pub fn Community.species(self) -> Int {
  claim result == @tallies.values().count(tally => tally.named > 0 and tally.members == 0)

  @tallies.values().count(tally => tally.adds_a_species())
}

// The specimens that were identified as one of `taxa`, and no more precisely.
pub fn Community.named_as(self, taxa: Set<Int>) -> Int {
  claim result
    == @tallies.keys().sum(taxon => if taxa.has(taxon) { named_in(@tallies, taxon) } else { 0 })
  claim 0 <= result <= @identified

  var count = 0
  for taxon, tally in @tallies {
    if taxa.has(taxon) { count += tally.named }
  }

  count
}

pub spec fn named_in(tallies: Map<Int, Tally>, taxon: Int) -> Int {
  if tallies.get(taxon) is some(tally) { tally.named } else { 0 }
}

pub spec fn specimens_in(tallies: Map<Int, Tally>, taxon: Int) -> Int {
  if tallies.get(taxon) is some(tally) { tally.named + tally.members } else { 0 }
}

pub spec fn members_in(tallies: Map<Int, Tally>, taxon: Int) -> Int {
  if tallies.get(taxon) is some(tally) { tally.members } else { 0 }
}

// In these two, none stands for the whole community.
pub spec fn specimens_within(tallies: Map<Int, Tally>, group: Int?) -> Int {
  tallies.values().sum(tally => if tally.parent == group { tally.named + tally.members } else { 0 })
}

spec fn depth_within(tallies: Map<Int, Tally>, group: Int?) -> Int {
  if group is some(id) and tallies.get(id) is some(tally) { tally.depth + 1 } else { 0 }
}

pub spec fn Community.is_classified_by(self, taxonomy: Taxonomy) -> Bool {
  every taxon, tally in @tallies {
    taxonomy.parents.get(taxon) is some(parent) and tally.parent == parent
  }
}

// Any taxon that's in both is in the same group.
pub spec fn Community.is_classified_like(self, other: Community) -> Bool {
  every taxon, tally in @tallies {
    if other.tallies.get(taxon) is some(theirs) { theirs.parent == tally.parent }
  }
}

// Adds `count` specimens that were all given the same name.
pub fn Community.add(edit self, lineage: Lineage, count: Size) {
  // All of a community's lineages have to come from one classification.
  proved require every at, taxon in lineage {
    if @tallies.get(taxon) is some(tally) { tally.parent == lineage.get(at - 1) }
  }

  claim every at, taxon in lineage {
    @tallies.get(taxon) is some(tally) and tally.parent == lineage.get(at - 1) and tally.depth == at
  }

  claim every taxon: Int {
    lineage.has(taxon) or @tallies.get(taxon) == (old @tallies).get(taxon)
  }

  claim @identified == old @identified + if lineage.is_empty() { 0 } else { count }
  claim @unidentified == old @unidentified + if lineage.is_empty() { count } else { 0 }

  // They count once for their own taxon and for each group that holds it, and for no other.
  claim every taxon: Int {
    specimens_in(@tallies, taxon)
      == specimens_in(old @tallies, taxon) + if lineage.has(taxon) { count } else { 0 }
  }

  claim every taxon: Int {
    named_in(@tallies, taxon)
      == named_in(old @tallies, taxon) + if lineage.last() == taxon { count } else { 0 }
  }

  if lineage.is_empty() {
    @unidentified += count
    return
  }

  @identified += count
  for depth, taxon in lineage {
    invariant every other: Int {
      specimens_in(@tallies, other)
        == specimens_in(old @tallies, other) + if lineage[..depth].has(other) { count } else { 0 }
    }

    invariant every other: Int {
      named_in(@tallies, other)
        == named_in(old @tallies, other)
          + if depth == lineage.size and lineage.last() == other { count } else { 0 }
    }

    invariant every at in 0..depth {
      @tallies.get(lineage[at]) is some(done)
        and done.parent == lineage.get(at - 1)
        and done.depth == at
    }

    invariant every other: Int {
      lineage[..depth].has(other) or @tallies.get(other) == (old @tallies).get(other)
    }

    invariant every _, each in @tallies { each.depth == depth_within(@tallies, each.parent) }
    invariant every _, each in @tallies {
      if each.parent is some(group) { @tallies.has(group) }
    }

    invariant every group: Int {
      members_in(@tallies, group)
        == specimens_within(@tallies, group)
          + if depth < lineage.size and lineage.get(depth - 1) == group { count } else { 0 }
    }

    invariant @identified == specimens_within(@tallies, none) + if depth == 0 { count } else { 0 }
    invariant @identified
      == @tallies.values().sum(each => each.named) + if depth < lineage.size { count } else { 0 }

    parent: Int? = lineage.get(depth - 1)
    edit tally = @tallies.get_or_insert(taxon, Tally { parent, depth })
    if depth == lineage.size - 1 { tally.named += count } else { tally.members += count }
  }
}
