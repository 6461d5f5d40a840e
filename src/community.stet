// The specimens of one bed, or of several merged ones, counted by taxon.
import ./taxonomy { Lineage }

pub data Tally {
  parent: Int?,
  depth: Size,        // How many groups hold this taxon.
  named: Size = 0,    // Specimens that were identified as this taxon, and no more precisely.
  members: Size = 0,  // Specimens that were identified as something within it.
}

pub fn Tally.specimens(self) -> Int { @named + @members }

// A species has no members, so this one rule covers species and groups alike.
pub fn Tally.adds_a_species(self) -> Bool { @named > 0 and @members == 0 }

// `tallies` has each taxon that was found, and each group that holds one.
pub type Community {
  pub readonly tallies: Map<Int, Tally> = Map(),
  pub readonly identified: Size = 0,
  pub readonly unidentified: Size = 0,
}
  claim every _, tally in @tallies { tally.named + tally.members <= @identified }

pub fn Community.new() -> Community { Community {} }

pub fn Community.specimens(self) -> Int { @identified + @unidentified }

pub fn Community.species(self) -> Int {
  claim result == @tallies.values().count(tally => tally.named > 0 and tally.members == 0)

  @tallies.values().count(tally => tally.adds_a_species())
}

spec fn named_in(tallies: Map<Int, Tally>, taxon: Int) -> Int {
  if tallies.get(taxon) is some(tally) { tally.named } else { 0 }
}

spec fn specimens_in(tallies: Map<Int, Tally>, taxon: Int) -> Int {
  if tallies.get(taxon) is some(tally) { tally.named + tally.members } else { 0 }
}

// Adds `count` specimens that were all given the same name.
pub fn Community.add(edit self, lineage: Lineage, count: Size) {
  claim @identified == old @identified + if lineage.is_empty() { 0 } else { count }
  claim @unidentified == old @unidentified + if lineage.is_empty() { count } else { 0 }

  // They count once for their own taxon and for each group that holds it, and for no other.
  claim every taxon: Int {
    specimens_in(@tallies, taxon)
      == specimens_in(old @tallies, taxon) + if lineage.has(taxon) { count } else { 0 }
  }

  claim every taxon: Int {
    named_in(@tallies, taxon)
      == named_in(old @tallies, taxon) + if lineage.last() == taxon { count } else { 0 }
  }

  if lineage.is_empty() {
    @unidentified += count
    return
  }

  @identified += count
  for depth, taxon in lineage {
    invariant every other: Int {
      named_in(@tallies, other)
        == named_in(old @tallies, other)
          + if depth == lineage.size and lineage.last() == other { count } else { 0 }
    }

    parent: Int? = lineage.get(depth - 1)
    edit tally = @tallies.get_or_insert(taxon, Tally { parent, depth })
    if depth == lineage.size - 1 { tally.named += count } else { tally.members += count }
  }
}
