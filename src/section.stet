// The quarry's section as the reports see it: a stack of units, each made of one bed or more.
import ./community { Community, named_in, specimens_in }
import ./taxonomy { Taxonomy }

// Fossils whose halves were given the same names. One with a single half has none for the other.
pub data Lot { taxon_id: Int?, other_taxon_id: Int?, fossils: Size }

// A bed, with all that's been dug from it.
pub data DugBed {
  id: Int,
  name: Text,
  base_mm: Int,
  top_mm: Int,
  volume_cm3: Size,
  lots: List<Lot>,
}

pub data Merge { name: Text, bottom_bed_id: Int, top_bed_id: Int }

pub data Unit {
  name: Text,
  bed_ids: List<Int>,
  base_mm: Int,
  top_mm: Int,
  volume_cm3: Size,
  community: Community,
}

spec fn fossils_in(bed: DugBed) -> Int { bed.lots.sum(lot => lot.fossils) }

// The fossils that count as `taxon` itself, or for none, as unidentified.
spec fn fossils_named(lots: [Lot], taxon: Int?, taxonomy: Taxonomy) -> Int {
  lots.sum(lot => if lot.lineage(taxonomy).last() == taxon { lot.fossils } else { 0 })
}

// Those that count as `taxon` or as anything within it.
spec fn fossils_within(lots: [Lot], taxon: Int, taxonomy: Taxonomy) -> Int {
  lots.sum(lot => if lot.lineage(taxonomy).has(taxon) { lot.fossils } else { 0 })
}

spec fn Lot.lineage(self, taxonomy: Taxonomy) -> [Int] {
  taxonomy.lineage_of_fossil(@taxon_id, @other_taxon_id)
}

// The unit has these beds' rock and fossils and no others, with each fossil under its own taxon.
spec fn Unit.is_pooled_from(self, beds: [DugBed], taxonomy: Taxonomy) -> Bool {
  opaque

  not beds.is_empty()
    and @bed_ids == beds.map(bed => bed.id)
    and @base_mm == beds[0].base_mm
    and @top_mm == beds[beds.size - 1].top_mm
    and @volume_cm3 == beds.sum(bed => bed.volume_cm3)
    and @community.identified + @community.unidentified == beds.sum(bed => fossils_in(bed))
    and @community.unidentified == beds.sum(bed => fossils_named(bed.lots, none, taxonomy))
    and @community.is_classified_by(taxonomy)
    and every taxon: Int {
      named_in(@community.tallies, taxon)
          == beds.sum(bed => fossils_named(bed.lots, taxon, taxonomy))
        and specimens_in(@community.tallies, taxon)
          == beds.sum(bed => fossils_within(bed.lots, taxon, taxonomy))
    }
}

// `beds` run from the bottom up. Their specimens are pooled before any species is counted.
fn Unit.pool(name: Str, beds: [DugBed], taxonomy: Taxonomy) -> Unit {
  require not beds.is_empty()

  claim result.bed_ids == beds.map(bed => bed.id)
  claim result.volume_cm3 == beds.sum(bed => bed.volume_cm3)
  claim result.community.specimens() == beds.sum(bed => fossils_in(bed))
  claim result.name == name and result.is_pooled_from(beds, taxonomy)

  var community = Community()
  for done, bed in beds {
    invariant community.unidentified
      == beds[..done].sum(each => fossils_named(each.lots, none, taxonomy))

    spec below = community
    for at, lot in bed.lots {
      invariant community.unidentified
        == below.unidentified + fossils_named(bed.lots[..at], none, taxonomy)
      invariant every taxon: Int {
        named_in(community.tallies, taxon)
          == named_in(below.tallies, taxon) + fossils_named(bed.lots[..at], taxon, taxonomy)
      }

      invariant every taxon: Int {
        specimens_in(community.tallies, taxon)
          == specimens_in(below.tallies, taxon) + fossils_within(bed.lots[..at], taxon, taxonomy)
      }

      invariant community.is_classified_by(taxonomy)

      community.add(taxonomy.counted_as(lot.taxon_id, lot.other_taxon_id), lot.fossils)
    }
  }

  Unit {
    name,
    bed_ids: beds.map(bed => bed.id),
    base_mm: beds[0].base_mm,
    top_mm: beds[beds.size - 1].top_mm,
    volume_cm3: beds.sum(bed => bed.volume_cm3),
    community,
  }
}

// `run` is the beds of a merge that begins at its bottom, or a single bed if none begins there.
spec fn follows_merges(name: Str, run: [DugBed], merges: [Merge]) -> Bool {
  if run.is_empty() { return false }
  if merges.first_where(merge => merge.bottom_bed_id == run[0].id) is some(merge) {
    name == merge.name and run[run.size - 1].id == merge.top_bed_id
  } else {
    name == run[0].name and run.size == 1
  }
}

spec fn beds_in(units: [Unit]) -> Int { units.sum(unit => unit.bed_ids.size) }

// Whether it's the unit that should begin at `beds[start]`.
spec fn is_unit_from(
  unit: Unit,
  start: Int,
  beds: [DugBed],
  merges: [Merge],
  taxonomy: Taxonomy,
) -> Bool {
  end = start + unit.bed_ids.size
  0 <= start
    and end <= beds.size
    and unit.is_pooled_from(beds[start..end], taxonomy)
    and follows_merges(unit.name, beds[start..end], merges)
}

spec fn Merge.takes_in(self, beds: [DugBed], at: Int) -> Bool {
  any bottom in 0..beds.size { bottom <= at and beds[bottom].id == @bottom_bed_id }
    and any top in 0..beds.size { at <= top and beds[top].id == @top_bed_id }
}

// The merge begins at a bed that's in no other. The database sees to it that each of them does.
spec fn Merge.alone_begins_at(self, beds: [DugBed], at: Int, merges: [Merge]) -> Bool {
  beds.get(at)?.id == @bottom_bed_id
    and every other in merges { other == self or not other.takes_in(beds, at) }
}

spec fn Merge.is_among(self, units: [Unit]) -> Bool {
  any unit in units {
    unit.name == @name
      and unit.bed_ids.first() == @bottom_bed_id
      and unit.bed_ids.last() == @top_bed_id
  }
}

pub spec fn are_classified_alike(units: [Unit]) -> Bool {
  every one in units {
    every other in units { one.community.is_classified_like(other.community) }
  }
}

// Makes a unit of each merge, and of each bed that's in none. `beds` run from the bottom up.
pub fn divide(beds: [DugBed], merges: [Merge], taxonomy: Taxonomy) -> List<Unit> {
  // Each bed is in exactly one unit, in order, and no rock or specimen is lost or counted twice.
  claim result.flat_map(unit => unit.bed_ids) == beds.map(bed => bed.id)
  claim result.sum(unit => unit.volume_cm3) == beds.sum(bed => bed.volume_cm3)
  claim result.sum(unit => unit.community.identified + unit.community.unidentified)
    == beds.sum(bed => fossils_in(bed))

  // No merge is ignored.
  claim every merge in merges {
    every at in 0..beds.size {
      if merge.alone_begins_at(beds, at, merges) { merge.is_among(result) }
    }
  }

  // Nothing else is merged, and each unit has just what was dug from its own beds.
  claim every at in 0..result.size {
    is_unit_from(result[at], beds_in(result[..at]), beds, merges, taxonomy)
  }

  claim are_classified_alike(result)

  var units = List<Unit>(), start = 0
  while start < beds.size {
    invariant every unit in units { unit.community.is_classified_by(taxonomy) }
    invariant start == beds_in(units)

    var name = beds[start].name, end = start + 1
    if merges.first_where(merge => merge.bottom_bed_id == beds[start].id) is some(merge) {
      name = merge.name
      end += beds[start..].find_where(bed => bed.id == merge.top_bed_id)
        else panic("a merge runs upward")
    }

    units.push(Unit.pool(name, beds[start..end], taxonomy))
    start = end
  }

  units
}

pub type Density = Decimal(2)

const cm3_per_m3 = 1_000_000

// Returns none if no rock has been split, since that says nothing of how barren it is.
pub fn per_cubic_meter(specimens: Size, volume_cm3: Size) -> Density? {
  claim (result is none) == (volume_cm3 == 0)

  // It's the nearest hundredth.
  claim if result is some(density) {
    2 * (density.units * volume_cm3 - specimens * 100_000_000).abs() <= volume_cm3
  }

  if volume_cm3 == 0 { return none }
  Density.from_ratio(specimens * cm3_per_m3, volume_cm3, :half_up)
    else panic("a quarry has under 90 billion specimens")
}

expect per_cubic_meter(3, 20_000) == 150.00 and per_cubic_meter(2, 3_000_000) == 0.67
expect per_cubic_meter(0, 1) == 0.00 and per_cubic_meter(0, 0) is none
