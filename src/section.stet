// The quarry's section as the reports see it: a stack of units, each made of one bed or more.
import ./community { Community, named_in, specimens_in }
import ./taxonomy { Taxonomy }

// Fossils whose halves were given the same names. One with a single half has none for the other.
pub data Lot { taxon_id: Int?, other_taxon_id: Int?, fossils: Size }

// A bed, with all that's been dug from it.
pub data DugBed {
  id: Int,
  name: Text,
  base_mm: Int,
  top_mm: Int,
  volume_cm3: Size,
  lots: List<Lot>,
}

pub data Merge { name: Text, bottom_bed_id: Int, top_bed_id: Int }

pub data Unit {
  name: Text,
  bed_ids: List<Int>,
  base_mm: Int,
  top_mm: Int,
  volume_cm3: Size,
  community: Community,
}

spec fn fossils_in(bed: DugBed) -> Int { bed.lots.sum(lot => lot.fossils) }

// The fossils that count as `taxon` itself, or for none, as unidentified.
spec fn fossils_named(lots: [Lot], taxon: Int?, taxonomy: Taxonomy) -> Int {
  lots.sum(lot => if lot.lineage(taxonomy).last() == taxon { lot.fossils } else { 0 })
}

// Those that count as `taxon` or as anything within it.
spec fn fossils_within(lots: [Lot], taxon: Int, taxonomy: Taxonomy) -> Int {
  lots.sum(lot => if lot.lineage(taxonomy).has(taxon) { lot.fossils } else { 0 })
}

spec fn Lot.lineage(self, taxonomy: Taxonomy) -> [Int] {
  taxonomy.lineage_of_fossil(@taxon_id, @other_taxon_id)
}

// The unit has these beds' rock and fossils and no others, with each fossil under its own taxon.
spec fn Unit.is_pooled_from(self, beds: [DugBed], taxonomy: Taxonomy) -> Bool {
  opaque

  not beds.is_empty()
    and @bed_ids == beds.map(bed => bed.id)
    and @base_mm == beds[0].base_mm
    and @top_mm == beds[beds.size - 1].top_mm
    and @volume_cm3 == beds.sum(bed => bed.volume_cm3)
    and @community.identified + @community.unidentified == beds.sum(bed => fossils_in(bed))
    and @community.unidentified == beds.sum(bed => fossils_named(bed.lots, none, taxonomy))
    and @community.is_classified_by(taxonomy)
    and every taxon: Int {
      named_in(@community.tallies, taxon)
          == beds.sum(bed => fossils_named(bed.lots, taxon, taxonomy))
        and specimens_in(@community.tallies, taxon)
          == beds.sum(bed => fossils_within(bed.lots, taxon, taxonomy))
    }
}

// `beds` run from the bottom up. Their specimens are pooled before any species is counted.
fn Unit.pool(name: Str, beds: [DugBed], taxonomy: Taxonomy) -> Unit {
  require not beds.is_empty()

  claim result.bed_ids == beds.map(bed => bed.id)
  claim result.volume_cm3 == beds.sum(bed => bed.volume_cm3)
  claim result.community.specimens() == beds.sum(bed => fossils_in(bed))
  claim result.name == name and result.is_pooled_from(beds, taxonomy)

  var community = Community()
  for done, bed in beds {
    invariant community.unidentified
      == beds[..done].sum(each => fossils_named(each.lots, none, taxonomy))
    invariant every taxon: Int {
      named_in(community.tallies, taxon)
        == beds[..done].sum(each => fossils_named(each.lots, taxon, taxonomy))
    }

    invariant every taxon: Int {
      specimens_in(community.tallies, taxon)
        == beds[..done].sum(each => fossils_within(each.lots, taxon, taxonomy))
    }

    invariant community.is_classified_by(taxonomy)

    spec below = community
    for at, lot in bed.lots {
      invariant community.unidentified
        == below.unidentified + fossils_named(bed.lots[..at], none, taxonomy)
      invariant every taxon: Int {
        named_in(community.tallies, taxon)
          == named_in(below.tallies, taxon) + fossils_named(bed.lots[..at], taxon, taxonomy)
      }

      invariant every taxon: Int {
        specimens_in(community.tallies, taxon)
          == specimens_in(below.tallies, taxon) + fossils_within(bed.lots[..at], taxon, taxonomy)
      }

      invariant community.is_classified_by(taxonomy)

      community.add(taxonomy.counted_as(lot.taxon_id, lot.other_taxon_id), lot.fossils)
    }
  }

  Unit {
    name,
    bed_ids: beds.map(bed => bed.id),
    base_mm: beds[0].base_mm,
    top_mm: beds[beds.size - 1].top_mm,
    volume_cm3: beds.sum(bed => bed.volume_cm3),
    community,
  }
}

// Makes a unit of each merge, and of each bed that's in none. `beds` run from the bottom up.
pub fn divide(beds: [DugBed], merges: [Merge], taxonomy: Taxonomy) -> List<Unit> {
  // Each bed is in exactly one unit, in order, and no rock or specimen is lost or counted twice.
  claim result.flat_map(unit => unit.bed_ids) == beds.map(bed => bed.id)
  claim result.sum(unit => unit.volume_cm3) == beds.sum(bed => bed.volume_cm3)
  claim result.sum(unit => unit.community.identified + unit.community.unidentified)
    == beds.sum(bed => fossils_in(bed))

  var units = List<Unit>(), start = 0
  while start < beds.size {
    var name = beds[start].name, end = start + 1
    if merges.first_where(merge => merge.bottom_bed_id == beds[start].id) is some(merge) {
      name = merge.name
      end += beds[start..].find_where(bed => bed.id == merge.top_bed_id)
        else panic("a merge runs upward")
    }

    units.push(Unit.pool(name, beds[start..end], taxonomy))
    start = end
  }

  units
}

pub type Density = Decimal(2)

const cm3_per_m3 = 1_000_000

// Returns none if no rock has been split, since that says nothing of how barren it is.
pub fn per_cubic_meter(specimens: Size, volume_cm3: Size) -> Density? {
  claim (result is none) == (volume_cm3 == 0)

  // It's the nearest hundredth.
  claim if result is some(density) {
    2 * (density.units * volume_cm3 - specimens * 100_000_000).abs() <= volume_cm3
  }

  if volume_cm3 == 0 { return none }
  Density.from_ratio(specimens * cm3_per_m3, volume_cm3, :half_up)
    else panic("a quarry has under 90 billion specimens")
}

expect per_cubic_meter(3, 20_000) == 150.00 and per_cubic_meter(2, 3_000_000) == 0.67
expect per_cubic_meter(0, 1) == 0.00 and per_cubic_meter(0, 0) is none
