// Reads all that the reports need from the database. Nothing is cached, so a report always shows
// the latest identifications.
import sql { Row }
import server/db { Tx }
import ./access
import ./schemes
import ./section { DugBed, Lot, Merge, Unit }
import ./taxa { Taxon }

pub data Census { beds: List<DugBed>, merges: List<Merge>, taxa: List<Taxon> }

data BedRow is Row { id: Int, name: Text, base_mm: Int, top_mm: Int, volume_cm3: Size }
data LotRow is Row { bed_id: Int, taxon_id: Int?, other_taxon_id: Int?, fossils: Size }

pub fn Census.read(edit tx: Tx, scheme_id: Int?) -> Census {
  merges = if scheme_id is some(id) { schemes.merges_of(edit tx, id) } else { [] }
  var beds = Map<Int, DugBed>()
  for BedRow { id, name, base_mm, top_mm, volume_cm3 } in read_beds(edit tx) {
    beds[id] = DugBed { id, name, base_mm, top_mm, volume_cm3, lots: [] }
  }

  for LotRow { bed_id, taxon_id, other_taxon_id, fossils } in read_lots(edit tx) {
    beds[bed_id].lots.push(Lot { taxon_id, other_taxon_id, fossils })
  }

  Census { beds: beds.values(), merges, taxa: taxa.all(edit tx) }
}

// Volumes are summed apart from specimens, so each slab counts once however many it has.
fn read_beds(edit tx: Tx) -> List<BedRow> {
  tx.all<BedRow>("""
    select bed.id, bed.name, bed.base_mm, bed.top_mm,
      (select coalesce(sum(slab.volume_cm3), 0)::bigint from {access.slabs()}
        where slab.bed_id = bed.id) as volume_cm3
    from {access.beds()} order by bed.base_mm
    """)
}

// A fossil with two halves is counted at the one that was logged first.
fn read_lots(edit tx: Tx) -> List<LotRow> {
  tx.all<LotRow>("""
    select slab.bed_id, half.taxon_id, other.taxon_id as other_taxon_id, count(*) as fossils
    from {access.specimens()} half
      join {access.slabs()} on slab.id = half.slab_id
      left join {access.specimens()} other on other.id = half.other_half_id
    where half.other_half_id is null or half.id < half.other_half_id
    group by slab.bed_id, half.taxon_id, other.taxon_id
    """)
}

// From the bottom of the section up.
pub fn Census.units(self) -> List<Unit> { section.divide(@beds, @merges, taxa.taxonomy_of(@taxa)) }
