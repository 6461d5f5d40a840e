// A plain model of the quarry's records, written from NOTES.md with none of the server's code.
import json { Json }
import ./taxa { Rank }

pub data Bed is Json { name: Text, base_mm: Int, top_mm: Int }
pub data Slab is Json { label: Text, bed_id: Int, volume_cm3: Int }
pub data Taxon { name: Text, rank: Rank, parent_id: Int? }
pub Taxon is Json { writes_null = true }

pub data Specimen is Json {
  label: Text,
  slab_id: Int,
  logged_by: Int,
  other_half_id: Int? = none,
  taxon_id: Int? = none,
  identified_by: Int? = none,
}

pub data Scheme is Json { name: Text, author_id: Int, merges: Map<Int, Merge> = Map() }
pub data Merge is Json { name: Text, bottom_bed_id: Int, top_bed_id: Int }

// Each record is kept under its id.
pub data Quarry {
  beds: Map<Int, Bed> = Map(),
  slabs: Map<Int, Slab> = Map(),
  taxa: Map<Int, Taxon> = Map(),
  specimens: Map<Int, Specimen> = Map(),
  schemes: Map<Int, Scheme> = Map(),
}

pub fn Quarry.pair(edit self, id: Int, other_id: Int) {
  @specimens[id].other_half_id = other_id
  if edit @specimens.get(other_id) is some(other) { other.other_half_id = id }
}

pub fn Quarry.separate(edit self, id: Int) {
  other_id = @specimens[id].other_half_id.take() else return
  @specimens[other_id].other_half_id = none
}

// ## The rules
pub fn Quarry.keeps_the_rules(self) -> Bool {
  @beds.all((id, bed) => @allows_bed(id, bed))
    and @slabs.all((_, slab) => @beds.has(slab.bed_id))
    and @taxa.all((_, taxon) => @allows_taxon(taxon))
    and @specimens.all((_, specimen) => @slabs.has(specimen.slab_id))
    and @specimens.all((id, specimen) => @allows_specimen(id, specimen))
    and @schemes.all((_, scheme) => @allows_merges(scheme.merges.values()))
}

fn Quarry.allows_bed(self, id: Int, bed: Bed) -> Bool {
  @beds.all(
    (other_id, other) => other_id == id
      or other.top_mm <= bed.base_mm
      or bed.top_mm <= other.base_mm
  )
}

fn Quarry.allows_taxon(self, taxon: Taxon) -> Bool {
  parent_id = taxon.parent_id else return true
  @taxa.get(parent_id) is some(parent) and Int(parent.rank) < Int(taxon.rank)
}

fn Quarry.allows_specimen(self, id: Int, specimen: Specimen) -> Bool {
  if specimen.taxon_id is some(taxon_id) and not @taxa.has(taxon_id) { return false }
  other_id = specimen.other_half_id else return true
  other = @specimens.get(other_id) else return false
  other_id != id and other.other_half_id == id and @bed_of(other) == @bed_of(specimen)
}

fn Quarry.bed_of(self, specimen: Specimen) -> Int { @slabs[specimen.slab_id].bed_id }

fn Quarry.allows_merges(self, merges: [Merge]) -> Bool {
  merges.all(merge => @runs_upward(merge))
    and @beds.all((_, bed) => merges.count(merge => @takes_in(merge, bed)) <= 1)
}

fn Quarry.runs_upward(self, merge: Merge) -> Bool {
  @beds.get(merge.bottom_bed_id) is some(bottom)
    and @beds.get(merge.top_bed_id) is some(top)
    and bottom.top_mm <= top.base_mm
}

fn Quarry.takes_in(self, merge: Merge, bed: Bed) -> Bool {
  @beds[merge.bottom_bed_id].base_mm <= bed.base_mm < @beds[merge.top_bed_id].top_mm
}
