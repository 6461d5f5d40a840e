// A plain model of the quarry, written from NOTES.md with none of the server's code.
import json { Json }
import ./rarefaction { Species }
import ./taxa { Rank }

pub data Bed is Json { name: Text, base_mm: Int, top_mm: Int }
pub data Slab is Json { label: Text, bed_id: Int, volume_cm3: Int }
pub data Taxon { name: Text, rank: Rank, parent_id: Int? }
pub Taxon is Json { writes_null = true }

pub data Specimen is Json {
  label: Text,
  slab_id: Int,
  logged_by: Int,
  other_half_id: Int? = none,
  taxon_id: Int? = none,
  identified_by: Int? = none,
}

pub data Scheme is Json { name: Text, author_id: Int, merges: Map<Int, Merge> = Map() }
pub data Merge is Json { name: Text, bottom_bed_id: Int, top_bed_id: Int }

// Each record is kept under its id.
pub data Quarry {
  beds: Map<Int, Bed> = Map(),
  slabs: Map<Int, Slab> = Map(),
  taxa: Map<Int, Taxon> = Map(),
  specimens: Map<Int, Specimen> = Map(),
  schemes: Map<Int, Scheme> = Map(),
  history: History = History {},
}

// Every label that each id has had, which no list shows.
pub data History { slabs: Set<(Int, Text)> = Set(), specimens: Set<(Int, Text)> = Set() }

pub fn Quarry.note_labels(edit self) {
  for id, slab in @slabs { @history.slabs.add((id, slab.label)) }
  for id, specimen in @specimens { @history.specimens.add((id, specimen.label)) }
}

pub fn Quarry.pair(edit self, id: Int, other_id: Int) {
  @specimens[id].other_half_id = other_id
  if edit @specimens.get(other_id) is some(other) { other.other_half_id = id }
}

pub fn Quarry.separate(edit self, id: Int) {
  other_id = @specimens[id].other_half_id.take() else return
  @specimens[other_id].other_half_id = none
}

// ## The rules
pub fn Quarry.keeps_the_rules(self) -> Bool {
  @beds.all((id, bed) => @allows_bed(id, bed))
    and @slabs.all((_, slab) => @beds.has(slab.bed_id))
    and @taxa.all((_, taxon) => @allows_taxon(taxon))
    and @specimens.all((_, specimen) => @slabs.has(specimen.slab_id))
    and @specimens.all((id, specimen) => @allows_specimen(id, specimen))
    and @schemes.all((_, scheme) => @allows_merges(scheme.merges.values()))
}

fn Quarry.allows_bed(self, id: Int, bed: Bed) -> Bool {
  @beds.all(
    (other_id, other) => other_id == id
      or other.top_mm <= bed.base_mm
      or bed.top_mm <= other.base_mm
  )
}

fn Quarry.allows_taxon(self, taxon: Taxon) -> Bool {
  parent_id = taxon.parent_id else return true
  @taxa.get(parent_id) is some(parent) and Int(parent.rank) < Int(taxon.rank)
}

fn Quarry.allows_specimen(self, id: Int, specimen: Specimen) -> Bool {
  if specimen.taxon_id is some(taxon_id) and not @taxa.has(taxon_id) { return false }
  other_id = specimen.other_half_id else return true
  other = @specimens.get(other_id) else return false
  other_id != id and other.other_half_id == id and @bed_of(other) == @bed_of(specimen)
}

fn Quarry.bed_of(self, specimen: Specimen) -> Int { @slabs[specimen.slab_id].bed_id }

fn Quarry.allows_merges(self, merges: [Merge]) -> Bool {
  merges.all(merge => @runs_upward(merge))
    and @beds.all((_, bed) => merges.count(merge => @takes_in(merge, bed)) <= 1)
}

fn Quarry.runs_upward(self, merge: Merge) -> Bool {
  @beds.get(merge.bottom_bed_id) is some(bottom)
    and @beds.get(merge.top_bed_id) is some(top)
    and bottom.top_mm <= top.base_mm
}

fn Quarry.takes_in(self, merge: Merge, bed: Bed) -> Bool {
  @beds[merge.bottom_bed_id].base_mm <= bed.base_mm < @beds[merge.top_bed_id].top_mm
}

// ## Sheets
// Each is done as single requests would do it, and returns none if one would be refused. Names here
// differ only in case.
pub data FieldRow {
  bed: Text,
  slab: Text,
  volume_cm3: Int,
  specimen: Text,
  other_half: Text,
  taxon: Text,
}

fn id_of<T>(records: Map<Int, T>, name: Str, name_of: fn(T) -> Text) -> Int? {
  records.keys().first_where(id => name_of(records[id]).lower_ascii() == name.lower_ascii())
}

pub fn Quarry.slab_id(self, label: Str) -> Int? { id_of(@slabs, label, slab => slab.label) }
pub fn Quarry.specimen_id(self, label: Str) -> Int? { id_of(@specimens, label, half => half.label) }

fn was_corrected<T>(records: Map<Int, T>, history: Set<(Int, Text)>, label: Str) -> Bool {
  history.any(((id, earlier)) => records.has(id) and earlier.lower_ascii() == label.lower_ascii())
}

// A new record takes the id that it has in `numbered`, if it's there.
pub fn Quarry.log_sheet(
  edit self,
  rows: [FieldRow],
  logged_by: Int,
  numbered: Quarry,
) -> List<Int>? {
  (slabs_before, specimens_before) = (@slabs.size, @specimens.size)
  for at, row in rows {
    bed_id = try id_of(@beds, row.bed, bed => bed.name)
    if @slab_id(row.slab) is none and was_corrected(@slabs, @history.slabs, row.slab) {
      return none
    }

    slab_id = @slab_id(row.slab) else numbered.slab_id(row.slab) else (-1 - at)
    slab =
      @slabs.get_or_insert(slab_id, Slab { label: row.slab, bed_id, volume_cm3: row.volume_cm3 })
    if slab.bed_id != bed_id or slab.volume_cm3 != row.volume_cm3 { return none }
    if row.specimen.is_empty() { continue }

    if @specimen_id(row.specimen) is none
        and was_corrected(@specimens, @history.specimens, row.specimen) {
      return none
    }

    id = @specimen_id(row.specimen) else numbered.specimen_id(row.specimen) else (-1 - at)
    specimen = @specimens.get_or_insert(id, Specimen { label: row.specimen, slab_id, logged_by })
    if specimen.slab_id != slab_id { return none }
  }

  var pairs = 0
  for row in rows.filter(row => not row.other_half.is_empty()) {
    (id, other_id) = (try @specimen_id(row.specimen), try @specimen_id(row.other_half))
    if @specimens[id].other_half_id == other_id { continue }
    @pair(id, other_id)
    if not @keeps_the_rules() { return none }
    pairs += 1
  }

  names = rows.filter(row => not row.taxon.is_empty()).map(row => (row.specimen, row.taxon))
  identified = (try @identify_sheet(names, logged_by, may_replace: false))[0]
  [@slabs.size - slabs_before, @specimens.size - specimens_before, pairs, identified]
}

pub fn Quarry.identify_sheet(
  edit self,
  rows: [(Text, Text)],
  account_id: Int,
  may_replace: Bool,
) -> List<Int>? {
  var identified = 0, replaced = 0, named = Set<Int>()
  for (label, name) in rows {
    id = try @specimen_id(label)
    if name.is_empty() { continue }

    taxon_id = try id_of(@taxa, name, taxon => taxon.name)
    before = @specimens[id].taxon_id
    if before != taxon_id {
      if named.has(id) or (before is not none and not may_replace) { return none }
      if before is none { identified += 1 } else { replaced += 1 }
      @specimens[id] = Specimen { ..@specimens[id], taxon_id, identified_by: account_id }
    }

    named.add(id)
  }

  [identified, replaced]
}

// ## The reports
// Returns the ids of each unit's beds, from the bottom up.
pub fn Quarry.units(self, merges: [Merge]) -> List<List<Int>> {
  var units = List<List<Int>>(), merge_below: Int? = none
  for id in @beds.keys().sorted_by(id => @beds[id].base_mm) {
    merge_here = merges.find_where(merge => @takes_in(merge, @beds[id]))
    if merge_here is none or merge_here != merge_below { units.push([]) }
    units[units.size - 1].push(id)
    merge_below = merge_here
  }

  units
}

pub fn Quarry.volume_of(self, bed_ids: [Int]) -> Int {
  @slabs.values().filter(slab => bed_ids.has(slab.bed_id)).sum(slab => slab.volume_cm3)
}

// Returns the taxon that each fossil counts as.
pub fn Quarry.fossils_in(self, bed_ids: [Int]) -> List<Int?> {
  var fossils = List<Int?>(), seen = Set<Int>()
  for id, half in @specimens {
    if seen.has(id) or not bed_ids.has(@bed_of(half)) { continue }
    other_id = half.other_half_id else id
    seen.add(other_id)
    fossils.push(@counted_as(half.taxon_id, @specimens[other_id].taxon_id))
  }

  fossils
}

pub fn Quarry.counted_as(self, one: Int?, other: Int?) -> Int? {
  if @is_within(one, other) { return one }
  if @is_within(other, one) { return other }
  var group = one
  while group is some(id) and not @is_within(other, group) { group = @taxa[id].parent_id }
  group
}

pub fn Quarry.is_in_conflict(self, half: Specimen) -> Bool {
  other_id = half.other_half_id else return false
  one = half.taxon_id else return false
  other = @specimens[other_id].taxon_id else return false
  not @is_within(one, other) and not @is_within(other, one)
}

// A taxon is within itself, and everything is within none.
pub fn Quarry.is_within(self, taxon: Int?, group: Int?) -> Bool {
  taxon == group or (taxon is some(id) and @is_within(@taxa[id].parent_id, group))
}

pub fn Quarry.vague_among(self, fossils: [Int?]) -> Int {
  fossils.count(name => name is some(id) and Int(@taxa[id].rank) < Int(Rank.species))
}

pub fn Quarry.species_in(self, sample: [Int]) -> Int {
  @taxa.count(
    (id, _) => sample.has(id) and not sample.any(other => other != id and @is_within(other, id))
  )
}

// The mean over every pair that could be drawn, or none if there's no pair.
pub fn Quarry.species_in_a_pair(self, identified: [Int]) -> Species? {
  var species = 0, pairs = 0
  for at, one in identified {
    for other in identified[..at] {
      species += @species_in([one, other])
      pairs += 1
    }
  }

  Species.from_ratio(species, pairs, :half_up)
}
