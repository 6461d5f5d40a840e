// Decides what a field sheet adds to the records, and which of its rows are bad. It uses no
// database, and knows each slab and specimen by its label's key.
import ./fields { Label, NameKey, is_name }
import ./slabs { Volume }
import ./spreadsheet { Cell, Problem, Row, Sheet }

pub type Column = bed | slab | volume_cm3 | specimen | other_half | taxon

pub fn read(bytes: [u8]) -> Sheet {
  spreadsheet.read(bytes, Column.all.map(column => column.name), optional: ["taxon"])
}

pub fn cell(row: Row, column: Column) -> Str { row.cells[Int(column)] }

// One row. A label is none if its cell is empty, and the volume if its cell isn't one.
pub data Entry {
  row: Int,
  is_ragged: Bool,
  bed: Cell,
  slab: Label?,
  volume_cm3: Volume?,
  specimen: Label?,
  other_half: Label?,
  taxon: Cell,
}

// What's known of the slabs and specimens that a sheet refers to.
pub data Facts {
  bed_of: Map<NameKey, Int> = Map(),
  volume_of: Map<NameKey, Int> = Map(),
  slab_of: Map<NameKey, NameKey> = Map(),
  other_half_of: Map<NameKey, NameKey> = Map(),
  taxon_of: Map<NameKey, Int> = Map(),
}

// Each takes the key of a label that a record once had to its present label. Another record may
// have taken the earlier one since.
pub data EarlierLabels { slabs: Map<NameKey, Text>, specimens: Map<NameKey, Text> }

// `facts` has what was logged and what the sheet adds. The new records are in the sheet's order,
// each with its first spelling. None of it may be saved if there are problems.
pub data Plan {
  facts: Facts,
  new_slabs: Map<NameKey, Text> = Map(),
  new_specimens: Map<NameKey, Text> = Map(),
  new_pairs: List<(NameKey, NameKey)> = [],
  new_identifications: Map<NameKey, Int> = Map(),
  problems: List<Problem> = [],
}

type Fault =
  | unknown_bed
  | no_slab
  | bad_slab_label
  | earlier_slab_label(present: Text)
  | bad_volume
  | second_bed
  | second_volume
  | bad_specimen_label
  | earlier_specimen_label(present: Text)
  | second_slab
  | half_of_nothing
  | unknown_half
  | own_half
  | second_half
  | half_in_other_bed
  | bed_splits_pair
  | unknown_taxon
  | taxon_of_nothing
  | second_taxon

table explain(fault: Fault) -> (Column, Text) {
  :unknown_bed                     => (:bed, "This has to be the name of a bed.")
  :no_slab                         => (:slab, "Every row needs a slab.")
  :bad_slab_label                  => (:slab, "A label has 1 to 100 characters, with no stray spaces.")
  :earlier_slab_label(present)     => (:slab, "A slab once had this label, and it was corrected to \"{present}\".")
  :bad_volume                      => (:volume_cm3, "A volume is a whole number from 1 to 1000000000.")
  :second_bed                      => (:bed, "This slab already has a different bed.")
  :second_volume                   => (:volume_cm3, "This slab already has a different volume.")
  :bad_specimen_label              => (:specimen, "A label has 1 to 100 characters, with no stray spaces.")
  :earlier_specimen_label(present) => (:specimen, "A specimen once had this label, and it was corrected to \"{present}\".")
  :second_slab                     => (:slab, "This specimen is already on a different slab.")
  :half_of_nothing                 => (:other_half, "An other half needs a specimen in its row.")
  :unknown_half                    => (:other_half, "That specimen isn't logged, and isn't in this sheet.")
  :own_half                        => (:other_half, "A specimen can't be its own other half.")
  :second_half                     => (:other_half, "One of those specimens already has another half.")
  :half_in_other_bed               => (:other_half, "The two halves of a fossil have to be in the same bed.")
  :bed_splits_pair                 => (:bed, "An earlier row puts this specimen's other half in another bed.")
  :unknown_taxon                   => (:taxon, "No taxon has that name.")
  :taxon_of_nothing                => (:taxon, "A taxon needs a specimen in its row.")
  :second_taxon                    => (:taxon, "This specimen already has a different taxon.")
}

spec fn Facts.includes(self, logged: Facts) -> Bool {
  every slab, bed in logged.bed_of { @bed_of.get(slab) == bed }
    and every slab, volume in logged.volume_of { @volume_of.get(slab) == volume }
    and every specimen, slab in logged.slab_of { @slab_of.get(specimen) == slab }
    and every half, other in logged.other_half_of { @other_half_of.get(half) == other }
    and every specimen, taxon in logged.taxon_of { @taxon_of.get(specimen) == taxon }
}

spec fn Facts.bears_out(self, entry: Entry) -> Bool {
  entry.slab is some(slab)
    and entry.bed is :id(bed)
    and @bed_of.get(slab.key) == bed
    and entry.volume_cm3 is some(volume)
    and @volume_of.get(slab.key) == volume
    and (if entry.specimen is some(specimen) { @slab_of.get(specimen.key) == slab.key })
    and (if entry.other_half is some(other) {
      entry.specimen is some(half) and @other_half_of.get(half.key) == other.key
    })
    and (entry.taxon is :empty
      or (entry.taxon is :id(taxon)
        and entry.specimen is some(half)
        and @taxon_of.get(half.key) == taxon))
}

spec fn Plan.only_adds_to(self, logged: Facts) -> Bool {
  @facts.includes(logged)
    and every slab, _ in @new_slabs { not logged.bed_of.has(slab) }
    and every specimen, _ in @new_specimens { not logged.slab_of.has(specimen) }
    and every specimen, _ in @new_identifications { not logged.taxon_of.has(specimen) }
    and every pair in @new_pairs {
      not logged.other_half_of.has(pair.0) and not logged.other_half_of.has(pair.1)
    }
}

spec fn Plan.accounts_for(self, entry: Entry, logged: Facts) -> Bool {
  (if entry.slab is some(slab) { logged.bed_of.has(slab.key) or @new_slabs.has(slab.key) })
    and (if entry.specimen is some(half) {
      logged.slab_of.has(half.key) or @new_specimens.has(half.key)
    })
}

spec fn Entry.identifies(self, specimen: NameKey, taxon: Int) -> Bool {
  @specimen is some(own) and own.key == specimen and @taxon is :id(given) and given == taxon
}

pub fn plan(entries: [Entry], logged: Facts, earlier: EarlierLabels) -> Plan {
  // Nothing that's logged is corrected, logged again, or given a second other half or taxon.
  claim result.only_adds_to(logged)

  // Nor is a record logged again because its label was corrected.
  claim if result.problems.is_empty() {
    every slab, _ in result.new_slabs { not earlier.slabs.has(slab) }
      and every specimen, _ in result.new_specimens { not earlier.specimens.has(specimen) }
  }

  // A sheet is taken only if each row agrees with the records, and with every other row.
  claim if result.problems.is_empty() {
    every entry in entries { result.facts.bears_out(entry) }
  }

  // No row's rock or fossil is left out.
  claim if result.problems.is_empty() {
    every entry in entries { result.accounts_for(entry, logged) }
  }

  // A specimen gets a taxon only from a row of its own, and never from its other half's.
  claim every specimen, taxon in result.new_identifications {
    any entry in entries { entry.identifies(specimen, taxon) }
  }

  // No row's name is left out, so a second sheet has nothing to identify.
  claim if result.problems.is_empty() {
    every entry in entries {
      entry.taxon is :empty
        or (entry.taxon is :id(taxon)
          and entry.specimen is some(half)
          and (result.new_identifications.get(half.key) else logged.taxon_of.get(half.key))
            == taxon)
    }
  }

  in_sheet = Set.of(entries.filter_map(entry => entry.specimen?.key))
  var planned = Plan { facts: logged }
  for at, entry in entries {
    invariant if planned.problems.is_empty() {
      every done in entries[..at] {
        planned.facts.bears_out(done) and planned.accounts_for(done, logged)
      }
    }

    invariant every specimen, taxon in planned.facts.taxon_of {
      (planned.new_identifications.get(specimen) else logged.taxon_of.get(specimen)) == taxon
    }

    if entry.is_ragged {
      planned.problems.push(spreadsheet.ragged(entry.row))
      continue
    }

    // The rest of a bad row still counts, so that one fault doesn't hide or cause another's.
    slab_fault = planned.add_slab(entry, logged, earlier)
    specimen_fault = planned.add_specimen(entry, logged, earlier)
    pair_fault = planned.add_pair(entry, in_sheet)
    taxon_fault = planned.identify(entry)
    if (slab_fault else specimen_fault else pair_fault else taxon_fault) is some(fault) {
      (column, reason) = explain(fault)
      planned.problems.push(Problem { row: entry.row, column: column.name, error: reason })
    }
  }

  planned
}

fn Plan.add_slab(edit self, entry: Entry, logged: Facts, earlier: EarlierLabels) -> Fault? {
  slab = entry.slab else return if entry.bed is :id(_) { :no_slab } else { :unknown_bed }
  is_logged = logged.bed_of.has(slab.key)
  has_label = is_logged or add_label(edit @new_slabs, slab)
  bed_agrees = entry.bed is :id(id) and settle(edit @facts.bed_of, slab.key, id)
  volume_agrees = entry.volume_cm3 is some(cm3) and settle(edit @facts.volume_of, slab.key, cm3)

  if entry.bed is not :id(_) { return :unknown_bed }
  if not is_logged and earlier.slabs.get(slab.key) is some(present) {
    return :earlier_slab_label(present)
  }

  if not bed_agrees { return :second_bed }
  if not has_label { return :bad_slab_label }
  if entry.volume_cm3 is none { return :bad_volume }
  if volume_agrees { none } else { :second_volume }
}

fn Plan.add_specimen(edit self, entry: Entry, logged: Facts, earlier: EarlierLabels) -> Fault? {
  specimen = try entry.specimen
  is_logged = logged.slab_of.has(specimen.key)
  has_label = is_logged or add_label(edit @new_specimens, specimen)
  had_slab = @facts.slab_of.has(specimen.key)
  slab_agrees = settle(edit @facts.slab_of, specimen.key, try entry.slab?.key)
  if not is_logged and earlier.specimens.get(specimen.key) is some(present) {
    return :earlier_specimen_label(present)
  }

  if not slab_agrees { return :second_slab }
  if not has_label { return :bad_specimen_label }

  // An earlier row may have named it as an other half, before its bed was known.
  other = try @facts.other_half_of.get(specimen.key)
  if had_slab or not @facts.are_in_two_beds(specimen.key, other) { return none }
  if entry.other_half is none { :bed_splits_pair } else { :half_in_other_bed }
}

fn Plan.add_pair(edit self, entry: Entry, in_sheet: Set<NameKey>) -> Fault? {
  other = try entry.other_half?.key
  half = entry.specimen?.key else return :half_of_nothing
  if other == half { return :own_half }
  if not in_sheet.has(other) and not @facts.slab_of.has(other) { return :unknown_half }
  if @facts.other_half_of.get(half) == other { return none }
  if @facts.are_in_two_beds(half, other) { return :half_in_other_bed }

  edit halves = @facts.other_half_of
  if halves.has(half) or halves.has(other) { return :second_half }
  halves[half] = other
  halves[other] = half
  @new_pairs.push((half, other))
  none
}

fn Plan.identify(edit self, entry: Entry) -> Fault? {
  taxon = match entry.taxon {
    :empty => return none
    :unknown => return :unknown_taxon
    :id(id) => id
  }

  specimen = entry.specimen?.key else return :taxon_of_nothing
  if not @facts.taxon_of.has(specimen) { @new_identifications[specimen] = taxon }
  if settle(edit @facts.taxon_of, specimen, taxon) { none } else { :second_taxon }
}

fn Facts.are_in_two_beds(self, half: NameKey, other: NameKey) -> Bool {
  @bed_of_specimen(half) is some(bed)
    and @bed_of_specimen(other) is some(other_bed)
    and bed != other_bed
}

fn Facts.bed_of_specimen(self, specimen: NameKey) -> Int? {
  @bed_of.get(try @slab_of.get(specimen))
}

// Only the first spelling is kept, so only that one has to be valid.
fn add_label(edit spellings: Map<NameKey, Text>, label: Label) -> Bool {
  if spellings.has(label.key) { return true }
  if not is_name(label.spelling) { return false }
  spellings[label.key] = label.spelling
  true
}

// The first value that's given for a key stands. Returns whether this one agrees with it.
fn settle<T: Equal + Copy + Owned>(edit known: Map<NameKey, T>, key: NameKey, value: T) -> Bool {
  known.get_or_insert(key, value) == value
}
