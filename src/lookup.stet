// Finds the records that a sheet's cells refer to, a column at a time. Only the database decides
// which names read the same.
//
// Each `limit 1` makes Postgres look its key up in the index. Given a plain join, it may work out
// the key of every row in the table instead.
import sql { Row }
import server/db { Tx }
import ./access
import ./field_sheet { EarlierLabels }
import ./fields { Label, NameKey }
import ./spreadsheet { Cell }

// The key of each text in some cells.
pub type Spellings { key_of: Map<Text, NameKey> }

pub fn Spellings.read(edit tx: Tx, cells: [Str]) -> Spellings {
  spellings = Set.of(cells.filter(cell => not cell.is_empty() and fields.can_be_looked_up(cell)))
  labels = tx.all<Label>("""
    select spelling, name_key(spelling) as key from unnest({spellings}::text[]) as sent (spelling)
    """)
  Spellings { key_of: Map.of(labels, label => (label.spelling, label.key)) }
}

// Text that can't be looked up gets a key that no record has.
pub fn Spellings.key(self, cell: Str) -> NameKey {
  if fields.can_be_looked_up(cell) { @key_of[cell] } else { "\0{cell}" }
}

pub fn Spellings.label(self, cell: Str) -> Label? {
  if cell.is_empty() { none } else { Label { spelling: cell, key: @key(cell) } }
}

pub fn Spellings.referent(self, cell: Str, ids: Map<NameKey, Int>) -> Cell {
  if cell.is_empty() { return :empty }
  :id(ids.get(@key(cell)) else return :unknown)
}

fn Spellings.keys(self) -> Set<NameKey> { Set.of(@key_of.values()) }

data Found is Row { key: NameKey, id: Int }

// `records` are the beds or the taxa.
pub fn ids_by_name<T: sql.Named>(
  edit tx: Tx,
  records: sql.Rows<T>,
  names: Spellings,
) -> Map<NameKey, Int> {
  found = tx.all<Found>("""
    select sent.key, found.id from unnest({names.keys()}::text[]) as sent (key),
      lateral (select id from {records} where name_key(name) = sent.key limit 1) found
    """)
  Map.of(found, record => (record.key, record.id))
}

pub data LoggedSlab is Row { key: NameKey, id: Int, bed_id: Int, volume_cm3: Int }

pub fn slabs(edit tx: Tx, labels: Spellings) -> List<LoggedSlab> {
  tx.all<LoggedSlab>("""
    select sent.key, found.id, found.bed_id, found.volume_cm3
    from unnest({labels.keys()}::text[]) as sent (key),
      lateral (select * from {access.slabs()} where name_key(label) = sent.key limit 1) found
    """)
}

pub data LoggedSpecimen is Row {
  key: NameKey,
  id: Int,
  slab_key: NameKey,
  bed_id: Int,
  other_half_key: NameKey?,
  taxon_id: Int?,
}

pub fn specimens(edit tx: Tx, labels: Spellings) -> List<LoggedSpecimen> {
  tx.all<LoggedSpecimen>("""
    select sent.key, found.* from unnest({labels.keys()}::text[]) as sent (key), lateral (
      select half.id, name_key(slab.label) as slab_key, slab.bed_id,
        name_key(other.label) as other_half_key, half.taxon_id
      from {access.specimens()} half
        join {access.slabs()} on slab.id = half.slab_id
        left join {access.specimens()} other on other.id = half.other_half_id
      where name_key(half.label) = sent.key limit 1) found
    """)
}

data EarlierLabel is Row { key: NameKey, present_label: Text }

pub fn earlier_labels(
  edit tx: Tx,
  slab_labels: Spellings,
  specimen_labels: Spellings,
) -> EarlierLabels {
  of_slabs: sql.Rows<EarlierLabel> = """
    select name_key(earlier.label) as key,
      (select slab.label from {access.slabs()} where slab.id = earlier.slab_id) as present_label
    from {access.earlier_slab_labels()} earlier
    """
  of_specimens: sql.Rows<EarlierLabel> = """
    select name_key(earlier.label) as key,
      (select specimen.label from {access.specimens()} where specimen.id = earlier.specimen_id)
        as present_label
    from {access.earlier_specimen_labels()} earlier
    """
  EarlierLabels {
    slabs: present_labels(edit tx, of_slabs, slab_labels),
    specimens: present_labels(edit tx, of_specimens, specimen_labels),
  }
}

fn present_labels(
  edit tx: Tx,
  earlier: sql.Rows<EarlierLabel>,
  labels: Spellings,
) -> Map<NameKey, Text> {
  found = tx.all<EarlierLabel>("""
    select sent.key, found.present_label from unnest({labels.keys()}::text[]) as sent (key),
      lateral (select present_label from {earlier} earlier where earlier.key = sent.key limit 1) found
    """)
  Map.of(found, label => (label.key, label.present_label))
}
