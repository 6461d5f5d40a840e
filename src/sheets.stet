// The routes that take a whole sheet. Each reads it, looks up the records that it refers to, has a
// plan made from them, and saves that, all in one transaction and a few statements.
import json { Json }
import server/db { Tx }
import server/http
import server/verbs { Verbs }
import ./access { Collector, Specialist }
import ./field_sheet { EarlierLabels, Facts }
import ./fields { NoParameters, Only }
import ./identification_sheet
import ./lookup { LoggedSlab, LoggedSpecimen, Spellings }
import ./saving { Ids }
import ./slabs { Volume }
import ./spreadsheet { Row }
import ./tuning

pub fn add_routes(edit router: http.Router<Text>) {
  // Reading the largest sheet can take all of the usual 250 ms.
  router.with(http.Options { max_body: spreadsheet.max_bytes, cpu: 1s }, large => {
    large.with_errors(spreadsheet.respond, sheets => {
      sheets.change("POST /sheets/field", log_sheet)
      sheets.change("POST /sheets/identifications", identify_sheet)
    })
  })
}

// ## Field sheets
// `identified` is left out unless the sheet has a taxon column.
data Logged is Json { slabs_added: Int, specimens_added: Int, pairs_added: Int, identified: Int? }

fn log_sheet(collector: Collector, edit tx: Tx, _: Only<NoParameters>, body: http.Body) -> Logged {
  sheet = field_sheet.read(body.bytes)
  tuning.use_indexes(edit tx)
  var found = look_up_field_rows(edit tx, sheet.rows)
  plan = field_sheet.plan(found.entries, found.logged, found.earlier_labels)
  if not plan.problems.is_empty() { fail spreadsheet.refusal(plan.problems) }

  // Any collector may repeat an identification, but it takes a specialist to make one.
  identifier = if plan.new_identifications.is_empty() { none } else { collector.as_specialist() }

  saving.add_records(collector, edit tx, plan, edit found.ids)
  if identifier is some(specialist) {
    saving.add_identifications(specialist, edit tx, plan, found.ids)
  }

  Logged {
    slabs_added: plan.new_slabs.size,
    specimens_added: plan.new_specimens.size,
    pairs_added: plan.new_pairs.size,
    identified: if sheet.header.has("taxon") { plan.new_identifications.size } else { none },
  }
}

data FieldLookup {
  entries: List<field_sheet.Entry>,
  logged: Facts,
  earlier_labels: EarlierLabels,
  ids: Ids,
}

fn look_up_field_rows(edit tx: Tx, rows: [Row]) -> FieldLookup {
  bed_names = Spellings.read(edit tx, rows.map(row => field_sheet.cell(row, :bed)))
  slab_labels = Spellings.read(edit tx, rows.map(row => field_sheet.cell(row, :slab)))
  labels = Spellings.read(edit tx, rows.flat_map(row => [
    field_sheet.cell(row, :specimen),
    field_sheet.cell(row, :other_half),
  ]))
  taxon_names = Spellings.read(edit tx, rows.map(row => field_sheet.cell(row, :taxon)))
  bed_ids = lookup.ids_by_name(edit tx, access.beds(), bed_names)
  taxon_ids = lookup.ids_by_name(edit tx, access.taxa(), taxon_names)
  entries = rows.map(row => field_sheet.Entry {
    row: row.number,
    is_ragged: row.is_ragged,
    bed: bed_names.referent(field_sheet.cell(row, :bed), bed_ids),
    slab: slab_labels.label(field_sheet.cell(row, :slab)),
    volume_cm3: parse_volume(field_sheet.cell(row, :volume_cm3)),
    specimen: labels.label(field_sheet.cell(row, :specimen)),
    other_half: labels.label(field_sheet.cell(row, :other_half)),
    taxon: taxon_names.referent(field_sheet.cell(row, :taxon), taxon_ids),
  })

  logged_slabs = lookup.slabs(edit tx, slab_labels)
  specimens = lookup.specimens(edit tx, labels)
  FieldLookup {
    entries,
    logged: facts_of(logged_slabs, specimens),
    earlier_labels: lookup.earlier_labels(edit tx, slab_labels, labels),
    ids: Ids {
      slabs: Map.of(logged_slabs, slab => (slab.key, slab.id)),
      specimens: Map.of(specimens, specimen => (specimen.key, specimen.id)),
    },
  }
}

fn parse_volume(text: Str) -> Volume? { Volume.of(try Int.of(try text.to_u64())) }

fn facts_of(logged_slabs: [LoggedSlab], specimens: [LoggedSpecimen]) -> Facts {
  var facts = Facts {}
  for slab in logged_slabs {
    facts.bed_of[slab.key] = slab.bed_id
    facts.volume_of[slab.key] = slab.volume_cm3
  }

  for specimen in specimens {
    facts.slab_of[specimen.key] = specimen.slab_key
    facts.bed_of[specimen.slab_key] = specimen.bed_id
    if specimen.taxon_id is some(taxon_id) { facts.taxon_of[specimen.key] = taxon_id }
    if specimen.other_half_key is some(other) {
      facts.other_half_of[specimen.key] = other
      facts.other_half_of[other] = specimen.key
    }
  }

  facts
}

// ## Identifications
data Revising is http.Query { replace: Bool = false }
data Identified is Json { identified: Int, replaced: Int }

fn identify_sheet(
  specialist: Specialist,
  edit tx: Tx,
  _: Only<Revising>,
  revising: Revising,
  body: http.Body,
) -> Identified {
  sheet = identification_sheet.read(body.bytes)
  tuning.use_indexes(edit tx)
  found = look_up_identifications(edit tx, sheet.rows)
  plan = identification_sheet.plan(found.entries, found.taxon_of, revising.replace)
  if not plan.problems.is_empty() { fail spreadsheet.refusal(plan.problems) }

  saving.set_taxa(specialist, edit tx, plan.changes)
  replaced = plan.changes.count((id, _) => found.taxon_of.has(id))
  Identified { identified: plan.changes.size - replaced, replaced }
}

data IdentificationLookup { entries: List<identification_sheet.Entry>, taxon_of: Map<Int, Int> }

fn look_up_identifications(edit tx: Tx, rows: [Row]) -> IdentificationLookup {
  labels = Spellings.read(edit tx, rows.map(row => identification_sheet.cell(row, :specimen)))
  names = Spellings.read(edit tx, rows.map(row => identification_sheet.cell(row, :taxon)))
  specimens = lookup.specimens(edit tx, labels)
  specimen_ids = Map.of(specimens, specimen => (specimen.key, specimen.id))
  taxon_ids = lookup.ids_by_name(edit tx, access.taxa(), names)
  entries = rows.map(row => identification_sheet.Entry {
    row: row.number,
    is_ragged: row.is_ragged,
    specimen: labels.referent(identification_sheet.cell(row, :specimen), specimen_ids),
    taxon: names.referent(identification_sheet.cell(row, :taxon), taxon_ids),
  })

  taxon_of = Map.of_pairs(
    specimens.filter_map(specimen => specimen.taxon_id.map(taxon_id => (specimen.id, taxon_id)))
  )
  IdentificationLookup { entries, taxon_of }
}
