// The routes that take a whole sheet. Each looks up the records that it refers to, has a plan made
// from them, and saves that, all in one transaction and a few statements.
import json { Json }
import sql { Row }
import server/db { Tx }
import server/http
import server/verbs { Verbs }
import ./access { Collector, Specialist }
import ./field_sheet { Facts }
import ./fields { NameKey, NoParameters, Only }
import ./identification_sheet
import ./lookup { LoggedSlab, LoggedSpecimen, Spellings }
import ./slabs { Volume }
import ./spreadsheet

pub fn add_routes(edit router: http.Router<Text>) {
  router.with(http.Options { max_body: spreadsheet.max_bytes }, large => {
    large.with_errors(spreadsheet.respond, sheets => {
      sheets.change("POST /sheets/field", log_sheet)
      sheets.change("POST /sheets/identifications", identify_sheet)
    })
  })
}

// ## Field sheets
// `identified` is left out unless the sheet has a taxon column.
data Logged is Json { slabs_added: Int, specimens_added: Int, pairs_added: Int, identified: Int? }

// Later statements and the database's rules look up each new record, by plans that suit its table's
// statistics. If those are from when the quarry had a slab or two, that takes minutes. It takes a
// fraction of a second to refresh them as each table grows, which is worth it for this many.
const many_records = 50

fn log_sheet(collector: Collector, edit tx: Tx, _: Only<NoParameters>, body: http.Body) -> Logged {
  spreadsheet.Sheet { header, rows } = field_sheet.read(body.bytes)
  use_indexes(edit tx)
  bed_names = Spellings.read(edit tx, rows.map(row => field_sheet.cell(row, :bed)))
  slab_labels = Spellings.read(edit tx, rows.map(row => field_sheet.cell(row, :slab)))
  labels = Spellings.read(edit tx, rows.flat_map(row => [
    field_sheet.cell(row, :specimen),
    field_sheet.cell(row, :other_half),
  ]))
  taxon_names = Spellings.read(edit tx, rows.map(row => field_sheet.cell(row, :taxon)))
  bed_ids = lookup.ids_by_name(edit tx, access.beds(), bed_names)
  taxon_ids = lookup.ids_by_name(edit tx, access.taxa(), taxon_names)
  entries = rows.map(row => field_sheet.Entry {
    row: row.number,
    is_ragged: row.is_ragged,
    bed: bed_names.referent(field_sheet.cell(row, :bed), bed_ids),
    slab: slab_labels.label(field_sheet.cell(row, :slab)),
    volume_cm3: parse_volume(field_sheet.cell(row, :volume_cm3)),
    specimen: labels.label(field_sheet.cell(row, :specimen)),
    other_half: labels.label(field_sheet.cell(row, :other_half)),
    taxon: taxon_names.referent(field_sheet.cell(row, :taxon), taxon_ids),
  })

  logged_slabs = lookup.slabs(edit tx, slab_labels)
  specimens = lookup.specimens(edit tx, labels)
  earlier = lookup.earlier_labels(edit tx, slab_labels, labels)
  plan = field_sheet.plan(entries, facts_of(logged_slabs, specimens), earlier)
  if not plan.problems.is_empty() { fail spreadsheet.refusal(plan.problems) }

  // Any collector may repeat an identification, but it takes a specialist to make one.
  identifier = if plan.new_identifications.is_empty() { none } else { collector.as_specialist() }

  is_large = plan.new_slabs.size + plan.new_specimens.size + plan.new_pairs.size >= many_records
  var slab_ids = Map.of(logged_slabs, slab => (slab.key, slab.id))
  var specimen_ids = Map.of(specimens, specimen => (specimen.key, specimen.id))
  for added in add_slabs(collector, edit tx, plan) {
    slab_ids[slab_labels.key(added.label)] = added.id
  }

  if is_large { tx.execute("analyze slab (id, bed_id)") }
  for added in add_specimens(collector, edit tx, plan, slab_ids) {
    specimen_ids[labels.key(added.label)] = added.id
  }

  if is_large { tx.execute("analyze specimen (id, slab_id, other_half_id)") }
  add_pairs(collector, edit tx, plan, specimen_ids)
  if identifier is some(specialist) {
    named = plan.new_identifications.map((key, taxon_id) => (specimen_ids[key], taxon_id))
    set_taxa(specialist, edit tx, Map.of_pairs(named))
  }

  Logged {
    slabs_added: plan.new_slabs.size,
    specimens_added: plan.new_specimens.size,
    pairs_added: plan.new_pairs.size,
    identified: if header.has("taxon") { plan.new_identifications.size } else { none },
  }
}

fn parse_volume(text: Str) -> Volume? { Volume.of(try Int.of(try text.to_u64())) }

fn facts_of(logged_slabs: [LoggedSlab], specimens: [LoggedSpecimen]) -> Facts {
  var facts = Facts {}
  for slab in logged_slabs {
    facts.bed_of[slab.key] = slab.bed_id
    facts.volume_of[slab.key] = slab.volume_cm3
  }

  for specimen in specimens {
    facts.slab_of[specimen.key] = specimen.slab_key
    facts.bed_of[specimen.slab_key] = specimen.bed_id
    if specimen.taxon_id is some(taxon_id) { facts.taxon_of[specimen.key] = taxon_id }
    if specimen.other_half_key is some(other) {
      facts.other_half_of[specimen.key] = other
      facts.other_half_of[other] = specimen.key
    }
  }

  facts
}

// If another request logs one of these labels meanwhile, `on conflict` has the whole transaction
// run again, so that the plan sees it. Nothing is skipped. A plain insert would fail with 409.
data Added is Row { id: Int, label: Text }

fn add_slabs(collector: Collector, edit tx: Tx, plan: field_sheet.Plan) -> List<Added> {
  bed_ids = plan.new_slabs.map((key, _) => plan.facts.bed_of[key])
  volumes = plan.new_slabs.map((key, _) => plan.facts.volume_of[key])
  tx.execute_all<Added>("""
    insert into {access.slabs_to_edit(collector)} (label, bed_id, volume_cm3, logged_by)
    select label, bed_id, volume_cm3, {collector.account_id}
    from unnest({plan.new_slabs.values()}::text[], {bed_ids}::bigint[], {volumes}::bigint[])
      as sent (label, bed_id, volume_cm3)
    on conflict do nothing returning id, label
    """)
}

fn add_specimens(
  collector: Collector,
  edit tx: Tx,
  plan: field_sheet.Plan,
  slab_ids: Map<NameKey, Int>,
) -> List<Added> {
  on_slabs = plan.new_specimens.map((key, _) => slab_ids[plan.facts.slab_of[key]])
  tx.execute_all<Added>("""
    insert into {access.specimens_to_add(collector)} (label, slab_id, logged_by)
    select label, slab_id, {collector.account_id}
    from unnest({plan.new_specimens.values()}::text[], {on_slabs}::bigint[]) as sent (label, slab_id)
    on conflict do nothing returning id, label
    """)
}

// Both halves change in one statement, since neither may point at the other alone.
fn add_pairs(collector: Collector, edit tx: Tx, plan: field_sheet.Plan, ids: Map<NameKey, Int>) {
  var other_ids = Map<Int, Int>()
  for (half, other) in plan.new_pairs {
    other_ids[ids[half]] = ids[other]
    other_ids[ids[other]] = ids[half]
  }

  tx.execute("""
    update {access.specimens_to_edit(collector)} set other_half_id = {by_specimen(other_ids)}
    where id = any({other_ids.keys()})
    """)
}

// ## Identifications
data Revising is http.Query { replace: Bool = false }
data Identified is Json { identified: Int, replaced: Int }

fn identify_sheet(
  specialist: Specialist,
  edit tx: Tx,
  _: Only<Revising>,
  revising: Revising,
  body: http.Body,
) -> Identified {
  rows = identification_sheet.read(body.bytes).rows
  use_indexes(edit tx)
  labels = Spellings.read(edit tx, rows.map(row => identification_sheet.cell(row, :specimen)))
  names = Spellings.read(edit tx, rows.map(row => identification_sheet.cell(row, :taxon)))
  specimens = lookup.specimens(edit tx, labels)
  specimen_ids = Map.of(specimens, specimen => (specimen.key, specimen.id))
  taxon_ids = lookup.ids_by_name(edit tx, access.taxa(), names)
  entries = rows.map(row => identification_sheet.Entry {
    row: row.number,
    is_ragged: row.is_ragged,
    specimen: labels.referent(identification_sheet.cell(row, :specimen), specimen_ids),
    taxon: names.referent(identification_sheet.cell(row, :taxon), taxon_ids),
  })

  taxon_of = Map.of_pairs(
    specimens.filter_map(specimen => specimen.taxon_id.map(taxon_id => (specimen.id, taxon_id)))
  )
  plan = identification_sheet.plan(entries, taxon_of, revising.replace)
  if not plan.problems.is_empty() { fail spreadsheet.refusal(plan.problems) }

  set_taxa(specialist, edit tx, plan.changes)
  replaced = plan.changes.count((id, _) => taxon_of.has(id))
  Identified { identified: plan.changes.size - replaced, replaced }
}

// ## Both sheets
fn set_taxa(specialist: Specialist, edit tx: Tx, taxon_of: Map<Int, Int>) {
  tx.execute("""
    update {access.specimens_to_identify(specialist)}
    set taxon_id = {by_specimen(taxon_of)}, identified_by = {specialist.account_id}
    where id = any({taxon_of.keys()})
    """)
}

// Lookups, foreign keys and rules each run once for a row, so a plan that scans a table would do
// that 10,000 times. This rules out such plans, including those kept from when the table was small.
fn use_indexes(edit tx: Tx) {
  tx.execute("set local enable_seqscan = off")
  tx.execute("set local enable_hashjoin = off")
  tx.execute("set local enable_mergejoin = off")
  tx.execute("set local plan_cache_mode = force_custom_plan")
  tx.execute("set local jit = off")
}

// Each specimen's own value from a map of ids. An update through src/access can't join, and a JSON
// object is searched by its key, where an array would be scanned for each row.
fn by_specimen(values: Map<Int, Int>) -> sql.Fragment<Int> {
  """
    ((select jsonb_object_agg(sent.id, sent.value)
      from unnest({values.keys()}::bigint[], {values.values()}::bigint[]) as sent (id, value)
    ) ->> specimen.id::text)::bigint
    """
}
