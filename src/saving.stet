// Saves what a sheet's plan has decided, in one statement for each kind of change.
import sql { Row }
import server/db { Tx }
import ./access { Collector, Specialist }
import ./field_sheet { Plan }
import ./fields { NameKey }
import ./tuning

// A plan knows each record by its label's key, and the tables refer to it by its id.
pub data Ids { slabs: Map<NameKey, Int>, specimens: Map<NameKey, Int> }

// ## Slabs, specimens and pairs
// `ids` begins with those of the logged records, and gains the new ones.
pub fn add_records(collector: Collector, edit tx: Tx, plan: Plan, edit ids: Ids) {
  additions = plan.new_slabs.size + plan.new_specimens.size + plan.new_pairs.size
  add_slabs(collector, edit tx, plan, edit ids)
  tuning.after_adding_slabs(edit tx, additions)
  add_specimens(collector, edit tx, plan, edit ids)
  tuning.after_adding_specimens(edit tx, additions)
  add_pairs(collector, edit tx, plan, ids)
}

// If another request logs one of these labels meanwhile, `on conflict` has the whole transaction
// run again, so that the plan sees it. Nothing is skipped. A plain insert would fail with 409.
data Added is Row { id: Int, label: Text }

fn add_slabs(collector: Collector, edit tx: Tx, plan: Plan, edit ids: Ids) {
  bed_ids = plan.new_slabs.map((key, _) => plan.facts.bed_of[key])
  volumes = plan.new_slabs.map((key, _) => plan.facts.volume_of[key])
  added = tx.execute_all<Added>("""
    insert into {access.slabs_to_edit(collector)} (label, bed_id, volume_cm3, logged_by)
    select label, bed_id, volume_cm3, {collector.account_id}
    from unnest({plan.new_slabs.values()}::text[], {bed_ids}::bigint[], {volumes}::bigint[])
      as sent (label, bed_id, volume_cm3)
    on conflict do nothing returning id, label
    """)
  keep_ids(edit ids.slabs, added, plan.new_slabs)
}

fn add_specimens(collector: Collector, edit tx: Tx, plan: Plan, edit ids: Ids) {
  on_slabs = plan.new_specimens.map((key, _) => ids.slabs[plan.facts.slab_of[key]])
  added = tx.execute_all<Added>("""
    insert into {access.specimens_to_add(collector)} (label, slab_id, logged_by)
    select label, slab_id, {collector.account_id}
    from unnest({plan.new_specimens.values()}::text[], {on_slabs}::bigint[]) as sent (label, slab_id)
    on conflict do nothing returning id, label
    """)
  keep_ids(edit ids.specimens, added, plan.new_specimens)
}

fn keep_ids(edit ids: Map<NameKey, Int>, added: [Added], labels: Map<NameKey, Text>) {
  key_of = Map.of_pairs(labels.map((key, label) => (label, key)))
  for record in added { ids[key_of[record.label]] = record.id }
}

// Both halves change in one statement, since neither may point at the other alone.
fn add_pairs(collector: Collector, edit tx: Tx, plan: Plan, ids: Ids) {
  var other_ids = Map<Int, Int>()
  for (half, other) in plan.new_pairs {
    other_ids[ids.specimens[half]] = ids.specimens[other]
    other_ids[ids.specimens[other]] = ids.specimens[half]
  }

  tx.execute("""
    update {access.specimens_to_edit(collector)} set other_half_id = {by_specimen(other_ids)}
    where id = any({other_ids.keys()})
    """)
}

// ## Identifications
pub fn add_identifications(specialist: Specialist, edit tx: Tx, plan: Plan, ids: Ids) {
  named = plan.new_identifications.map((key, taxon_id) => (ids.specimens[key], taxon_id))
  set_taxa(specialist, edit tx, Map.of_pairs(named))
}

pub fn set_taxa(specialist: Specialist, edit tx: Tx, taxon_of: Map<Int, Int>) {
  tx.execute("""
    update {access.specimens_to_identify(specialist)}
    set taxon_id = {by_specimen(taxon_of)}, identified_by = {specialist.account_id}
    where id = any({taxon_of.keys()})
    """)
}

// Each specimen's own value from a map of ids. An update through src/access can't join, and a JSON
// object is searched by its key, where an array would be scanned for each row.
fn by_specimen(values: Map<Int, Int>) -> sql.Fragment<Int> {
  """
    ((select jsonb_object_agg(sent.id, sent.value)
      from unnest({values.keys()}::bigint[], {values.values()}::bigint[]) as sent (id, value)
    ) ->> specimen.id::text)::bigint
    """
}
