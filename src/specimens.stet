// Collectors log what they find on each slab, and specialists identify it. A fossil that split
// with the rock has a record for each half, and the two are paired.
import error
import json { Json }
import sql { Row }
import server/db { Page, Tx }
import server/http { Created, SignedIn }
import server/row
import server/row_ids { Id }
import server/verbs { Verbs }
import ./access { Collector, Specialist, Specimens }
import ./fields { Name, Only, Paging }
import ./slabs
import ./taxa

pub fn add_routes(edit router: http.Router<Text>) {
  router.read("GET /specimens", list_specimens)
  router.query("GET /specimens/:id", show_fossil)
  router.change("POST /specimens", add_specimen)
  router.change("PATCH /specimens/:id", correct_specimen)
  router.change("DELETE /specimens/:id", delete_specimen)
  router.change("PUT /specimens/:id/identification", identify)
  router.change("PUT /specimens/:id/other_half", set_other_half)
  router.change("DELETE /specimens/:id/other_half", separate_halves)
}

data Specimen is Row {
  id: Id<Specimens>,
  label: Text,
  slab_id: Int,
  other_half_id: Int?,
  logged_by: Int,
  taxon_id: Int?,
  identified_by: Int?,
}

Specimen is Json { writes_null = true }

data Filter is http.Query {
  slab_id: Int? = none,
  taxon_id: Int? = none,
  identified: Bool? = none,
  conflict: Bool? = none,
  label: Text? = none,
}

fn list_specimens(
  _: SignedIn<Text>,
  _: Only<Filter, Paging>,
  filter: Filter,
  paging: Paging,
) -> Page<Specimen> {
  var rows = access.specimens()
  if filter.slab_id is some(slab_id) { rows = rows.where("slab_id = {slab_id}") }
  if filter.taxon_id is some(taxon_id) { rows = rows.where("taxon_id = {taxon_id}") }
  if filter.identified is some(wanted) { rows = rows.where("(taxon_id is not null) = {wanted}") }
  if filter.conflict is some(wanted) { rows = rows.where(conflict_is(wanted)) }
  if filter.label is some(label) { rows = rows.where(fields.label_is<Specimens>(label)) }
  db.page<Specimen>(rows, "id", paging.page())
}

// Halves conflict if they have different taxa, and neither lies within the other. The JSON object
// serves as a set that Postgres builds just once, with a key for each taxon in use and each group
// that holds it. Climbing the tree for each pair of halves is too slow for millions of them.
fn conflict_is(wanted: Bool) -> sql.Where<Specimens> {
  """
    {wanted} = (other_half_id is not null and exists (
      select 1 from {access.specimens()} other
      where other.id = specimen.other_half_id and other.taxon_id <> specimen.taxon_id
        and not (
          with recursive held (taxon_id, group_id) as (
            select taxon.id, taxon.parent_id from {access.taxa()}
            where taxon.id in (select named.taxon_id from {access.specimens()} named)
            union all
            select held.taxon_id, taxon.parent_id
            from held join {access.taxa()} on taxon.id = held.group_id)
          select jsonb_object_agg(concat(held.taxon_id, ' in ', held.group_id), true) from held
        ) ?| array[
          concat(specimen.taxon_id, ' in ', other.taxon_id),
          concat(other.taxon_id, ' in ', specimen.taxon_id)]))
    """
}

fn find(edit tx: Tx, id: Int) -> Specimen? { tx.find<Specimen>(access.specimens(), id) }

// `counted_as` is the taxon that reports use for the whole fossil.
data Fossil { specimen: Specimen, other_half: Specimen?, counted_as: Int? }
Fossil is Json { writes_null = true }

fn show_fossil(_: SignedIn<Text>, edit tx: Tx, id: Int) -> Fossil {
  specimen = error.found(find(edit tx, id))
  other_id = specimen.other_half_id
    else return Fossil { counted_as: specimen.taxon_id, specimen, other_half: none }

  other = row.required(find(edit tx, other_id))
  lineage = taxa.taxonomy_of(taxa.all(edit tx)).counted_as(specimen.taxon_id, other.taxon_id)
  Fossil { specimen, other_half: other, counted_as: lineage.last() }
}

data NewSpecimen is Json { label: Name, slab_id: Int, other_half_id: Int? }

fn add_specimen(collector: Collector, edit tx: Tx, new: NewSpecimen) -> Created<Specimen> {
  slabs.check_field(edit tx, "slab_id", new.slab_id)
  added = row.required(tx.execute_one<Specimen>("""
    insert into {access.specimens_to_edit(collector)} (label, slab_id, logged_by)
    values ({new.label}, {new.slab_id}, {collector.account_id}) returning *
    """))

  other_half_id = new.other_half_id else return Created(added)
  Created(pair(collector, edit tx, added, other_half_id))
}

data Correction { label: Name?, slab_id: Int }
Correction is Json { null_is_none = false }

fn correct_specimen(
  collector: Collector,
  edit tx: Tx,
  id: Int,
  patch: http.Patch<Correction>,
) -> Specimen {
  specimens = access.specimens_to_edit(collector)
  before = error.found(find(edit tx, id))
  after = patch.applied_to(Correction { label: none, slab_id: before.slab_id })
  slabs.check_field(edit tx, "slab_id", after.slab_id)
  row.required(tx.execute_one<Specimen>("""
    update {specimens} set label = coalesce({after.label}, label), slab_id = {after.slab_id}
    where id = {id} returning *
    """))
}

// Its other half, if it has one, stays as a specimen by itself.
fn delete_specimen(collector: Collector, edit tx: Tx, id: Int) {
  separate_halves(collector, edit tx, id)
  tx.must_change("delete from {access.specimens_to_edit(collector)} where id = {id}")
}

// A null withdraws the identification. It has to be sent, so that an empty body can't erase one.
data Identification is Json { taxon_id: Int?? }

fn identify(specialist: Specialist, edit tx: Tx, id: Int, sent: Identification) -> Specimen {
  taxon_id = error.check_field("taxon_id", sent.taxon_id, "is needed")
  taxa.check_field(edit tx, "taxon_id", taxon_id)
  identified_by = taxon_id.map(_ => specialist.account_id)
  error.found(tx.execute_one<Specimen>("""
    update {access.specimens_to_identify(specialist)}
    set taxon_id = {taxon_id}, identified_by = {identified_by} where id = {id} returning *
    """))
}

data OtherHalf is Json { other_half_id: Int }

fn set_other_half(collector: Collector, edit tx: Tx, id: Int, sent: OtherHalf) -> Specimen {
  pair(collector, edit tx, error.found(find(edit tx, id)), sent.other_half_id)
}

// Each half keeps its own identification, so separating a mistaken pair loses nothing.
fn pair(collector: Collector, edit tx: Tx, half: Specimen, other_id: Int) -> Specimen {
  id = half.id.value
  if half.other_half_id == other_id { return half }

  error.check(other_id != id, "A specimen can't be its own other half.", code: "same_specimen")
  other = error.check_field("other_half_id", find(edit tx, other_id), "isn't a specimen's id")
  if half.other_half_id is not none or other.other_half_id is not none {
    fail error.conflict("One of those specimens already has another half.", code: "already_paired")
  }

  // Both rows change in one statement, since neither may point at the other alone.
  tx.must_change("""
    update {access.specimens_to_edit(collector)}
    set other_half_id = case id when {id} then {other_id} else {id} end
    where id in ({id}, {other_id})
    """)
  Specimen { ..half, other_half_id: other_id }
}

fn separate_halves(collector: Collector, edit tx: Tx, id: Int) {
  tx.must_change("""
    update {access.specimens_to_edit(collector)} set other_half_id = null
    where id = {id} or other_half_id = {id}
    """)
}
