// Collectors log what they find on each slab, and specialists identify it.
import error
import json { Json }
import sql { Row }
import server/db { Page, Tx }
import server/http { Created, SignedIn }
import server/row
import server/row_ids { Id }
import server/verbs { Verbs }
import ./access { Collector, Specialist, Specimens }
import ./fields { Name, Paging }
import ./slabs
import ./taxa

pub fn add_routes(edit router: http.Router<Text>) {
  router.read("GET /specimens", list_specimens)
  router.change("POST /specimens", add_specimen)
  router.change("PATCH /specimens/:id", correct_specimen)
  router.change("DELETE /specimens/:id", delete_specimen)
  router.change("PUT /specimens/:id/identification", identify)
}

data SpecimenFields is Json, Row { label: Name, slab_id: Int }

data Specimen is Row {
  id: Id<Specimens>,
  label: Text,
  slab_id: Int,
  logged_by: Int,
  taxon_id: Int?,
  identified_by: Int?,
}

Specimen is Json { writes_null = true }

data Filter is http.Query { slab_id: Int? = none, taxon_id: Int? = none, identified: Bool? = none }

fn list_specimens(_: SignedIn<Text>, filter: Filter, paging: Paging) -> Page<Specimen> {
  var rows = access.specimens()
  if filter.slab_id is some(slab_id) { rows = rows.where("slab_id = {slab_id}") }
  if filter.taxon_id is some(taxon_id) { rows = rows.where("taxon_id = {taxon_id}") }
  if filter.identified is some(wanted) { rows = rows.where("(taxon_id is not null) = {wanted}") }
  db.page<Specimen>(rows, "id", paging.page())
}

fn add_specimen(collector: Collector, edit tx: Tx, new: SpecimenFields) -> Created<Specimen> {
  slabs.check_field(edit tx, "slab_id", new.slab_id)
  Created(row.required(tx.execute_one<Specimen>("""
    insert into {access.specimens_to_edit(collector)} (label, slab_id, logged_by)
    values ({new.label}, {new.slab_id}, {collector.account_id}) returning *
    """)))
}

fn correct_specimen(
  collector: Collector,
  edit tx: Tx,
  id: Int,
  patch: http.Patch<SpecimenFields>,
) -> Specimen {
  specimens = access.specimens_to_edit(collector)
  before = error.found(tx.one<SpecimenFields>("select * from {specimens} where id = {id}"))
  after = patch.applied_to(before)
  slabs.check_field(edit tx, "slab_id", after.slab_id)
  row.required(tx.execute_one<Specimen>("""
    update {specimens} set label = {after.label}, slab_id = {after.slab_id}
    where id = {id} returning *
    """))
}

fn delete_specimen(collector: Collector, edit tx: Tx, id: Int) {
  tx.must_change("delete from {access.specimens_to_edit(collector)} where id = {id}")
}

// A null withdraws the identification. It has to be sent, so that an empty body can't erase one.
data Identification is Json { taxon_id: Int?? }

fn identify(specialist: Specialist, edit tx: Tx, id: Int, sent: Identification) -> Specimen {
  taxon_id = error.check_field("taxon_id", sent.taxon_id, "is needed")
  taxa.check_field(edit tx, "taxon_id", taxon_id)
  identified_by = taxon_id.map(_ => specialist.account_id)
  error.found(tx.execute_one<Specimen>("""
    update {access.specimens_to_identify(specialist)}
    set taxon_id = {taxon_id}, identified_by = {identified_by} where id = {id} returning *
    """))
}
