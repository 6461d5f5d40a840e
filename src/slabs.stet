// The slabs that were split from each bed. Barren ones are logged too, since they're part of the
// rock that was searched.
import error
import json { Json }
import sql { Row }
import server/db { Page, Tx }
import server/http { Created, SignedIn }
import server/row
import server/row_ids { Id }
import server/verbs { Verbs }
import ./access { Collector, Slabs }
import ./beds
import ./fields { Name, Only, Paging }

pub fn add_routes(edit router: http.Router<Text>) {
  router.read("GET /slabs", list_slabs)
  router.change("POST /slabs", add_slab)
  router.change("PATCH /slabs/:id", correct_slab)
  router.change("DELETE /slabs/:id", delete_slab)
}

// Cubic centimeters, up to a thousand cubic meters.
pub type Volume = Int where 1 <= it <= 1_000_000_000

data NewSlab is Json { label: Name, bed_id: Int, volume_cm3: Volume }
data Slab is Json, Row { id: Id<Slabs>, label: Text, bed_id: Int, volume_cm3: Int, logged_by: Int }
data Filter is http.Query { bed_id: Int? = none, label: Text? = none }

// Refuses a request's field if it names a slab that doesn't exist.
pub fn check_field(edit tx: Tx, field: Str, id: Int) {
  _ = error.check_field(field, tx.find<Slab>(access.slabs(), id), "isn't a slab's id")
}

fn list_slabs(
  _: SignedIn<Text>,
  _: Only<Filter, Paging>,
  filter: Filter,
  paging: Paging,
) -> Page<Slab> {
  var rows = access.slabs()
  if filter.bed_id is some(bed_id) { rows = rows.where("bed_id = {bed_id}") }
  if filter.label is some(label) { rows = rows.where(fields.label_is<Slabs>(label)) }
  db.page<Slab>(rows, "id", paging.page())
}

fn add_slab(collector: Collector, edit tx: Tx, new: NewSlab) -> Created<Slab> {
  _ = beds.named_in_field(edit tx, "bed_id", new.bed_id)
  Created(row.required(tx.execute_one<Slab>("""
    insert into {access.slabs_to_edit(collector)} (label, bed_id, volume_cm3, logged_by)
    values ({new.label}, {new.bed_id}, {new.volume_cm3}, {collector.account_id}) returning *
    """)))
}

data Correction { label: Name?, bed_id: Int, volume_cm3: Volume }
Correction is Json { null_is_none = false }

fn correct_slab(collector: Collector, edit tx: Tx, id: Int, patch: http.Patch<Correction>) -> Slab {
  slabs = access.slabs_to_edit(collector)
  Slab { bed_id, volume_cm3, .. } = error.found(tx.find<Slab>(slabs, id))
  slab = patch.applied_to(Correction { label: none, bed_id, volume_cm3 })
  _ = beds.named_in_field(edit tx, "bed_id", slab.bed_id)
  row.required(tx.execute_one<Slab>("""
    update {slabs}
    set label = coalesce({slab.label}, label), bed_id = {slab.bed_id}, volume_cm3 = {slab.volume_cm3}
    where id = {id} returning *
    """))
}

fn delete_slab(collector: Collector, edit tx: Tx, id: Int) {
  tx.must_change("delete from {access.slabs_to_edit(collector)} where id = {id}")
}
