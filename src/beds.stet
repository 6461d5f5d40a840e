// The beds of the quarry's section, each at its own range of heights.
import error
import json { Json }
import sql { Row }
import server/db { Page, Tx }
import server/http { Created, SignedIn }
import server/row
import server/row_ids { Id }
import server/verbs { Verbs }
import ./access { Beds, Collector }
import ./fields { Name, Only, Paging }

pub fn add_routes(edit router: http.Router<Text>) {
  router.read("GET /beds", list_beds)
  router.change("POST /beds", add_bed)
  router.change("PATCH /beds/:id", correct_bed)
  router.change("DELETE /beds/:id", delete_bed)
}

// Millimeters above the quarry's datum, or below it if negative.
type Height = Int where -10_000_000 <= it <= 10_000_000

data NewBed is Json { name: Name, base_mm: Height, top_mm: Height }
pub data Bed is Json, Row { id: Id<Beds>, name: Text, base_mm: Int, top_mm: Int }

fn check_thickness(base_mm: Height, top_mm: Height) {
  error.check(base_mm < top_mm, "A bed's top has to be above its base.", code: "no_thickness")
}

// Returns the bed that a request's field names, or refuses that field.
pub fn named_in_field(edit tx: Tx, field: Str, id: Int) -> Bed {
  error.check_field(field, tx.find<Bed>(access.beds(), id), "isn't a bed's id")
}

// From the bottom of the section up.
fn list_beds(_: SignedIn<Text>, _: Only<Paging>, paging: Paging) -> Page<Bed> {
  db.page<Bed>(access.beds(), "base_mm, id", paging.page())
}

fn add_bed(collector: Collector, edit tx: Tx, new: NewBed) -> Created<Bed> {
  check_thickness(new.base_mm, new.top_mm)
  Created(row.required(tx.execute_one<Bed>("""
    insert into {access.beds_to_edit(collector)} (name, base_mm, top_mm)
    values ({new.name}, {new.base_mm}, {new.top_mm}) returning *
    """)))
}

data Correction { name: Name?, base_mm: Height, top_mm: Height }
Correction is Json { null_is_none = false }

fn correct_bed(collector: Collector, edit tx: Tx, id: Int, patch: http.Patch<Correction>) -> Bed {
  beds = access.beds_to_edit(collector)
  Bed { base_mm, top_mm, .. } = error.found(tx.find<Bed>(beds, id))
  bed = patch.applied_to(Correction { name: none, base_mm, top_mm })
  check_thickness(bed.base_mm, bed.top_mm)
  row.required(tx.execute_one<Bed>("""
    update {beds}
    set name = coalesce({bed.name}, name), base_mm = {bed.base_mm}, top_mm = {bed.top_mm}
    where id = {id} returning *
    """))
}

fn delete_bed(collector: Collector, edit tx: Tx, id: Int) {
  tx.must_change("delete from {access.beds_to_edit(collector)} where id = {id}")
}
