// The beds of the quarry's section, each at its own range of heights.
import error
import json { Json }
import sql { Row }
import server/db { Page, Tx }
import server/http { Created, SignedIn }
import server/row
import server/row_ids { Id }
import server/verbs { Verbs }
import ./access { Beds, Collector }
import ./fields { Name, Only, Paging }

pub fn add_routes(edit router: http.Router<Text>) {
  router.read("GET /beds", list_beds)
  router.change("POST /beds", add_bed)
  router.change("PATCH /beds/:id", correct_bed)
  router.change("DELETE /beds/:id", delete_bed)
}

// Millimeters above the quarry's datum, or below it if negative.
type Height = Int where -10_000_000 <= it <= 10_000_000

data BedFields is Json, Row { name: Name, base_mm: Height, top_mm: Height }
pub data Bed is Json, Row { id: Id<Beds>, name: Text, base_mm: Int, top_mm: Int }

fn BedFields.check(self) {
  error.check(@base_mm < @top_mm, "A bed's top has to be above its base.", code: "no_thickness")
}

// Returns the bed that a request's field names, or refuses that field.
pub fn named_in_field(edit tx: Tx, field: Str, id: Int) -> Bed {
  error.check_field(field, tx.find<Bed>(access.beds(), id), "isn't a bed's id")
}

// From the bottom of the section up.
fn list_beds(_: SignedIn<Text>, _: Only<Paging>, paging: Paging) -> Page<Bed> {
  db.page<Bed>(access.beds(), "base_mm, id", paging.page())
}

fn add_bed(collector: Collector, edit tx: Tx, new: BedFields) -> Created<Bed> {
  new.check()
  Created(row.required(tx.execute_one<Bed>("""
    insert into {access.beds_to_edit(collector)} (name, base_mm, top_mm)
    values ({new.name}, {new.base_mm}, {new.top_mm}) returning *
    """)))
}

fn correct_bed(collector: Collector, edit tx: Tx, id: Int, patch: http.Patch<BedFields>) -> Bed {
  beds = access.beds_to_edit(collector)
  bed = patch.applied_to(error.found(tx.one<BedFields>("select * from {beds} where id = {id}")))
  bed.check()
  row.required(tx.execute_one<Bed>("""
    update {beds} set name = {bed.name}, base_mm = {bed.base_mm}, top_mm = {bed.top_mm}
    where id = {id} returning *
    """))
}

fn delete_bed(collector: Collector, edit tx: Tx, id: Int) {
  tx.must_change("delete from {access.beds_to_edit(collector)} where id = {id}")
}
