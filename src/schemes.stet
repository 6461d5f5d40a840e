// A scheme is one researcher's way of merging beds. Anyone on the team can ask for a report under
// it, and it changes nothing else.
import error
import json { Json }
import sql { Row }
import server/db { Page, Tx }
import server/http { Created, SignedIn }
import server/row
import server/row_ids { Id }
import server/verbs { Verbs }
import ./access { Merges, Researcher, Schemes }
import ./beds
import ./fields { Name, Only, Paging }
import ./section { Merge }

pub fn add_routes(edit router: http.Router<Text>) {
  router.read("GET /schemes", list_schemes)
  router.change("POST /schemes", add_scheme)
  router.change("DELETE /schemes/:id", delete_scheme)
  router.query("GET /schemes/:id/merges", list_merges)
  router.change("POST /schemes/:id/merges", add_merge)
  router.change("DELETE /schemes/:id/merges/:merge_id", delete_merge)
}

data Scheme is Json, Row { id: Id<Schemes>, name: Text, author_id: Int }

fn find(edit tx: Tx, id: Int) -> Scheme? { tx.find<Scheme>(access.schemes(), id) }

// Everyone can see a scheme, so another's gets 403 and not 404.
fn check_is_author(researcher: Researcher, edit tx: Tx, id: Int) {
  if error.found(find(edit tx, id)).author_id != researcher.account_id {
    fail error.forbidden("Only its author can change a scheme.", code: "not_author")
  }
}

fn list_schemes(_: SignedIn<Text>, _: Only<Paging>, paging: Paging) -> Page<Scheme> {
  db.page<Scheme>(access.schemes(), "id", paging.page())
}

data NewScheme is Json { name: Name }

fn add_scheme(researcher: Researcher, edit tx: Tx, new: NewScheme) -> Created<Scheme> {
  Created(row.required(tx.execute_one<Scheme>("""
    insert into {access.own_schemes(researcher)} (name, author_id)
    values ({new.name}, {researcher.account_id}) returning *
    """)))
}

fn delete_scheme(researcher: Researcher, edit tx: Tx, id: Int) {
  check_is_author(researcher, edit tx, id)
  tx.must_change("delete from {access.own_schemes(researcher)} where id = {id}")
}

// A merge takes in its two end beds and all that lie between them.
data NewMerge is Json { name: Name, bottom_bed_id: Int, top_bed_id: Int }
data SavedMerge is Json, Row { id: Id<Merges>, name: Text, bottom_bed_id: Int, top_bed_id: Int }

// For a report, which names its scheme in the field `scheme_id`.
pub fn merges_of(edit tx: Tx, scheme_id: Int) -> List<Merge> {
  _ = error.check_field("scheme_id", find(edit tx, scheme_id), "isn't a scheme's id")
  saved = tx.all<SavedMerge>("select * from {access.merges()} where scheme_id = {scheme_id}")
  saved.map(merge => Merge {
    name: merge.name,
    bottom_bed_id: merge.bottom_bed_id,
    top_bed_id: merge.top_bed_id,
  })
}

fn list_merges(
  _: SignedIn<Text>,
  edit tx: Tx,
  id: Int,
  _: Only<Paging>,
  paging: Paging,
) -> Page<SavedMerge> {
  _ = error.found(find(edit tx, id))
  tx.page<SavedMerge>(access.merges().where("scheme_id = {id}"), "id", paging.page())
}

fn add_merge(researcher: Researcher, edit tx: Tx, id: Int, new: NewMerge) -> Created<SavedMerge> {
  check_is_author(researcher, edit tx, id)
  bottom = beds.named_in_field(edit tx, "bottom_bed_id", new.bottom_bed_id)
  top = beds.named_in_field(edit tx, "top_bed_id", new.top_bed_id)
  error.check(bottom.base_mm < top.base_mm, "The top bed has to be above the bottom one.")
  Created(row.required(tx.execute_one<SavedMerge>("""
    insert into {access.own_merges(researcher)} (scheme_id, name, bottom_bed_id, top_bed_id)
    values ({id}, {new.name}, {new.bottom_bed_id}, {new.top_bed_id}) returning *
    """)))
}

fn delete_merge(researcher: Researcher, edit tx: Tx, id: Int, merge_id: Int) {
  check_is_author(researcher, edit tx, id)
  tx.must_change(
    "delete from {access.own_merges(researcher)} where scheme_id = {id} and id = {merge_id}"
  )
}
