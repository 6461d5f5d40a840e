// The names that specimens can be given: species, and the ever broader groups that hold them.
import error
import json { Json }
import sql { Row }
import server/db { Page, Tx }
import server/http { Created, SignedIn }
import server/row
import server/row_ids { Id }
import server/verbs { Verbs }
import ./access { Specialist, Taxa }
import ./fields { Name, Only, Paging }
import ./taxonomy { Taxonomy }

pub fn add_routes(edit router: http.Router<Text>) {
  router.read("GET /taxa", list_taxa)
  router.change("POST /taxa", add_taxon)
  router.change("PATCH /taxa/:id", revise_taxon)
  router.change("DELETE /taxa/:id", delete_taxon)
}

// The database makes each parent's rank broader than its child's, so no group can contain itself.
pub type Rank = kingdom | phylum | subphylum | class | order | family | genus | species
pub Rank is Json
pub Rank is Row

data NewTaxon is Json { name: Name, rank: Rank, parent_id: Int? }
pub data Taxon is Row { id: Id<Taxa>, name: Text, rank: Rank, parent_id: Int? }
pub Taxon is Json { writes_null = true }

// Refuses a request's field if it names a taxon that doesn't exist.
pub fn check_field(edit tx: Tx, field: Str, taxon_id: Int?) {
  id = taxon_id else return
  _ = error.check_field(field, tx.find<Taxon>(access.taxa(), id), "isn't a taxon's id")
}

pub fn all(edit tx: Tx) -> List<Taxon> { tx.all<Taxon>("select * from {access.taxa()}") }

pub fn taxonomy_of(taxa: [Taxon]) -> Taxonomy {
  Taxonomy(Map.of(taxa, taxon => (taxon.id.value, taxon.parent_id)))
}

// The ids of those whose rank is above species, whether or not they have members.
pub fn groups_among(taxa: [Taxon]) -> Set<Int> {
  Set.of(taxa.filter(taxon => taxon.rank != :species).map(taxon => taxon.id.value))
}

fn list_taxa(_: SignedIn<Text>, _: Only<Paging>, paging: Paging) -> Page<Taxon> {
  db.page<Taxon>(access.taxa(), "id", paging.page())
}

fn add_taxon(specialist: Specialist, edit tx: Tx, new: NewTaxon) -> Created<Taxon> {
  check_field(edit tx, "parent_id", new.parent_id)
  Created(row.required(tx.execute_one<Taxon>("""
    insert into {access.taxa_to_edit(specialist)} (name, rank, parent_id)
    values ({new.name}, {new.rank}, {new.parent_id}) returning *
    """)))
}

// Only the parent may be sent as null.
data Revision { name: Name?, rank: Rank, parent_id: Int?? }
Revision is Json { null_is_none = false }

fn revise_taxon(
  specialist: Specialist,
  edit tx: Tx,
  id: Int,
  patch: http.Patch<Revision>,
) -> Taxon {
  taxa = access.taxa_to_edit(specialist)
  before = error.found(tx.find<Taxon>(taxa, id))
  after =
    patch.applied_to(Revision { name: none, rank: before.rank, parent_id: some(before.parent_id) })
  parent_id: Int? = after.parent_id else none
  check_field(edit tx, "parent_id", parent_id)
  row.required(tx.execute_one<Taxon>("""
    update {taxa}
    set name = coalesce({after.name}, name), rank = {after.rank}, parent_id = {parent_id}
    where id = {id} returning *
    """))
}

fn delete_taxon(specialist: Specialist, edit tx: Tx, id: Int) {
  tx.must_change("delete from {access.taxa_to_edit(specialist)} where id = {id}")
}
