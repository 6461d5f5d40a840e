// Who is calling, and which rows they may reach. The whole team reads everything. To write to a
// table, a handler has to get it from a function here, by showing the role that it takes.

import error
import json { Json }
import keys
import sql { Row }
import server/auth
import server/db { Tx }
import server/http { SignedIn, Staff }
import server/row_ids
import server/tables
import server/verbs

// ## Signing in
// The library ranks callers by a number. Only the administrator, who has no account, is staff.
pub const admin_rank = 1
const member_rank = 0
const admin_id: Str = "admin"

data TokenOwner is Row { id: Int }

// The administrator's token is a setting. Every other is stored, as its hash.
pub fn sign_in(request: http.SignInRequest, admin_token: keys.Key) -> auth.SignIn<Text> {
  proof = auth.verify_key("ADMIN_TOKEN", request.bearer(), admin_token) catch e {
    return auth.key_unavailable(e)
  }

  if proof is not none {
    return auth.by_proof_lookup(proof, _ => :found(copy admin_id, admin_rank))
  }

  auth.by_hash(request.bearer(), hash => {
    owner = Accounts.whole().find_by_token<TokenOwner>("token_hash", hash) else return :unknown
    :found("{owner.id}", member_rank)
  })
}

// ## Roles
// No role includes another, and one person may have several.
pub type Role = collector | specialist | researcher
pub Role is Json
pub Role is Row

data Member is Row { id: Int, roles: List<Role> }

// Returns the caller's account, or refuses them. Roles are read in the request's own transaction,
// so one that's taken away stops working at once.
fn require_role(edit tx: Tx, caller: SignedIn<Text>, role: Role) -> Member {
  if caller.id != admin_id {
    member = tx.one<Member>("select id, roles from {Accounts.readable(caller.owner())}")
    if member is some(found) and found.roles.has(role) { return found }
  }

  fail error.forbidden("Your account doesn't have the role that this takes.", code: "needs_role")
}

pub check Collector { pub account_id: Int, is_specialist: Bool = false }

pub Collector is verbs.Caller<Text> {
  checks = ["collector"]
  fn admit(take by: SignedIn<Text>, _: (), edit tx: Tx) -> Collector {
    member = require_role(edit tx, by, :collector)
    Collector { account_id: member.id, is_specialist: member.roles.has(:specialist) }
  }
}

pub check Specialist { pub account_id: Int }

pub Specialist is verbs.Caller<Text> {
  checks = ["specialist"]
  fn admit(take by: SignedIn<Text>, _: (), edit tx: Tx) -> Specialist {
    Specialist { account_id: require_role(edit tx, by, :specialist).id }
  }
}

// For a request that does the work of both roles.
pub fn Collector.as_specialist(self) -> Specialist {
  if not @is_specialist {
    fail error.forbidden("Only a specialist can give a specimen a taxon.", code: "needs_role")
  }

  Specialist { account_id: @account_id }
}

pub check Researcher { pub account_id: Int }

pub Researcher is verbs.Caller<Text> {
  checks = ["researcher"]
  fn admit(take by: SignedIn<Text>, _: (), edit tx: Tx) -> Researcher {
    Researcher { account_id: require_role(edit tx, by, :researcher).id }
  }
}

// ## Functions
// The only one of the database's own functions that a statement may call. It reads no table.
pub const callable = tables.views_and_functions(["name_key"])

pub fn allow_callable() { tables.any_views_and_functions() }

// ## Accounts
pub type Accounts {}

Accounts is tables.OfMember {
  name = "account"
  member_column = "id"
}

pub Accounts is row_ids.Table {
  Key = Int
  fn column() -> row_ids.Column { Accounts.whole().ids_in("id") }
}

pub fn accounts_for_staff(staff: Staff<Text>) -> sql.Writable<Accounts, sql.Everyone> {
  Accounts.whole().for_staff(staff)
}

// ## Beds
pub type Beds {}
Beds is tables.Shared { name = "bed" }

pub Beds is row_ids.Table {
  Key = Int
  fn column() -> row_ids.Column { Beds.whole().ids_in("id") }
}

pub fn beds() -> sql.Rows<Beds> { Beds.rows().read_only() }
pub fn beds_to_edit(_: Collector) -> sql.Writable<Beds, sql.Everyone> { Beds.rows() }

// ## Slabs
pub type Slabs {}
Slabs is tables.Shared { name = "slab" }

pub Slabs is row_ids.Table {
  Key = Int
  fn column() -> row_ids.Column { Slabs.whole().ids_in("id") }
}

pub fn slabs() -> sql.Rows<Slabs> { Slabs.rows().read_only() }
pub fn slabs_to_edit(_: Collector) -> sql.Writable<Slabs, sql.Everyone> { Slabs.rows() }

// ## Taxa
pub type Taxa {}
Taxa is tables.Shared { name = "taxon" }

pub Taxa is row_ids.Table {
  Key = Int
  fn column() -> row_ids.Column { Taxa.whole().ids_in("id") }
}

pub fn taxa() -> sql.Rows<Taxa> { Taxa.rows().read_only() }
pub fn taxa_to_edit(_: Specialist) -> sql.Writable<Taxa, sql.Everyone> { Taxa.rows() }

// ## Specimens
pub type Specimens {}
Specimens is tables.Shared { name = "specimen" }

pub Specimens is row_ids.Table {
  Key = Int
  fn column() -> row_ids.Column { Specimens.whole().ids_in("id") }
}

pub fn specimens() -> sql.Rows<Specimens> { Specimens.rows().read_only() }

// Two roles write to this table, and a write fails with 403 if it changes the other's columns. Each
// subquery sees the row as it was before the write, and finds nothing for a new one.
pub fn specimens_to_edit(_: Collector) -> sql.Writable<Specimens, sql.Everyone> {
  Specimens.rows().restrict_to("true", after_write: """
    taxon_id is not distinct from
      (select was.taxon_id from {specimens()} was where was.id = specimen.id)
    and identified_by is not distinct from
      (select was.identified_by from {specimens()} was where was.id = specimen.id)
    """)
}

// The same rule for new rows alone. It needs no subquery, which would be planned before a sheet has
// filled the table.
pub fn specimens_to_add(_: Collector) -> sql.Writable<Specimens, sql.Everyone> {
  Specimens.rows().restrict_to("false", after_write: "taxon_id is null and identified_by is null")
}

pub fn specimens_to_identify(_: Specialist) -> sql.Writable<Specimens, sql.Everyone> {
  Specimens.rows().restrict_to("true", after_write: """
    exists (
      select 1 from {specimens()} was
      where was.id = specimen.id
        and (was.label, was.slab_id, was.other_half_id, was.logged_by) is not distinct from
          (specimen.label, specimen.slab_id, specimen.other_half_id, specimen.logged_by))
    """)
}

// ## Earlier labels
// Only the database writes these, as a label is corrected.
pub type EarlierSlabLabels {}
EarlierSlabLabels is tables.Shared { name = "earlier_slab_label" }

pub fn earlier_slab_labels() -> sql.Rows<EarlierSlabLabels> { EarlierSlabLabels.rows().read_only() }

pub type EarlierSpecimenLabels {}
EarlierSpecimenLabels is tables.Shared { name = "earlier_specimen_label" }

pub fn earlier_specimen_labels() -> sql.Rows<EarlierSpecimenLabels> {
  EarlierSpecimenLabels.rows().read_only()
}

// ## Schemes
pub type Schemes {}
Schemes is tables.Shared { name = "scheme" }

pub Schemes is row_ids.Table {
  Key = Int
  fn column() -> row_ids.Column { Schemes.whole().ids_in("id") }
}

pub fn schemes() -> sql.Rows<Schemes> { Schemes.rows().read_only() }

pub fn own_schemes(researcher: Researcher) -> sql.Writable<Schemes, sql.Everyone> {
  Schemes.rows().restrict_to("author_id = {researcher.account_id}")
}

// ## Merges
pub type Merges {}
Merges is tables.Shared { name = "bed_merge" }

pub Merges is row_ids.Table {
  Key = Int
  fn column() -> row_ids.Column { Merges.whole().ids_in("id") }
}

pub fn merges() -> sql.Rows<Merges> { Merges.rows().read_only() }

pub fn own_merges(researcher: Researcher) -> sql.Writable<Merges, sql.Everyone> {
  Merges.rows().restrict_to("scheme_id in (select scheme.id from {own_schemes(researcher)})")
}
