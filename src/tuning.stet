// Keeps Postgres quick on a full sheet. Nothing here changes what a sheet does, and the scripts in
// test/ time the cases that need it.
import server/db { Tx }

// Lookups, foreign keys and rules each run once for a row, so a plan that scans a table would do
// that 10,000 times. This rules out such plans, including those kept from when the table was small.
pub fn use_indexes(edit tx: Tx) {
  tx.execute("set local enable_seqscan = off")
  tx.execute("set local enable_hashjoin = off")
  tx.execute("set local enable_mergejoin = off")
  tx.execute("set local plan_cache_mode = force_custom_plan")
  tx.execute("set local jit = off")
}

// Later statements and the database's rules look up each new record, by plans that suit its table's
// statistics. If those are from when the quarry had a slab or two, that takes minutes. It takes a
// fraction of a second to refresh them as each table grows, which is worth it for a sheet that adds
// this many slabs, specimens and pairs in all.
const many_additions = 50

pub fn after_adding_slabs(edit tx: Tx, additions: Int) {
  if additions >= many_additions { tx.execute("analyze slab (id, bed_id)") }
}

pub fn after_adding_specimens(edit tx: Tx, additions: Int) {
  if additions >= many_additions { tx.execute("analyze specimen (id, slab_id, other_half_id)") }
}
