// The beds of the quarry's section, each at its own range of heights.
import error
import json { Json }
import sql { Row }
import server/db { Tx }
import server/http { Created }
import server/row
import server/row_ids { Id }
import server/verbs { Verbs }
import ./access { Beds, Collector }
import ./fields { Name }

pub fn add_routes(edit router: http.Router<Text>) { router.change("POST /beds", add_bed) }

// Millimeters above the quarry's datum, or below it if negative.
type Height = Int where -10_000_000 <= it <= 10_000_000

data BedFields is Json { name: Name, base_mm: Height, top_mm: Height }
pub data Bed is Json, Row { id: Id<Beds>, name: Text, base_mm: Int, top_mm: Int }

fn add_bed(collector: Collector, edit tx: Tx, new: BedFields) -> Created<Bed> {
  error.check(new.base_mm < new.top_mm, "A bed's top has to be above its base.")
  Created(row.required(tx.execute_one<Bed>("""
    insert into {access.beds_to_edit(collector)} (name, base_mm, top_mm)
    values ({new.name}, {new.base_mm}, {new.top_mm}) returning *
    """)))
}
