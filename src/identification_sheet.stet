// Decides which identifications a sheet changes, and which of its rows are bad. It uses no
// database.
import ./spreadsheet { Problem }

pub type Column = specimen | taxon

// What a cell refers to.
pub type Cell = empty | unknown | id(Int)

pub data Entry { row: Int, is_ragged: Bool, specimen: Cell, taxon: Cell }

// `changes` has each specimen's new taxon. None of it may be saved if there are problems.
pub data Plan { changes: Map<Int, Int>, problems: List<Problem> }

table Fault        | column: Column | reason: Str {
  unknown_specimen | :specimen      | "This has to be the label of a logged specimen."
  unknown_taxon    | :taxon         | "No taxon has that name."
  second_taxon     | :taxon         | "An earlier row gives this specimen a different taxon."
  would_replace    | :taxon         | "This specimen has another taxon. To change it, add replace=true."
}

// `taxon_of` has the taxon of each specimen that's already identified.
pub fn plan(entries: [Entry], taxon_of: Map<Int, Int>, may_replace: Bool) -> Plan {
  var given = Map<Int, Int>(), problems = List<Problem>()
  for entry in entries {
    if entry.is_ragged {
      problems.push(spreadsheet.ragged(entry.row))
    } else if give(edit given, entry, taxon_of, may_replace) is some(fault) {
      problems.push(Problem { row: entry.row, column: fault.column.name, error: fault.reason })
    }
  }

  given.retain((specimen, taxon) => taxon_of.get(specimen) != taxon)
  Plan { changes: given, problems }
}

fn give(
  edit given: Map<Int, Int>,
  entry: Entry,
  taxon_of: Map<Int, Int>,
  may_replace: Bool,
) -> Fault? {
  :id(specimen) = entry.specimen else return :unknown_specimen
  taxon = match entry.taxon {
    :empty => return none
    :unknown => return :unknown_taxon
    :id(id) => id
  }

  if given.get_or_insert(specimen, taxon) != taxon { return :second_taxon }
  if may_replace or (try taxon_of.get(specimen)) == taxon { none } else { :would_replace }
}
