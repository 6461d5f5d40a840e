// Decides which identifications a sheet changes, and which of its rows are bad. It uses no
// database.
import ./spreadsheet { Cell, Problem, Row, Sheet }

pub type Column = specimen | taxon

pub fn read(bytes: [u8]) -> Sheet {
  spreadsheet.read(bytes, Column.all.map(column => column.name))
}

pub fn cell(row: Row, column: Column) -> Str { row.cells[Int(column)] }

pub data Entry { row: Int, is_ragged: Bool, specimen: Cell, taxon: Cell }

// `changes` has each specimen's new taxon. None of it may be saved if there are problems.
pub data Plan { changes: Map<Int, Int>, problems: List<Problem> }

table Fault        | column: Column | reason: Str {
  unknown_specimen | :specimen      | "This has to be the label of a logged specimen."
  unknown_taxon    | :taxon         | "No taxon has that name."
  second_taxon     | :taxon         | "An earlier row gives this specimen a different taxon."
  would_replace    | :taxon         | "This specimen has another taxon. To change it, add replace=true."
}

spec fn asks_for(entries: [Entry], specimen: Int, taxon: Int) -> Bool {
  any entry in entries {
    entry.specimen is :id(named)
      and named == specimen
      and entry.taxon is :id(given)
      and given == taxon
  }
}

// `taxon_of` has the taxon of each specimen that's already identified.
pub fn plan(entries: [Entry], taxon_of: Map<Int, Int>, may_replace: Bool) -> Plan {
  // Each change is one that a row asks for, and none repeats what the specimen already has.
  claim every specimen, taxon in result.changes {
    asks_for(entries, specimen, taxon) and taxon_of.get(specimen) != taxon
  }

  // A sheet that's taken leaves each specimen as its rows say, so a second one has nothing to
  // change.
  claim if result.problems.is_empty() {
    every entry in entries {
      entry.specimen is :id(specimen)
        and (entry.taxon is :empty
          or (entry.taxon is :id(taxon)
            and (result.changes.get(specimen) else taxon_of.get(specimen)) == taxon))
    }
  }

  // No colleague's identification is undone without asking.
  claim if result.problems.is_empty() and not may_replace {
    every specimen, _ in result.changes { not taxon_of.has(specimen) }
  }

  var given = Map<Int, Int>(), problems = List<Problem>()
  for at, entry in entries {
    invariant if problems.is_empty() {
      every done in entries[..at] {
        if done.specimen is :id(specimen) and done.taxon is :id(taxon) {
          given.get(specimen) == taxon
        }
      }
    }

    if entry.is_ragged {
      problems.push(spreadsheet.ragged(entry.row))
    } else if give(edit given, entry, taxon_of, may_replace) is some(fault) {
      problems.push(Problem { row: entry.row, column: fault.column.name, error: fault.reason })
    }
  }

  given.retain((specimen, taxon) => taxon_of.get(specimen) != taxon)
  Plan { changes: given, problems }
}

fn give(
  edit given: Map<Int, Int>,
  entry: Entry,
  taxon_of: Map<Int, Int>,
  may_replace: Bool,
) -> Fault? {
  :id(specimen) = entry.specimen else return :unknown_specimen
  taxon = match entry.taxon {
    :empty => return none
    :unknown => return :unknown_taxon
    :id(id) => id
  }

  if given.get_or_insert(specimen, taxon) != taxon { return :second_taxon }
  if may_replace or (try taxon_of.get(specimen)) == taxon { none } else { :would_replace }
}
