fn one_taxon() -> Taxonomy {
  var parents = Map<Int, Int?>()
  parents[1] = none
  Taxonomy(parents)
}

// Ids fall as the beds rise, so nothing can go by their order. Each bed has a bit of its own in the
// volume and the count.
fn stack(size: Int) -> List<DugBed> {
  List.filled_by(size, at => DugBed {
    id: 100 - at,
    name: "Bed {at}",
    base_mm: 10 * at,
    top_mm: 10 * at + 5,
    volume_cm3: 1 << at,
    lots: [Lot { taxon_id: 1, other_taxon_id: none, fossils: 1 << at }],
  })
}

type Lengths = List<RunLength> where it.size <= 8
type RunLength = Int where 1 <= it <= 4

test "any runs of beds can be merged, in whatever order they're listed" (lengths: Lengths) {
  beds = stack(lengths.sum())
  starts = List.filled_by(lengths.size, run => lengths[..run].sum())
  var merges = List<Merge>()
  for run, length in reverse lengths {
    if length == 1 { continue }
    (bottom, top) = (beds[starts[run]], beds[starts[run] + length - 1])
    merges.push(Merge { name: "Run {run}", bottom_bed_id: bottom.id, top_bed_id: top.id })
  }

  units = divide(beds, merges, one_taxon())
  expect units.map(unit => unit.bed_ids.size) == lengths.map(length => Int(length))
  for run, unit in units {
    (start, end) = (starts[run], starts[run] + lengths[run])
    expect unit.name == if lengths[run] == 1 { "Bed {start}" } else { "Run {run}" }
    expect unit.base_mm == 10 * start and unit.top_mm == 10 * end - 5
    expect unit.volume_cm3 == (1 << end) - (1 << start)
    expect unit.community.identified == unit.volume_cm3 and unit.community.species() == 1
  }
}
