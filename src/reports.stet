// The reports. Each reads one snapshot of the database, and then does its sums in `compute`, so
// that a large quarry doesn't hold up other requests.
import format { Flat }
import json { Json }
import server/db { Tx }
import server/http { SignedIn }
import server/verbs { Verbs }
import ./census { Census }
import ./community { specimens_in }
import ./fields { Only }
import ./ranking
import ./rarefaction { SampleSize, Species }
import ./section { Density, Unit, per_cubic_meter }
import ./taxa { Rank, Taxon }
import ./turnover { Boundary, Share }

pub fn add_routes(edit router: http.Router<Text>) {
  router.query("GET /reports/abundance", report_abundance)
  router.query("GET /reports/diversity", report_diversity)
  router.query("GET /reports/turnover", report_turnover)
}

// Without a scheme, each bed is a unit by itself.
data View is http.Query { scheme_id: Int? = none }

data Heading is Json { name: Text, bed_ids: List<Int>, base_mm: Int, top_mm: Int }

spec fn Heading.is_of(self, unit: Unit) -> Bool {
  @name == unit.name
    and @bed_ids == unit.bed_ids
    and @base_mm == unit.base_mm
    and @top_mm == unit.top_mm
}

fn heading(unit: Unit) -> Heading {
  Heading { name: unit.name, bed_ids: unit.bed_ids, base_mm: unit.base_mm, top_mm: unit.top_mm }
}

// ## Abundance
data AbundanceReport is Json { units: List<UnitAbundance> }

data UnitAbundance {
  heading: Flat<Heading>,
  volume_cm3: Int,
  specimens: Int,
  unidentified: Int,
  per_m3: Density?,
  taxa: List<TaxonAbundance>,
}

UnitAbundance is Json { writes_null = true }

// A group's specimens include those of its members.
data TaxonAbundance { taxon_id: Int, name: Text, rank: Rank, specimens: Int, per_m3: Density? }

fn report_abundance(
  _: SignedIn<Text>,
  edit tx: Tx,
  request: http.Request,
  _: Only<View>,
  view: View,
) -> AbundanceReport {
  census = Census.read(edit tx, view.scheme_id)
  request.compute(() => {
    taxa = Map.of(census.taxa, taxon => (taxon.id.value, taxon))
    AbundanceReport { units: census.units().map(unit => abundance(unit, taxa)) }
  })
}

fn abundance(unit: Unit, taxa: Map<Int, Taxon>) -> UnitAbundance {
  claim result.heading.value.is_of(unit) and result.volume_cm3 == unit.volume_cm3
  claim result.specimens == unit.community.identified + unit.community.unidentified
    and result.unidentified == unit.community.unidentified
    and result.per_m3 == per_cubic_meter(result.specimens, unit.volume_cm3)

  // It lists the unit's taxa, each with its members, against all of the rock.
  claim is_permutation(result.taxa.map(row => row.taxon_id), unit.community.tallies.keys())
  claim every row in result.taxa {
    row.specimens == specimens_in(unit.community.tallies, row.taxon_id)
      and row.per_m3 == per_cubic_meter(row.specimens, unit.volume_cm3)
  }

  claim every row in result.taxa {
    taxa.get(row.taxon_id) is some(taxon) and row.name == taxon.name and row.rank == taxon.rank
  }

  var found = unit.community.tallies.map((id, tally) => TaxonAbundance {
    taxon_id: id,
    name: taxa[id].name,
    rank: taxa[id].rank,
    specimens: tally.specimens(),
    per_m3: per_cubic_meter(tally.specimens(), unit.volume_cm3),
  })

  found.sort_by(taxon => (-taxon.specimens, Int(taxon.rank), taxon.taxon_id))
  UnitAbundance {
    heading: Flat(heading(unit)),
    volume_cm3: unit.volume_cm3,
    specimens: unit.community.specimens(),
    unidentified: unit.community.unidentified,
    per_m3: per_cubic_meter(unit.community.specimens(), unit.volume_cm3),
    taxa: found,
  }
}

// ## What diversity and turnover share
data Comparison is http.Query { sample_size: SampleSize }

// `vague` is how many of the identified fossils count as a group, and not as a species.
data UnitCounts { heading: Flat<Heading>, identified: Int, vague: Int, unidentified: Int }

spec fn UnitCounts.is_of(self, unit: Unit, groups: Set<Int>) -> Bool {
  @heading.value.is_of(unit)
    and @identified == unit.community.identified
    and @vague == unit.community.named_as(groups)
    and 0 <= @vague <= @identified
    and @unidentified == unit.community.unidentified
}

fn counts(unit: Unit, groups: Set<Int>) -> UnitCounts {
  UnitCounts {
    heading: Flat(heading(unit)),
    identified: unit.community.identified,
    vague: unit.community.named_as(groups),
    unidentified: unit.community.unidentified,
  }
}

// ## Diversity
data DiversityReport is Json { sample_size: Int, units: List<UnitDiversity> }

data UnitDiversity {
  counts: Flat<UnitCounts>,
  observed_species: Int,
  expected_species: Species?,
  rank: Int?,
}

UnitDiversity is Json { writes_null = true }

fn report_diversity(
  _: SignedIn<Text>,
  edit tx: Tx,
  request: http.Request,
  _: Only<View, Comparison>,
  view: View,
  wanted: Comparison,
) -> DiversityReport {
  census = Census.read(edit tx, view.scheme_id)
  request.compute(
    () => diversity(census.units(), taxa.groups_among(census.taxa), wanted.sample_size)
  )
}

fn diversity(units: [Unit], groups: Set<Int>, sample_size: SampleSize) -> DiversityReport {
  claim result.sample_size == sample_size and result.units.size == units.size
  claim every at, row in result.units {
    row.counts.value.is_of(units[at], groups)
      and row.observed_species == units[at].community.species()
      and row.expected_species == rarefaction.expected_species(units[at].community, sample_size)
      and row.rank == ranking.standings(units, sample_size)[at]?.rank
  }

  claim every row in result.units {
    (row.rank is none) == (row.counts.value.identified < result.sample_size)
  }

  standings = ranking.standings(units, sample_size)
  DiversityReport {
    sample_size,
    units: List.filled_by(units.size, at => UnitDiversity {
      counts: Flat(counts(units[at], groups)),
      observed_species: units[at].community.species(),
      expected_species: standings[at]?.species,
      rank: standings[at]?.rank,
    }),
  }
}

// ## Turnover
data TurnoverReport is Json { sample_size: Int, changes: List<Change> }

data Change {
  lower: UnitCounts,
  upper: UnitCounts,
  skipped: List<UnitCounts>,
  dissimilarity: Share,
  by_chance: Share,
  beyond_chance: Share,
}

fn report_turnover(
  _: SignedIn<Text>,
  edit tx: Tx,
  request: http.Request,
  _: Only<View, Comparison>,
  view: View,
  wanted: Comparison,
) -> TurnoverReport {
  census = Census.read(edit tx, view.scheme_id)
  request.compute(() => changes(census.units(), taxa.groups_among(census.taxa), wanted.sample_size))
}

fn changes(units: [Unit], groups: Set<Int>, sample_size: SampleSize) -> TurnoverReport {
  proved require section.are_classified_alike(units)

  spec boundaries = turnover.boundaries(units, sample_size)
  claim result.sample_size == sample_size and result.changes.size == boundaries.size
  claim every at, change in result.changes {
    Boundary { lower, upper, dissimilarity, by_chance, beyond_chance } = boundaries[at]
    change.lower.is_of(units[lower], groups)
      and change.upper.is_of(units[upper], groups)
      and change.dissimilarity == dissimilarity
      and change.by_chance == by_chance
      and change.beyond_chance == beyond_chance
      and change.skipped.size == upper - lower - 1
      and every gap, skipped in change.skipped { skipped.is_of(units[lower + 1 + gap], groups) }
  }

  // Allowing for chance never invents a change, and never lets a lesser one come first.
  claim every change in result.changes { 0.0 <= change.beyond_chance <= change.dissimilarity }
  claim every later in 0..result.changes.size {
    every earlier in 0..later {
      result.changes[earlier].beyond_chance >= result.changes[later].beyond_chance
    }
  }

  TurnoverReport {
    sample_size,
    changes: turnover.boundaries(units, sample_size).map(boundary => Change {
      lower: counts(units[boundary.lower], groups),
      upper: counts(units[boundary.upper], groups),
      skipped: units[boundary.lower + 1..boundary.upper].map(unit => counts(unit, groups)),
      dissimilarity: boundary.dissimilarity,
      by_chance: boundary.by_chance,
      beyond_chance: boundary.beyond_chance,
    }),
  }
}
