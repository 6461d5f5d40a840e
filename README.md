# Fossil diversity by bed

This is an HTTP service, on Postgres, for a team that digs fossils from the beds of a shale quarry.
Collectors log beds, slabs and specimens, and specialists identify them. The service then reports how
abundant the fossils are in each bed, which beds are richest in species, and where the community
changes most sharply. Researchers can merge thin beds for any report.

The more rock you split from a bed, the more of its rare species you find. So a plain count of species
makes a heavily dug bed look richer than the rest, even if it isn't. To be fair to every bed, the
service compares them by *rarefaction*: you choose one sample size, and it works out how many species
you'd find, on average, among that many specimens drawn at random from each bed's finds. A bed with
fewer identified specimens than that is left unranked.

SPEC.md is the brief, and NOTES.md has the rules that must always hold and the finer ones.

## Running it
You need Postgres 14 or later. These commands build the server, start it on a development database,
and wait until it's up. It makes its own tables.

```sh
stet build
export ADMIN_TOKEN=$(openssl rand -hex 16)
kit/bin/with-database tmp/main &
until curl -sf -o /dev/null 127.0.0.1:8080/healthz; do sleep 1; done
```

To use your own database, set `DATABASE_URL` and run tmp/main by itself. The database has to be in
UTF-8, with a locale other than plain C, or "É" and "é" will differ. The server listens on
127.0.0.1:8080, unless you set `HOST` and `PORT`, and `HOSTS` lists the names that it answers to.

## Comparing two beds
Run this in the same shell, on an empty database. It makes an account, adds two beds and three species,
logs a small sheet of finds, and compares the beds at four specimens each.

```sh
api() { route=$1; shift; curl -s "127.0.0.1:8080$route" -H "Authorization: Bearer $TOKEN" "$@"; echo; }
TOKEN=$ADMIN_TOKEN
api /accounts --json '{"name": "Ann", "roles": ["collector", "specialist", "researcher"]}'
TOKEN=$(api /accounts/1/token -X POST | cut -d '"' -f 4)

api /beds --json '{"name": "Heavily dug", "base_mm": 0, "top_mm": 40}'
api /beds --json '{"name": "Lightly dug", "base_mm": 40, "top_mm": 90}'
api /taxa --json '{"name": "Marrella splendens", "rank": "species"}'
api /taxa --json '{"name": "Ottoia prolifica", "rank": "species"}'
api /taxa --json '{"name": "Waptia fieldensis", "rank": "species"}'

api /sheets/field --data-binary @- <<'END'
bed,slab,volume_cm3,specimen,other_half,taxon
Heavily dug,W1,20000,1a,1b,Marrella splendens
Heavily dug,W1,20000,1b,,
Heavily dug,W1,20000,2,,Marrella splendens
Heavily dug,W1,20000,3,,Marrella splendens
Heavily dug,W1,20000,4,,Marrella splendens
Heavily dug,W1,20000,5,,Ottoia prolifica
Heavily dug,W2,20000,6,,Marrella splendens
Heavily dug,W2,20000,7,,Marrella splendens
Heavily dug,W2,20000,8,,Marrella splendens
Heavily dug,W2,20000,9,,Waptia fieldensis
Heavily dug,W3,10000,,,
Lightly dug,W4,10000,10,,Marrella splendens
Lightly dug,W4,10000,11,,Marrella splendens
Lightly dug,W4,10000,12,,Ottoia prolifica
Lightly dug,W4,10000,13,,Ottoia prolifica
END

api '/reports/diversity?sample_size=4'
```

In the sheet, 1a and 1b are the facing halves of one fossil, so they count once, and W3 is a barren
slab. The last reply is this, on one line:

```json
{"sample_size":4,"units":[
  {"name":"Heavily dug","bed_ids":[1],"base_mm":0,"top_mm":40,"identified":9,"vague":0,
   "unidentified":0,"observed_species":3,"expected_species":1.8889,"rank":2},
  {"name":"Lightly dug","bed_ids":[2],"base_mm":40,"top_mm":90,"identified":4,"vague":0,
   "unidentified":0,"observed_species":2,"expected_species":2.0000,"rank":1}]}
```

More species were seen in the heavily dug bed, three against two. But it's nearly all Marrella, so four
of its specimens would have only 1.8889 species on average, and it ranks below the lightly dug one.

## Records
Every request but `GET /healthz` needs a bearer token. Anyone on the team may read anything but the
accounts, and each write takes a role. A `?` marks what may be left out.

| Who | Route | Fields |
|-|-|-|
| Administrator | `POST /accounts`, `PUT /accounts/:id/roles` | `name` (when adding), `roles` |
| | `POST` or `DELETE /accounts/:id/token` | |
| Collector | `POST /beds` | `name`, `base_mm`, `top_mm` (heights above your datum) |
| | `POST /slabs` | `label`, `bed_id`, `volume_cm3`. Log barren slabs too |
| | `POST /specimens` | `label`, `slab_id`, `other_half_id?` |
| | `PUT` or `DELETE /specimens/:id/other_half` | `other_half_id` (to pair) |
| Specialist | `POST /taxa` | `name`, `rank`, `parent_id?` |
| | `PUT /specimens/:id/identification` | `taxon_id`, or null to withdraw it |
| Researcher | `POST /schemes` | `name` |
| | `POST /schemes/:id/merges` | `name`, `bottom_bed_id`, `top_bed_id` |

- A rank is kingdom, phylum, subphylum, class, order, family, genus or species. A taxon's parent may
  be of any broader rank.
- Beds, slabs, specimens and taxa take `PATCH` and `DELETE` at `/…/:id`. Schemes and merges take
  `DELETE`, from their author.
- `GET` lists each kind as `{"items": […], "next": …}`, and takes `limit` and `after`. Slabs can be
  filtered by `bed_id`, and specimens by `slab_id`, `taxon_id`, `identified` and `conflict`.
- Both also take `label`, which lists the record whose label reads the same, if there is one.
- `GET /specimens?identified=false` lists the records that have no name. `conflict=true` lists both
  halves of each fossil whose halves have different names, neither of which lies within the other
  as the taxa stand now.
- A list, a report or a sheet's route refuses a parameter that it doesn't take, or one with an empty
  value, with 400 and its name in `field`. So for a first page, leave `after` out. Other routes ignore
  their query.
- `GET /specimens/:id` shows both halves of a fossil, and the taxon that it's `counted_as`.
- A write that's sent again within a day, with the same `Idempotency-Key` header, is done only once.
  The exception is asking for a token, which replaces the last one each time.

## Sheets
A season's work can be sent as a spreadsheet saves it: CSV in UTF-8, of up to 10,000 rows and
2,000,000 bytes. A larger sheet gets 413. Row 1 names exactly its columns, in any order. Spaces at a
cell's ends and empty rows are ignored, and a name or label refers to the record that reads the same.
A cell with only spaces and invisible characters counts as empty. Send the file as the request's
body, as in the example above.

| Who | Route | Columns | Reply |
|-|-|-|-|
| Collector | `POST /sheets/field` | `bed`, `slab`, `volume_cm3`, `specimen`, `other_half`, `taxon?` | `slabs_added`, `specimens_added`, `pairs_added`, and `identified` if it has `taxon` |
| Specialist | `POST /sheets/identifications` | `specimen`, `taxon` | `identified`, `replaced` |

- **A field sheet** adds, and never corrects. Each row gives an existing bed, a slab and its whole
  volume. Leave `specimen` empty for a barren slab. `other_half` may name a specimen that's logged or
  anywhere in the sheet. Repeating what's logged changes nothing, and contradicting it is a problem.
- **Its `taxon` column** gives the row's specimen an existing taxon, and says nothing of the other
  half. An empty cell, or the taxon that it already has, changes nothing. A different one is a problem,
  and so is one with no specimen. `identified` counts the records that had no taxon and got one.
  Those records are `identified_by` the sender, who has to be a specialist too. From any other
  collector, a good sheet that would identify something gets 403, and none of it is taken.
- **It doesn't add a record under a corrected label.** If a row would add a slab under a label that an
  existing slab once had, that's a problem at `slab`, whose error gives the label that it has now.
  Likewise at `specimen`. If you do mean a new record, add it by a single request, and sheets will
  then refer to it as usual.

  That has limits. An old sheet still brings back deleted records, separated pairs and withdrawn
  identifications. And corrections that were made before the service began to keep earlier labels
  aren't known. So make each such change in the spreadsheet too.
- **Identifications** name specimens and taxa that exist. An empty `taxon` changes nothing. Changing
  an existing one is a problem unless you add `?replace=true`, which a field sheet doesn't take.
- **A sheet is taken whole or not at all.** One with problems gets 400, with `code` as `bad_sheet`.
  `problems` lists the first 100 bad rows, each with its `row` as the spreadsheet numbers it, a
  `column` or null, and an `error`. A bad header, or text that can't be read, is listed alone.

A full field sheet took 1 to 5 seconds and full identifications under 1, with no specimens or 2
million. A sheet that keeps clashing with other writes holds them back while it runs, for 10 seconds
at most. If it still can't get through, it gets 503, and it's safe to send again. A large one also
refreshes Postgres's statistics, so the server's database role has to own its tables.

## Reports
A *unit* is a bed, or one of a scheme's merges if you add its `scheme_id` to the query. Units are
listed from the bottom up.

- **`GET /reports/abundance`** gives each unit's specimens and `per_m3`, in all and for each taxon.
  A group's figure includes its members. `per_m3` is null if no rock has been split.
- **`GET /reports/diversity?sample_size=N`** gives the species that were seen, the number expected
  among N identified specimens drawn at random, and a rank, where 1 is richest. The last two are
  null for a unit with fewer than N identified specimens.
- **`GET /reports/turnover?sample_size=N`** compares each unit that's large enough with the next such
  one up, and names any that it `skipped` between them. N only decides which units take part, and
  each is then compared by all of its identified specimens. A change has three figures:
  - `dissimilarity` is 0 for the same proportions and 1 for nothing in common.
  - `by_chance` is what chance alone would give units of these sizes. Pool their specimens, and deal
    them into two piles of the units' own sizes. It's the mean, over every possible deal, of the plain
    Bray-Curtis dissimilarity of the piles' proportions, in which a group doesn't match its members.
  - `beyond_chance` is the first less the second, or 0 if that's negative. Changes are listed by it,
    greatest first, and equal ones from the bottom up.

Diversity and turnover give each unit's `identified` and `unidentified` fossils. Only the first are
scored, so a species that awaits its specialist in one unit can look like a change.

They also give `vague`: how many of the identified fossils count as a taxon of any rank above species.
**Check it before you trust a score,** since vague names can mislead in two ways:
- They lower expected species, because they fill the sample and seldom add a species. A bed with one
  each of ten arthropods scores 10.0000 at `sample_size=10`, but 1.3305 once its 90 unnamed scraps are
  named as Arthropoda.
- They can hide a change. A bed that's named only as Arthropoda matches any arthropods above and below
  it, so neither boundary shows a change, even if those two beds have no species in common.

Turnover has other limits. It's no test of significance. A small unit's figure is still less sure than a
large one's. And a change can be hidden where one unit's names are much vaguer than the other's,
since vague names lower `dissimilarity` but count as kinds of their own in `by_chance`.

With 2 million specimens, in 1,000 beds or in two merges, a report usually took 2 to 4 seconds, and
the server about 140 MB. A search of them all for conflicts took 2 seconds, or 7 when every fossil
had two halves with different names.

## What's proved, and what's tested
Each proof covers every call that returns, and none rules out a panic.

### Proved of the reports
These proofs begin with the counts that were read from the database, and end with a report's rows.
- A taxon's groups are just its parent, that one's parent, and so on to the top.
- A fossil takes the more precise of its halves' names if they agree, or else the narrowest group
  that holds both, if there is one. It doesn't matter which half comes first.
- Each bed is in exactly one unit. Each merge becomes a unit, given that none overlap, and no other
  beds are joined. A unit has all the rock and fossils of its own beds, and no others.
- A fossil counts once for its own taxon, once for each group that holds it, and for no other.
- A name that's found in a unit adds a species unless one of its members is found there too.
- Abundance has one row for each taxon and group that was counted, under its own name. Each count
  per cubic meter is against all of the unit's rock, and is right to the nearest hundredth.
- Diversity and turnover give each unit's own identified and unidentified fossils, and abundance gives
  their sum.
- A unit's `vague` is the number of its fossils that count as a group, and is never above its
  `identified`.
- Expected species is within 0.00005 of the hypergeometric formula's exact value, plus about
  10⁻¹⁸ for each specimen at each rank. A sample of the whole unit gives the species that were seen.
- A unit is unranked exactly when it has too few identified specimens. Otherwise its rank is 1 more
  than the number of units with a higher score.
- Turnover compares each unit that's large enough with the next such one up, once, and no others.
  The change that's furthest beyond chance is first, and of equal ones the lowest.
- Dissimilarity is 0 for the same proportions, even if one unit's names are vaguer, and 1 for
  nothing in common. To four places, it's never below 0 or above the Bray-Curtis measure, and it
  equals that unless a specimen is named only to a group that has members in either unit.
- `by_chance` is within 0.00005 of the exact hypergeometric mean, which weighs every way that each
  name could be split between the piles, plus about 10⁻¹⁸ for each specimen and each taxon.
- `beyond_chance` is `dissimilarity` less `by_chance`, or 0. It's never above `dissimilarity`.

### Proved of the sheets
Before a sheet is saved, a *plan* of its changes is made. These proofs begin with its rows and the
records that were found for them, and end with that plan.
- A field sheet doesn't add a slab or a specimen that's logged, pair a half that's logged as paired,
  or identify a specimen that has a taxon.
- If it's taken, it adds no slab or specimen under a label that was found to be an earlier one.
- If it's taken, each row's slab and specimen is already logged or is added. The row agrees with the
  records and the other rows on that slab's bed and volume, and that specimen's slab and other half.
- It gives a specimen only a taxon that one of that specimen's own rows names. If it's taken, each row
  that names a taxon has a specimen, which ends with that taxon.
- A sheet of identifications makes only changes that a row asks for, and none to a specimen that has
  that taxon already. If it's taken, each specimen ends with the taxon that its rows give, and without
  `replace=true` no existing taxon changes.

### Checked on every write
- The database checks that halves are paired one to one and share a bed, beds don't overlap, a scheme's
  merges run upward and don't overlap, no group contains itself, and names are unique.
- src/access, which alone gives out a table to write to, checks that the caller has the role, only a
  specialist sets or changes an identification, only a collector adds a specimen or changes its other
  fields, and a researcher reaches only their own schemes and merges.

### Only tested
For the reports, only tests show that:
- The right counts are read from the database, passed to the proved code and written in the reply. That
  includes the SQL that counts two halves as one fossil and sums the rock.
- The groups that `vague` counts are just the taxa above species.
- The two formulas are the means over all possible samples and deals. The tests try every one on small
  beds.
- Dissimilarity is what the best matching leaves over when some names are vague, and the order of the
  records doesn't change turnover's figures.
- Abundance lists the commonest taxa first, and none that weren't found.

For the sheets, only tests show that:
- A sheet is read rightly, its records are found and passed to the plan along with `replace`, and the
  plan is saved.
- Earlier labels are kept and found.
- A good sheet is taken, and the right rows of a bad one are listed.
- A field sheet pairs the halves that its rows name, is refused if two specimens name the same new half,
  and adds no slab, specimen or pair that no row gives.
- In a race, a sheet is taken whole or not at all, and doesn't log a corrected record again.
- Full sheets get through in time, including runs of them in random shapes.

For the rest, only tests show that:
- Single writes are accepted or refused as they should be, and the lists show the records that they
  leave and the halves that conflict.
- The right spellings count as one name, the right text counts as blank, and a label finds its record.
- Every report and list takes just its own parameters.
- Each route asks for the right role, and a member can't learn another's roles.
- Tokens, retries and requests that race all work, and random requests get no 500.

The broadest test compares runs of random writes and sheets, and the reports that follow, with a plain
model. Another checks all three reports on 200,000 specimens against exact arithmetic, or for
`by_chance` a sum in floats.

## Working on it
`stet prove --thorough` checks the proofs, and `stet test --thorough --scripts` runs the tests. The
scripts in test/ need Python 3 and `psql`. After a change to sheets, also run slow/slowest_sheet.sh,
which sends the slowest full sheet among other writes.

- The sums are in src/taxonomy, community, section, rarefaction, ranking, chance and turnover, which
  use no database. src/census reads their input, and src/reports has their routes.
- src/sheets takes a sheet through its stages: src/spreadsheet reads it, src/lookup finds what it refers
  to, src/field_sheet or identification_sheet makes its plan, and src/saving saves that. src/tuning
  keeps Postgres quick meanwhile.
- src/database has the tables, src/name_key says how names are compared, and src/access says who may
  write to each table.

## Upgrading from an older build
If an upgrade stops at a migration with error 23505, two stored names read the same. No record is
lost. Find them as below, in the table that the error names, and rename or delete one through the
older build. Then upgrade again, before anyone sends a sheet, since those are slow until it's done.

    select array_agg(id) from slab group by name_key(label) having count(*) > 1

Specimens have a `label` too. For beds and taxa write `name_key(name)`, and for schemes
`author_id, name_key(name)`.
