# Notes

## Open questions about the spec
None.

## Rules that must always hold
1. The two halves of a fossil count as one specimen, and no half belongs to two fossils.
2. A specimen that's named only to a group adds a species only if no member of that group is there.
3. A bed doesn't look richer for having been dug more: each is scored by the number of species
   expected in a sample of the same size.
4. A bed that's smaller than the comparison sample is never ranked, and every other bed is.
5. Merging beds loses no specimen or rock, counts none twice, and leaves the field records alone.
6. Abundance is measured against all the rock that was split, including slabs with no fossils.
7. Only collectors change the field records, only specialists identify, and nobody else edits a
   researcher's merges.
8. No new name is blank. No two beds, slabs, specimens or taxa have names that read the same, and
   nor do two of one researcher's schemes.
9. No change is listed ahead of one that's further beyond chance, and the same records always give
   the same report.
10. `beyond_chance` is never below 0 or above `dissimilarity`, so units with the same proportions
    show no change, even if one's names are vaguer.
11. In every report, a unit's identified and unidentified specimens add up to its specimens in the
    abundance report, with two halves counted once.
12. A sheet is taken whole or not at all, with its names, even when other writes race with it.
13. Sending the same sheet twice running changes nothing the second time, so no rock or fossil is
    counted twice.
14. A sheet leaves only records that its sender could have made one request at a time.
15. A field sheet adds, and never corrects. A sheet of identifications changes an existing taxon only
    with `replace=true`.
16. A field sheet never logs a record a second time because its label was corrected, even when the
    two race.
17. A unit's `vague` is never above its `identified`, and counts two halves once.

## Other rules
- Names and labels have 1 to 100 characters, with no space at either end and no two plain spaces in
  a row. They're kept as typed. Account and merge names needn't be unique, and a merge may have a
  bed's name.
- Text is blank if it has only spaces and invisible characters, which are those that Unicode calls
  default ignorable. A record that already has a blank name keeps it until it's corrected, and its
  other fields can still be changed. No sheet can refer to it.
- Two names read the same if they differ only in case, in invisible characters, in the kind of space,
  hyphen or apostrophe, or in how a character is written, as with "ﬁ" and "fi", or "²" and "2".
  Accents count, and so do letters of another alphabet that happen to look alike.
- Case goes by Unicode's full case folding, so "Weiß" reads as "WEISS". Also, "İ" reads as "i", and so
  a dot that's put above an "i" doesn't count. The dotless "ı" is a letter of its own.
- The hyphens are U+002D, U+2010 to U+2015 and U+2212. The apostrophes are U+0027, U+02BC, U+2018 and
  U+2019. Other ways to write those, such as their full-width forms, count too.
- A `label` in a query, or a sheet's cell, refers to nothing if it has over 1,000 characters.
- Beds may touch or leave gaps, but can't overlap. Heights are within 10 km of the datum, and a
  slab is from 1 cm³ to 1,000 m³.
- Any collector may correct any field record, and any specialist any identification. Only the latest
  identification of each half is kept.
- A record that others refer to can't be deleted. Deleting one half of a fossil leaves the other as
  a specimen by itself, with only its own identification. Deleting a scheme deletes its merges.
- A pairing or a correction is refused if it would put a fossil's halves in two beds. For a fossil
  that lies exactly on a contact, log only one half. To move facing slabs, separate their pairs, move
  them, and pair them again. Until then, each half counts as a specimen.
- If one half's name lies within the other's, the fossil counts as the more precise one. If they
  conflict, it counts as the narrowest group that holds both, or as unidentified if there is none.
  `conflict=true` lists such halves, by the taxa as they stand now. `identified` and `taxon_id` go by
  each half's own name.
- A merge belongs to one researcher's scheme, and applies only to reports that ask for that scheme.
- A merge may take beds of any thickness, and is whatever lies between its ends. So logging a bed, or
  correcting one's heights, can change what it pools, and its author isn't told.
- A bed's heights can't be corrected in a way that turns a merge over or makes two overlap, and a
  merge's end bed can't be deleted. The scheme's author has to remove the merge first. If they've
  left, the administrator can issue a token for their account.
- Unidentified specimens count toward abundance, and every report shows how many there are. They take
  no part in any score, and don't make a unit large enough to compare.
- Whether a member of a group is "already present" is judged inside each sample that could be drawn,
  and not once for the whole bed.
- Dissimilarity is the share of specimens that have no match in the other unit, once both are scaled
  to the same size. A specimen that's named only to a group can match any member of that group.
- `by_chance` is rounded to the nearest, but within 10⁻⁹ of halfway it may go either way.
- A report, a list or a sheet's route refuses a parameter that it doesn't take, or one with an empty
  value. Other routes ignore their query.
- Ranks go by the expected species as reported, to four places, so beds that show the same score
  share a rank.
- A sheet's header is in lower case, and commas separate its cells. A row with more or fewer cells
  than the header is a problem with no `column`. A volume is written in digits alone.
- Only the spelling that a new record would keep has to be a valid label. So a cell with two spaces
  in a row can refer to a record, but can't make one.
- A row is compared with what's logged, or else with the first row that gave that fact. So of rows
  that give a slab 100, 200 and 100 cm³, only the second is bad. A bad row's other cells still count:
  later rows have to agree with them, and any row may name its specimen as an other half. But the
  cells of a row with too many or too few don't count against other rows.
- Where a row names an other half that a later row puts in another bed, the later row is the bad one:
  at `other_half` if it names the pair too, and otherwise at `bed`.
- If several records have had a label, a sheet's error gives the present label of just one. A row with
  an old slab label is listed at `slab`, unless its bed is unknown.
- A field sheet's `taxon` identifies the row's own specimen, new or logged, and never its other half.
  A row is listed at `taxon` only if it's bad in no other column.
- It takes a specialist to name fossils on a field sheet. The role is asked for only if the sheet has
  no problems and would give a specimen a taxon. So any collector may send empty `taxon` cells, or
  ones that repeat what's recorded.
