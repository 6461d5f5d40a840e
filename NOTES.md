# Notes

## Open questions about the spec
None.

## Rules that must always hold
1. The two halves of a fossil count as one specimen in every figure of every report, and no half
   belongs to two fossils.
2. A specimen that's named only to a group adds a species only if no member of that group is there.
3. A bed doesn't look richer for having been dug more: each is scored by the number of species
   expected in a sample of the same size.
4. A bed that's smaller than the comparison sample is never ranked, and every other bed is.
5. Merging beds loses no specimen or rock, counts none twice, and leaves the field records alone.
6. Abundance is measured against all the rock that was split, including slabs with no fossils.
7. Only collectors change the field records, only specialists identify, and nobody else edits a
   researcher's merges.
8. No new name is blank. No two beds, slabs, specimens or taxa have names that read the same, and
   nor do two of one researcher's schemes.
9. No change is listed ahead of one that's further beyond chance, and the same records always give
   the same report.
10. `beyond_chance` is never below 0 or above `dissimilarity`, so units with the same proportions
    show no change, even if one's names are vaguer.
11. In every report, a unit's `identified` and `unidentified` add up to its specimens in the
    abundance report, and its `vague` is never above its `identified`.
12. A sheet is taken whole or not at all, with its names, even when other writes race with it.
13. A sheet never logs a record a second time. Sending the same sheet twice running changes nothing
    the second time, and a record isn't logged again because its label was corrected, even when the
    sheet and the correction race.
14. A sheet leaves only records that its sender could have made one request at a time.
15. A field sheet adds, and never corrects. A sheet of identifications changes an existing taxon only
    with `replace=true`.

## Other rules
### Names and labels
- They have 1 to 100 characters, with no space at either end and no two plain spaces in a row.
  They're kept as typed. Account and merge names needn't be unique, and a merge may have a bed's name.
- Text is blank if it has only spaces and invisible characters, which are those that Unicode calls
  default ignorable. A record that's stored with a blank name can be corrected or deleted like any
  other, but no sheet can refer to it.
- Two names read the same if they differ only in case, in invisible characters, in the kind of space,
  hyphen or apostrophe, or in how a character is written, as with "ﬁ" and "fi", or "²" and "2".
  Accents count, and so do letters of another alphabet that happen to look alike.
- Case goes by Unicode's full case folding, so "Weiß" reads as "WEISS". Also, "İ" reads as "i", and so
  a dot that's put above an "i" doesn't count. The dotless "ı" is a letter of its own.
- The hyphens are U+002D, U+2010 to U+2015 and U+2212. The apostrophes are U+0027, U+02BC, U+2018 and
  U+2019. Other ways to write those, such as their full-width forms, count too.
- A `label` in a query, or a sheet's cell, refers to nothing if it has over 1,000 characters.

### Records
- Beds may touch or leave gaps. Heights are within 10 km of the datum, and a slab is from 1 cm³ to
  1,000 m³.
- Any collector may correct any field record, and any specialist any identification. Only the latest
  identification of each half is kept.
- A record that others refer to can't be deleted. Deleting one half of a fossil leaves the other as
  a specimen by itself, with only its own identification. Deleting a scheme deletes its merges.
- Since a fossil's halves share a bed, log only one half of a fossil that lies exactly on a contact.
  To move facing slabs, separate their pairs, move them, and pair them again. Until then, each half
  counts as a specimen.
- A merge may take beds of any thickness, and is whatever lies between its ends. So logging a bed, or
  correcting one's heights, can change what it pools, and its author isn't told.
- A bed's heights can't be corrected in a way that turns a merge over or makes two overlap, and a
  merge's end bed can't be deleted. The scheme's author has to remove the merge first. If they've
  left, the administrator can issue a token for their account.

### Reports
- A fossil counts as unidentified if its halves conflict and no group holds both. The filters
  `identified` and `taxon_id` go by each half's own name, so `identified=false` doesn't list it.
- Whether a member of a group is "already present" is judged inside each sample that could be drawn,
  and not once for the whole bed.
- Ranks go by the expected species as reported, to four places, so beds that show the same score
  share a rank.
- Dissimilarity is the share of specimens that have no match in the other unit, once both are scaled
  to the same size. A specimen that's named only to a group can match any member of that group.
- `by_chance` is rounded to the nearest, but within 10⁻⁹ of halfway it may go either way.

### Sheets
- A sheet's header is in lower case, and commas separate its cells. A row with more or fewer cells
  than the header is a problem with no `column`. A volume is written in digits alone.
- Only the spelling that a new record would keep has to be a valid label. So a cell with two spaces
  in a row can refer to a record, but can't make one.
- A row is compared with what's logged, or else with the first row that gave that fact. So of rows
  that give a slab 100, 200 and 100 cm³, only the second is bad. A bad row's other cells still count:
  later rows have to agree with them, and any row may name its specimen as an other half. But the
  cells of a row with too many or too few don't count against other rows.
- Where a row names an other half that a later row puts in another bed, the later row is the bad one:
  at `other_half` if it names the pair too, and otherwise at `bed`.
- A row with an unknown bed and a slab's earlier label is listed at `bed`. A row is listed at `taxon`
  only if it's bad in no other column.
- If several records have had a label, a sheet's error gives the present label of just one.
