# Notes

## Open questions about the spec
- **When is a member of a group "already present" in a rarefied sample?** We judge that inside each
  sample that could be drawn, and not once for the whole bed. A sample that holds "some trilobite"
  but none of the bed's named trilobites gains a species from it, just as it would have if digging
  had stopped there. Judging by the whole bed would make the answer depend on how much was dug.
- **Do unidentified specimens make a bed large enough to rank?** We say no. They count toward
  abundance, but samples are drawn only from specimens that are identified at least to a group. So
  while specialists have done some groups and not others, both ranks and turnover are skewed, and
  only the abundance report shows how many specimens are waiting.
- **What if the two halves of a fossil were identified differently?** The more precise name is used
  if it lies within the other. If they conflict, the fossil counts as the narrowest group that holds
  both, or as unidentified if there is none, until specialists make the two agree. Nothing lists
  such fossils, and `identified=false` goes by each half, so it doesn't find them.
- **Can a fossil's halves lie in two beds?** We say no, and refuse the pairing as a likely mistake.
  For a fossil that lies exactly on a contact, log only one half.
- **How is change in a community measured?** By the share of specimens that have no match in the
  other bed, once both are scaled to the same size. That is Bray-Curtis dissimilarity on
  proportions, except that a specimen named only to a group can match any member of that group. So
  vague names can hide a change, but can't invent one. Specimens with no name at all can.
- **Is a merge for everyone?** We say no. It belongs to one researcher's scheme, and applies only to
  reports that ask for that scheme.
- **Should a merge keep its beds when their heights are corrected?** We say no. It's whatever lies
  between its two ends, so a collector who moves a bed past others can change what it pools, and its
  author isn't told. The alternative is to refuse the correction.

## Rules that must always hold
1. The two halves of a fossil count as one specimen, and no half belongs to two fossils.
2. A specimen that's named only to a group adds a species only if no member of that group is there.
3. A bed doesn't look richer for having been dug more: each is scored by the number of species
   expected in a sample of the same size.
4. A bed that's smaller than the comparison sample is never ranked, and every other bed is.
5. Merging beds loses no specimen or rock, counts none twice, and leaves the field records alone.
6. Abundance is measured against all the rock that was split, including slabs with no fossils.
7. Only collectors change the field records, only specialists identify, and nobody else edits a
   researcher's merges.
8. No two beds, slabs, specimens or taxa have names that read the same, and nor do two of one
   researcher's schemes.
9. No change is listed ahead of one that's further beyond chance, and the same records always give
   the same report.
10. `beyond_chance` is never below 0 or above `dissimilarity`, so units with the same proportions
    show no change, even if one's names are vaguer.

## Other rules
- Names and labels have 1 to 100 characters, with no space at either end and no two plain spaces in
  a row. They're kept as typed. Account and merge names needn't be unique.
- Two names read the same if they differ only in case, in invisible characters, in the kind of space,
  hyphen or apostrophe, or in how a character is written, as with "ﬁ" and "fi", or "²" and "2".
  Accents count, and so do letters of another alphabet that happen to look alike.
- Beds may touch or leave gaps, but can't overlap. Heights are within 10 km of the datum, and a
  slab is from 1 cm³ to 1,000 m³.
- Any collector may correct any field record, and any specialist any identification. Only the latest
  identification of each half is kept.
- A record that others refer to can't be deleted. Deleting one half of a fossil leaves the other as
  a specimen by itself, with only its own identification. Deleting a scheme deletes its merges.
- A correction is refused if it would put a fossil's halves in two beds. To move facing slabs,
  separate their pairs, move them, and pair them again. Until then, each half counts as a specimen.
- A merge may take beds of any thickness, and takes in any bed that's later logged between its ends.
- A bed's heights can't be corrected in a way that turns a merge over or makes two overlap, and a
  merge's end bed can't be deleted. The scheme's author has to remove the merge first. If they've
  left, the administrator can issue a token for their account.
- Ranks go by the expected species as reported, to four places, so beds that show the same score
  share a rank.
