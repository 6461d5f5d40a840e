# Reviews

## 2027-01-08, at 6ec786e
Tried on the built server, with Postgres 15 in the locale C.UTF-8. All of this was right:
- All three reports on 150 random beds, with and without merges, against exact arithmetic written
  apart from the program: every sample, and the best matching of vague names.
- Odd CSV, volumes, JSON and queries, paging, the wrong role, and reused idempotency keys.
- Clashing full sheets sent to two servers at once, a sheet among eight busy collectors, an upload
  cut short, and killing the server at four points in a sheet. Each was taken whole or not at all.
- 1,000 beds with 500 merges in a scheme, and full sheets of many shapes, apart from bug 1.

### Bugs, worst first
Each starts with an empty database, beds A and B, and the header
`bed,slab,volume_cm3,specimen,other_half,taxon` sent to `POST /sheets/field`.

**1. A sheet of barren slabs, sent soon after a sheet of pairs, runs for 31 seconds and gets 503.**
- Input: for each i from 0 to 9999, the row `A,S{i // 2 % 40},1000,b{i},b{i ^ 1},`, in Python's
  notation. That's 5,000 pairs on 40 slabs, and it's taken. Then at once, a sheet of the rows
  `A,W{i},1000,,,`.
- Right: 200 with 10,000 slabs added, in seconds. README.md gives 1 to 4, and the ticket says that a
  full sheet takes seconds.
- Seen: 503 "it may have been done, so check before you try again" after 31 s, with nothing logged
  and no other caller. Sending it again did the same, and a `POST /slabs` meanwhile waited 27 s,
  where README.md says that a sheet holds writes back for 10 at most.
- It also failed with the pairs on 1, 2, 5 or 20 slabs, and with a specimen on ten of the new slabs.
  After 50,000 paired specimens on 50 slabs, just 1,000 barren rows took 29 s, and 2,000 more got 503.
- It took about a second with the pairs on 100 slabs, or in slab order on 5 or more, or with a
  specimen on 100 of the new slabs. It did too once Postgres had vacuumed, which here it did by itself
  within about two minutes. So it hits someone who loads several sheets in a row.

**2. A `specimen` cell that looks empty logs a fossil.** (Minor.)
- Input: the row `A,W3,20000,<U+200B>,,`, where the cell is just a zero-width space, as pasting can
  leave.
- Right: a barren slab, or a problem at `specimen`. By NOTES.md invisible characters don't count in a
  name, so the cell reads the same as an empty one.
- Seen: 200 with `specimens_added` 1. Abundance gives the barren bed 1 specimen and 50 per m³. A slab
  and a taxon can be given that blank name too.

**3. A few names that differ only in case or in the kind of apostrophe are kept apart.** (Minor.)
- Input: six rows such as `B,Weiß 1,1000,,,`, for the slabs `Weiß 1` and `WEISS 1`, `ΟΔΟΣ` and `οδος`,
  and `O'Hara 1` and `OʼHara 1` (U+02BC, the modifier letter apostrophe).
- Right: 3 slabs and 3,000 cm³, by rule 8 and what NOTES.md says reads the same.
- Seen: 6 slabs and 6,000 cm³, so the rock counts twice. `POST /specimens` takes such pairs too.

### Gaps for the owner to decide
These do what README.md or NOTES.md says, but could hurt a user.
- **Sending a season's sheet again undoes corrections made since.** Rule 13 covers only twice running,
  yet a growing spreadsheet will be sent again. I sent a sheet, corrected a slab's label and a
  specimen's, separated a pair, withdrew an identification, and sent it again. It got 200. The slab
  and the specimen were logged again under their old labels, so both counted twice, and the pair and
  the identification came back. Only the reply's counts showed it. Should this be refused, or should
  README.md warn of it?
- **Deleting one half can lose a fossil's only name.** With 1a as Marrella and 1b unnamed, a
  collector who isn't a specialist may delete 1a, which leaves the fossil unidentified. No history
  is kept to get the name back from.
- **A look-alike letter makes a second species.** `Mаrrella` with a Cyrillic "а" is taken beside
  `Marrella`.
- **A collector who isn't a specialist gets 403 for a sheet that names a fossil.** This is the open
  question in NOTES.md.
- Two that the owner has already accepted are unchanged. Beds of 50 Marrella and 50 Ottoia each show
  a change of 0.4343 beyond chance while one's Ottoia await their specialist. And a bed that's logged
  between a merge's ends joins it, with no word to its author.

## 2027-01-08, again, at 0b8f612
**No new bug.** The code is as it was, so the three bugs above are still open. I looked where that
review didn't, on the built server with Postgres 15, and all of this was right:
- 2 million specimens in 1,000 beds, loaded by 200 sheets of under 3 s each. Each report took under
  4 s, with 410 taxa or 1,110. With 410, twelve reports at once took 13 s at most, and filters and
  corrections took about a second at most. I timed these, and didn't check their figures again.
- 43 quarries grown by sheets of random shapes, with reports, searches and corrections between them,
  and full sheets sent while Postgres's statistics were those of an empty or tiny quarry.
- Upgrading from the build before be7625b with two labels, or two taxa, that read the same. It stops
  as README.md says, goes through once the older build has deleted one, and then refuses the duplicate.
- A dump and restore, after which abundance was the same and the database still kept its rules.
- Cutting the database's connections at four points in a sheet. Each got 503, with nothing logged.
- 32 collectors at once, a sheet beside 40 stalled uploads, a retry after losing a role or a token,
  and a token revoked 3 s before its upload ended, which got 401. (At 0.1 s the sheet was still taken.)
- Sheets sent by curl, chunked, joined to themselves or in other encodings, long labels in several
  scripts, and cells such as `NULL`, `{a,b}` and `a+b&replace=true&c%zz`.

### Gaps for the owner to decide
The first four do what README.md or NOTES.md says, but could hurt a user. Marrella and Canadaspis are
species of Arthropoda, Ottoia is in no group, and beds are given from the bottom up.
- **One vaguely named bed can hide the sharpest change.** A has 100 Marrella, B has 30 named only as
  Arthropoda, C has 100 Canadaspis, and D has 90 Canadaspis and 10 Ottoia. At `sample_size=30`, A to B
  and B to C both have a `dissimilarity` of 0, and C to D is first, at 0.0760 beyond chance. At 31, B
  is skipped, and A to C is first, at 0.9438. Turnover shows B as 30 identified and 0 unidentified, so
  nothing in it hints at this. Should it say how many of a unit's names are vague?
- **Naming scraps to a broad group can drop the richest bed to last.** A has one each of ten species of
  Arthropoda and 90 unnamed specimens, and B has 50 Marrella and 50 Ottoia. At `sample_size=10`, A is
  first, with 10.0000 against 1.9988. Name the 90 as Arthropoda, and A is last, with 1.3305, since they
  fill its sample and seldom add a species. So a rank depends on whether a bed's scraps were given a
  broad name or left blank. Should README.md warn of that?
- **A specialist's doubt about one half changes nothing.** A field sheet names both 1a and 1b as
  Marrella, and a specialist revises 1a to Arthropoda. The fossil still counts as Marrella, and
  `conflict=true` doesn't list it. They have to know to revise 1b too.
- **Full sheets that have no record in common crowd each other out.** While one collector logged a
  specimen a second, I sent three sheets at once, each of 5,000 named pairs on 5,000 new slabs. In both
  of two tries, one was taken, and two got 503 within 24 s. Sent one after another, all three were
  taken, in 6, 13 and 15 s. With no other writer, four full sheets at once were taken, and six of eight.
- **Two lines of NOTES.md can be read as promising more than is done.** `WQ-1` and `WQ—1`, with an em
  dash, are two slabs, though an en dash is a "kind of hyphen". Settle that with bug 3 above. And "a bad
  row's other cells still count" isn't so for a row with too many cells: of `A,W5,100,7,,,note` and
  `A,W5,200,8,,`, only the first is listed.
