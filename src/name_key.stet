// How names and labels are compared. Two read the same if the database's function `name_key` gives
// them the same key. Three functions make it, all of which are in use, and they work in this order:
//
// 1. `fold_rare_letters` folds the case of the few letters that Postgres may not know.
// 2. `first_name_key` drops the characters that Unicode calls default ignorable, and writes
//    ligatures and the like plainly (NFKC). It trims spaces, makes each run of them one, evens out
//    most hyphens and apostrophes, and lowers the case.
// 3. `name_key` calls those, and then completes Unicode's full case folding, as with "ß" to "ss".
//    It evens out two more hyphens and another apostrophe. It also drops a dot above an "i", since
//    `lower` takes "İ" for "i", and folding takes it for "i" with that dot.
//
// A name that's all ASCII needs only stage 2, and skips the others.
//
// The key is in each of `indexes` below, and in those of the earlier labels in src/database. So a
// step that changes it has to be followed by steps that rebuild them all.
//
// These are migrations, which src/database puts in order. Never edit one that has run.
import server/db

// ## The functions
// `lower` knows neither the old shapes of some Cyrillic letters, nor capitals that are newer than
// its system's Unicode. `translate` is slow, so it only runs on a name that may have one.
pub const create_fold_rare_letters = db.step(
  "create_fold_rare_letters",
  """
    create function fold_rare_letters(name text) returns text immutable parallel safe
    return case when name !~ '[\\u1c80-\\u1c89\\ua7cb-\\ua7dc\\U00010d50-\\U00016eb8]' then name
      else translate(name,
        U&'\\1c80\\1c81\\1c82\\1c83\\1c84\\1c85\\1c86\\1c87\\1c88\\1c89'
          || U&'\\a7cb\\a7cc\\a7ce\\a7d2\\a7d4\\a7da\\a7dc'
          || U&'\\+010d50\\+010d51\\+010d52\\+010d53\\+010d54\\+010d55\\+010d56\\+010d57'
          || U&'\\+010d58\\+010d59\\+010d5a\\+010d5b\\+010d5c\\+010d5d\\+010d5e\\+010d5f'
          || U&'\\+010d60\\+010d61\\+010d62\\+010d63\\+010d64\\+010d65\\+016ea0\\+016ea1'
          || U&'\\+016ea2\\+016ea3\\+016ea4\\+016ea5\\+016ea6\\+016ea7\\+016ea8\\+016ea9'
          || U&'\\+016eaa\\+016eab\\+016eac\\+016ead\\+016eae\\+016eaf\\+016eb0\\+016eb1'
          || U&'\\+016eb2\\+016eb3\\+016eb4\\+016eb5\\+016eb6\\+016eb7\\+016eb8',
        U&'\\0432\\0434\\043e\\0441\\0442\\0442\\044a\\0463\\a64b\\1c8a'
          || U&'\\0264\\a7cd\\a7cf\\a7d3\\a7d5\\a7db\\019b'
          || U&'\\+010d70\\+010d71\\+010d72\\+010d73\\+010d74\\+010d75\\+010d76\\+010d77'
          || U&'\\+010d78\\+010d79\\+010d7a\\+010d7b\\+010d7c\\+010d7d\\+010d7e\\+010d7f'
          || U&'\\+010d80\\+010d81\\+010d82\\+010d83\\+010d84\\+010d85\\+016ebb\\+016ebc'
          || U&'\\+016ebd\\+016ebe\\+016ebf\\+016ec0\\+016ec1\\+016ec2\\+016ec3\\+016ec4'
          || U&'\\+016ec5\\+016ec6\\+016ec7\\+016ec8\\+016ec9\\+016eca\\+016ecb\\+016ecc'
          || U&'\\+016ecd\\+016ece\\+016ecf\\+016ed0\\+016ed1\\+016ed2\\+016ed3') end
    """,
)

// This is only stage 2. It's created under the name `name_key`, and `create_whole_key` renames it.
pub const create_first_name_key = db.step(
  "create_name_key",
  """
    create function name_key(name text) returns text immutable parallel safe
    return lower(translate(
      btrim(regexp_replace(
        normalize(regexp_replace(name,
          '[\\u00ad\\u034f\\u061c\\u115f\\u1160\\u17b4\\u17b5\\u180b-\\u180f\\u200b-\\u200f'
            || '\\u202a-\\u202e\\u2060-\\u206f\\u3164\\ufe00-\\ufe0f\\ufeff\\uffa0\\ufff0-\\ufff8'
            || '\\U0001bca0-\\U0001bca3\\U0001d173-\\U0001d17a\\U000e0000-\\U000e0fff]',
          '', 'g'), nfkc),
        '[ \\u1680]+', ' ', 'g')),
      U&'\\2010\\2012\\2013\\2212\\2018\\2019', '----' || chr(39) || chr(39)))
    """,
)

// An index that already exists goes on using the renamed function, until it's rebuilt.
pub const create_whole_key = db.step(
  "fold_name_key",
  """
    alter function name_key rename to first_name_key;
    create function name_key(name text) returns text immutable parallel safe
    return case when octet_length(name) = length(name) then first_name_key(name)
      else regexp_replace(
        replace(
          translate(normalize(first_name_key(fold_rare_letters(name)), nfd),
            U&'\\03c2\\0345\\2014\\2015\\02bc', U&'\\03c3\\03b9--' || chr(39)),
          U&'\\00df', 'ss'),
        'i\\u0307+', 'i', 'g') end
    """,
)

// ## The indexes
// These keep names unique. If two stored names read the same, an upgrade stops here, and `name_key`
// can find them. There may be millions of specimens, so their index is built without locking them.
pub const indexes: List<db.Step> = [
  db.step(
    "fold_bed_names",
    "drop index bed_name; create unique index bed_name on bed (name_key(name))",
  ),
  db.step(
    "fold_slab_labels",
    "drop index slab_label; create unique index slab_label on slab (name_key(label))",
  ),
  db.step(
    "fold_taxon_names",
    "drop index taxon_name; create unique index taxon_name on taxon (name_key(name))",
  ),
  db.step(
    "fold_scheme_names",
    "drop index scheme_name; create unique index scheme_name on scheme (author_id, name_key(name))",
  ),
  db.step(
    "index_folded_specimen_labels",
    "create unique index concurrently if not exists specimen_label_folded on specimen (name_key(label))",
  ),
  db.step(
    "fold_specimen_labels",
    "drop index specimen_label; alter index specimen_label_folded rename to specimen_label",
  ),
]

// ## Superseded
// These go by `first_name_key` alone, and `indexes` replaces every one of them.
pub const superseded_indexes: List<db.Step> = [
  db.step(
    "key_bed_names",
    "drop index bed_name; create unique index bed_name on bed (name_key(name))",
  ),
  db.step(
    "key_slab_labels",
    "drop index slab_label; create unique index slab_label on slab (name_key(label))",
  ),
  db.step(
    "key_taxon_names",
    "drop index taxon_name; create unique index taxon_name on taxon (name_key(name))",
  ),
  db.step(
    "key_scheme_names",
    "drop index scheme_name; create unique index scheme_name on scheme (author_id, name_key(name))",
  ),
  db.step(
    "index_specimen_label_keys",
    "create unique index concurrently if not exists specimen_label_key on specimen (name_key(label))",
  ),
  db.step(
    "key_specimen_labels",
    "drop index specimen_label; alter index specimen_label_key rename to specimen_label",
  ),
]
