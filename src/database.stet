// The tables, and the rules that the database keeps whichever route writes to it.
import server/db
import server/db_rules
import server/idempotency_sql
import ./access

pub type Migrations {}

// At startup the server runs any of these that it hasn't run before. To change a table, add a step
// at the end, and never edit one that has run.
pub Migrations is db.Schema {
  plain = access.callable
  steps = [
    // Another app has another id, so neither starts on the other's database. Only change it if you
    // copy this project to begin a new app.
    db.app_id("f85a3ea378440783"),
    idempotency_sql.create_table,
    db.step(
      "create_account",
      """
        create table account (
          id bigserial primary key,
          name text not null,
          roles text[] not null,
          token_hash bytea unique)
        """,
    ),
    db.step(
      "create_bed",
      """
        create table bed (
          id bigserial primary key,
          name text not null,
          base_mm bigint not null,
          top_mm bigint not null,
          constraint bed_has_thickness check (base_mm < top_mm),
          constraint beds_never_overlap exclude using gist (int8range(base_mm, top_mm) with &&));
        create unique index bed_name on bed (lower(name))
        """,
    ),
    db.step(
      "create_slab",
      """
        create table slab (
          id bigserial primary key,
          label text not null,
          bed_id bigint not null references bed,
          volume_cm3 bigint not null constraint slab_has_volume check (volume_cm3 > 0),
          logged_by bigint not null references account);
        create unique index slab_label on slab (lower(label));
        create index slab_by_bed on slab (bed_id, id)
        """,
    ),
    db.step(
      "create_taxon",
      """
        create type taxon_rank as enum
          ('kingdom', 'phylum', 'subphylum', 'class', 'order', 'family', 'genus', 'species');
        create table taxon (
          id bigserial primary key,
          name text not null,
          rank taxon_rank not null,
          parent_id bigint references taxon);
        create unique index taxon_name on taxon (lower(name));
        create index taxon_by_parent on taxon (parent_id)
        """,
    ),
    db_rules.always(
      "parent_is_broader",
      "taxon",
      """
        parent_id is null
          or rank > (select parent.rank from taxon parent where parent.id = taxon.parent_id)
        """,
      message: "A taxon can only lie within one of a broader rank.",
    ),
    db.step(
      "create_specimen",
      """
        create table specimen (
          id bigserial primary key,
          label text not null,
          slab_id bigint not null references slab,
          logged_by bigint not null references account,
          taxon_id bigint references taxon,
          identified_by bigint references account);
        create unique index specimen_label on specimen (lower(label));
        create index specimen_by_slab on specimen (slab_id, id);
        create index specimen_by_taxon on specimen (taxon_id, id)
        """,
    ),
    // The foreign key makes each half point back at the other, so there are no chains or triples.
    db.step(
      "pair_halves",
      """
        alter table specimen
          add column other_half_id bigint constraint other_half_is_another check (other_half_id <> id),
          add constraint one_fossil_per_half unique (other_half_id, id),
          add constraint halves_face_each_other
            foreign key (id, other_half_id) references specimen (other_half_id, id)
        """,
    ),
    db_rules.always(
      "halves_share_a_bed",
      "specimen",
      """
        other_half_id is null
          or (select slab.bed_id from slab where slab.id = specimen.slab_id) = (
            select other_slab.bed_id
            from specimen other join slab other_slab on other_slab.id = other.slab_id
            where other.id = specimen.other_half_id)
        """,
      message: "The two halves of a fossil have to be in the same bed.",
    ),
    db.step(
      "create_scheme",
      """
        create table scheme (
          id bigserial primary key,
          name text not null,
          author_id bigint not null references account);
        create unique index scheme_name on scheme (author_id, lower(name));
        create table bed_merge (
          id bigserial primary key,
          scheme_id bigint not null references scheme on delete cascade,
          name text not null,
          bottom_bed_id bigint not null references bed,
          top_bed_id bigint not null references bed);
        create index merge_by_scheme on bed_merge (scheme_id, id);
        create index merge_by_bottom on bed_merge (bottom_bed_id);
        create index merge_by_top on bed_merge (top_bed_id)
        """,
    ),
    db_rules.always(
      "merge_runs_upward",
      "bed_merge",
      """
        (select bed.base_mm from bed where bed.id = bed_merge.bottom_bed_id)
          < (select bed.base_mm from bed where bed.id = bed_merge.top_bed_id)
        """,
      message: "That would put a merge's bottom bed above its top one.",
    ),
    db_rules.always(
      "merges_never_overlap",
      "bed_merge",
      """
        not exists (
          select 1 from bed_merge other
            join bed other_bottom on other_bottom.id = other.bottom_bed_id
            join bed own_bottom on own_bottom.id = bed_merge.bottom_bed_id
            join bed own_top on own_top.id = bed_merge.top_bed_id
          where other.scheme_id = bed_merge.scheme_id and other.id <> bed_merge.id
            and other_bottom.base_mm between own_bottom.base_mm and own_top.base_mm)
        """,
      message: "That would put a bed in two of a scheme's merges.",
    ),
    // Two names have the same key if they read the same. It drops the characters that Unicode calls
    // default ignorable, and evens out accents, ligatures, spaces, hyphens, apostrophes and case.
    db.step(
      "create_name_key",
      """
        create function name_key(name text) returns text immutable parallel safe
        return lower(translate(
          btrim(regexp_replace(
            normalize(regexp_replace(name,
              '[\\u00ad\\u034f\\u061c\\u115f\\u1160\\u17b4\\u17b5\\u180b-\\u180f\\u200b-\\u200f'
                || '\\u202a-\\u202e\\u2060-\\u206f\\u3164\\ufe00-\\ufe0f\\ufeff\\uffa0\\ufff0-\\ufff8'
                || '\\U0001bca0-\\U0001bca3\\U0001d173-\\U0001d17a\\U000e0000-\\U000e0fff]',
              '', 'g'), nfkc),
            '[ \\u1680]+', ' ', 'g')),
          U&'\\2010\\2012\\2013\\2212\\2018\\2019', '----' || chr(39) || chr(39)))
        """,
    ),
    db.step(
      "key_bed_names",
      "drop index bed_name; create unique index bed_name on bed (name_key(name))",
    ),
    db.step(
      "key_slab_labels",
      "drop index slab_label; create unique index slab_label on slab (name_key(label))",
    ),
    db.step(
      "key_taxon_names",
      "drop index taxon_name; create unique index taxon_name on taxon (name_key(name))",
    ),
    db.step(
      "key_scheme_names",
      "drop index scheme_name; create unique index scheme_name on scheme (author_id, name_key(name))",
    ),
    // There may be millions of specimens, so this index is built without locking them.
    db.step(
      "index_specimen_label_keys",
      "create unique index concurrently if not exists specimen_label_key on specimen (name_key(label))",
    ),
    db.step(
      "key_specimen_labels",
      "drop index specimen_label; alter index specimen_label_key rename to specimen_label",
    ),
    // `halves_share_a_bed` looks for the specimens on each new slab, with one plan for them all. If
    // Postgres expects many on a slab, that plan may scan every specimen, hoping to meet one soon,
    // and a barren slab has none. This has it expect one, so that it goes by the slab's index.
    // An empty table isn't analyzed, since the first sheet would be planned as if it stayed empty.
    db.step(
      "expect_one_specimen_per_slab",
      """
        alter table specimen alter slab_id set (n_distinct = -1);
        do 'begin if exists (select from specimen) then analyze specimen (slab_id); end if; end'
        """,
    ),
    // `lower` knows neither the old shapes of some Cyrillic letters, nor capitals that are newer
    // than its system's Unicode. `translate` is slow, so it only runs on a name that may have one.
    db.step(
      "create_fold_rare_letters",
      """
        create function fold_rare_letters(name text) returns text immutable parallel safe
        return case when name !~ '[\\u1c80-\\u1c89\\ua7cb-\\ua7dc\\U00010d50-\\U00016eb8]' then name
          else translate(name,
            U&'\\1c80\\1c81\\1c82\\1c83\\1c84\\1c85\\1c86\\1c87\\1c88\\1c89'
              || U&'\\a7cb\\a7cc\\a7ce\\a7d2\\a7d4\\a7da\\a7dc'
              || U&'\\+010d50\\+010d51\\+010d52\\+010d53\\+010d54\\+010d55\\+010d56\\+010d57'
              || U&'\\+010d58\\+010d59\\+010d5a\\+010d5b\\+010d5c\\+010d5d\\+010d5e\\+010d5f'
              || U&'\\+010d60\\+010d61\\+010d62\\+010d63\\+010d64\\+010d65\\+016ea0\\+016ea1'
              || U&'\\+016ea2\\+016ea3\\+016ea4\\+016ea5\\+016ea6\\+016ea7\\+016ea8\\+016ea9'
              || U&'\\+016eaa\\+016eab\\+016eac\\+016ead\\+016eae\\+016eaf\\+016eb0\\+016eb1'
              || U&'\\+016eb2\\+016eb3\\+016eb4\\+016eb5\\+016eb6\\+016eb7\\+016eb8',
            U&'\\0432\\0434\\043e\\0441\\0442\\0442\\044a\\0463\\a64b\\1c8a'
              || U&'\\0264\\a7cd\\a7cf\\a7d3\\a7d5\\a7db\\019b'
              || U&'\\+010d70\\+010d71\\+010d72\\+010d73\\+010d74\\+010d75\\+010d76\\+010d77'
              || U&'\\+010d78\\+010d79\\+010d7a\\+010d7b\\+010d7c\\+010d7d\\+010d7e\\+010d7f'
              || U&'\\+010d80\\+010d81\\+010d82\\+010d83\\+010d84\\+010d85\\+016ebb\\+016ebc'
              || U&'\\+016ebd\\+016ebe\\+016ebf\\+016ec0\\+016ec1\\+016ec2\\+016ec3\\+016ec4'
              || U&'\\+016ec5\\+016ec6\\+016ec7\\+016ec8\\+016ec9\\+016eca\\+016ecb\\+016ecc'
              || U&'\\+016ecd\\+016ece\\+016ecf\\+016ed0\\+016ed1\\+016ed2\\+016ed3') end
        """,
    ),
    // The key now goes by Unicode's full case folding, and knows another apostrophe and two more
    // hyphens. It's made from the first key, so names that matched still do. That one took "İ" for
    // "i", and folding takes it for "i" with a dot above, so that dot doesn't count.
    //
    // Each index follows the first key until it's rebuilt below. If two stored names now read the
    // same, the upgrade stops there, and `name_key` can find them.
    db.step(
      "fold_name_key",
      """
        alter function name_key rename to first_name_key;
        create function name_key(name text) returns text immutable parallel safe
        return case when octet_length(name) = length(name) then first_name_key(name)
          else regexp_replace(
            replace(
              translate(normalize(first_name_key(fold_rare_letters(name)), nfd),
                U&'\\03c2\\0345\\2014\\2015\\02bc', U&'\\03c3\\03b9--' || chr(39)),
              U&'\\00df', 'ss'),
            'i\\u0307+', 'i', 'g') end
        """,
    ),
    db.step(
      "fold_bed_names",
      "drop index bed_name; create unique index bed_name on bed (name_key(name))",
    ),
    db.step(
      "fold_slab_labels",
      "drop index slab_label; create unique index slab_label on slab (name_key(label))",
    ),
    db.step(
      "fold_taxon_names",
      "drop index taxon_name; create unique index taxon_name on taxon (name_key(name))",
    ),
    db.step(
      "fold_scheme_names",
      "drop index scheme_name; create unique index scheme_name on scheme (author_id, name_key(name))",
    ),
    db.step(
      "index_folded_specimen_labels",
      "create unique index concurrently if not exists specimen_label_folded on specimen (name_key(label))",
    ),
    db.step(
      "fold_specimen_labels",
      "drop index specimen_label; alter index specimen_label_folded rename to specimen_label",
    ),
    // These keep each label that a record has had, for as long as the record exists.
    //
    // A sheet may have begun before the record even took that label, and be about to add it. The
    // `perform` reads where it would go, so that Postgres sees the clash and runs one of them
    // again.
    db.step(
      "keep_earlier_slab_labels",
      """
        create table earlier_slab_label (
          slab_id bigint not null references slab on delete cascade,
          label text not null);
        create unique index earlier_slab_label_key on earlier_slab_label (name_key(label), slab_id);
        create index earlier_label_by_slab on earlier_slab_label (slab_id);
        create function keep_slab_label() returns trigger language plpgsql as '
          begin
            insert into earlier_slab_label values (old.id, old.label) on conflict do nothing;
            perform from slab where name_key(label) = name_key(old.label);
            return null;
          end';
        create trigger relabeled after update of label on slab
          for each row when (old.label <> new.label) execute function keep_slab_label()
        """,
    ),
    db.step(
      "keep_earlier_specimen_labels",
      """
        create table earlier_specimen_label (
          specimen_id bigint not null references specimen on delete cascade,
          label text not null);
        create unique index earlier_specimen_label_key on earlier_specimen_label (name_key(label), specimen_id);
        create index earlier_label_by_specimen on earlier_specimen_label (specimen_id);
        create function keep_specimen_label() returns trigger language plpgsql as '
          begin
            insert into earlier_specimen_label values (old.id, old.label) on conflict do nothing;
            perform from specimen where name_key(label) = name_key(old.label);
            return null;
          end';
        create trigger relabeled after update of label on specimen
          for each row when (old.label <> new.label) execute function keep_specimen_label()
        """,
    ),
    // The condition is always true. It keeps Postgres from scanning this whole index to find an id,
    // which it may do when there's just one slab, however many a lost sheet has left in it.
    db.step(
      "index_slabs_only_for_beds",
      "drop index slab_by_bed; create index slab_by_bed on slab (bed_id, id) where bed_id is not null",
    ),
  ]
}
