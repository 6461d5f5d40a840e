// The tables, and the rules that the database keeps whichever route writes to it. src/name_key says
// how it compares names.
import server/db
import server/db_rules
import server/idempotency_sql
import ./access
import ./name_key

pub type Migrations {}

// At startup the server runs any of these that it hasn't run before. To change a table, add a step
// at the end, and never edit one that has run.
pub Migrations is db.Schema {
  plain = access.callable
  steps = main_tables
    + [name_key.create_first_name_key]
    + name_key.superseded_indexes
    + [expect_one_specimen_per_slab]
    + [name_key.create_fold_rare_letters, name_key.create_whole_key]
    + name_key.indexes
    + keep_earlier_labels
    + [index_slabs_only_for_beds]
}

// Two things in these steps are superseded: each index on `lower(…)`, by `name_key.indexes`, and
// `slab_by_bed`, by `index_slabs_only_for_beds`.
const main_tables: List<db.Step> = [
  // Another app has another id, so neither starts on the other's database. Only change it if you
  // copy this project to begin a new app.
  db.app_id("f85a3ea378440783"),
  idempotency_sql.create_table,
  db.step(
    "create_account",
    """
      create table account (
        id bigserial primary key,
        name text not null,
        roles text[] not null,
        token_hash bytea unique)
      """,
  ),
  db.step(
    "create_bed",
    """
      create table bed (
        id bigserial primary key,
        name text not null,
        base_mm bigint not null,
        top_mm bigint not null,
        constraint bed_has_thickness check (base_mm < top_mm),
        constraint beds_never_overlap exclude using gist (int8range(base_mm, top_mm) with &&));
      create unique index bed_name on bed (lower(name))
      """,
  ),
  db.step(
    "create_slab",
    """
      create table slab (
        id bigserial primary key,
        label text not null,
        bed_id bigint not null references bed,
        volume_cm3 bigint not null constraint slab_has_volume check (volume_cm3 > 0),
        logged_by bigint not null references account);
      create unique index slab_label on slab (lower(label));
      create index slab_by_bed on slab (bed_id, id)
      """,
  ),
  db.step(
    "create_taxon",
    """
      create type taxon_rank as enum
        ('kingdom', 'phylum', 'subphylum', 'class', 'order', 'family', 'genus', 'species');
      create table taxon (
        id bigserial primary key,
        name text not null,
        rank taxon_rank not null,
        parent_id bigint references taxon);
      create unique index taxon_name on taxon (lower(name));
      create index taxon_by_parent on taxon (parent_id)
      """,
  ),
  db_rules.always(
    "parent_is_broader",
    "taxon",
    """
      parent_id is null
        or rank > (select parent.rank from taxon parent where parent.id = taxon.parent_id)
      """,
    message: "A taxon can only lie within one of a broader rank.",
  ),
  db.step(
    "create_specimen",
    """
      create table specimen (
        id bigserial primary key,
        label text not null,
        slab_id bigint not null references slab,
        logged_by bigint not null references account,
        taxon_id bigint references taxon,
        identified_by bigint references account);
      create unique index specimen_label on specimen (lower(label));
      create index specimen_by_slab on specimen (slab_id, id);
      create index specimen_by_taxon on specimen (taxon_id, id)
      """,
  ),
  // The foreign key makes each half point back at the other, so there are no chains or triples.
  db.step(
    "pair_halves",
    """
      alter table specimen
        add column other_half_id bigint constraint other_half_is_another check (other_half_id <> id),
        add constraint one_fossil_per_half unique (other_half_id, id),
        add constraint halves_face_each_other
          foreign key (id, other_half_id) references specimen (other_half_id, id)
      """,
  ),
  db_rules.always(
    "halves_share_a_bed",
    "specimen",
    """
      other_half_id is null
        or (select slab.bed_id from slab where slab.id = specimen.slab_id) = (
          select other_slab.bed_id
          from specimen other join slab other_slab on other_slab.id = other.slab_id
          where other.id = specimen.other_half_id)
      """,
    message: "The two halves of a fossil have to be in the same bed.",
  ),
  db.step(
    "create_scheme",
    """
      create table scheme (
        id bigserial primary key,
        name text not null,
        author_id bigint not null references account);
      create unique index scheme_name on scheme (author_id, lower(name));
      create table bed_merge (
        id bigserial primary key,
        scheme_id bigint not null references scheme on delete cascade,
        name text not null,
        bottom_bed_id bigint not null references bed,
        top_bed_id bigint not null references bed);
      create index merge_by_scheme on bed_merge (scheme_id, id);
      create index merge_by_bottom on bed_merge (bottom_bed_id);
      create index merge_by_top on bed_merge (top_bed_id)
      """,
  ),
  db_rules.always(
    "merge_runs_upward",
    "bed_merge",
    """
      (select bed.base_mm from bed where bed.id = bed_merge.bottom_bed_id)
        < (select bed.base_mm from bed where bed.id = bed_merge.top_bed_id)
      """,
    message: "That would put a merge's bottom bed above its top one.",
  ),
  db_rules.always(
    "merges_never_overlap",
    "bed_merge",
    """
      not exists (
        select 1 from bed_merge other
          join bed other_bottom on other_bottom.id = other.bottom_bed_id
          join bed own_bottom on own_bottom.id = bed_merge.bottom_bed_id
          join bed own_top on own_top.id = bed_merge.top_bed_id
        where other.scheme_id = bed_merge.scheme_id and other.id <> bed_merge.id
          and other_bottom.base_mm between own_bottom.base_mm and own_top.base_mm)
      """,
    message: "That would put a bed in two of a scheme's merges.",
  ),
]

// `halves_share_a_bed` looks for the specimens on each new slab, with one plan for them all. If
// Postgres expects many on a slab, that plan may scan every specimen, hoping to meet one soon,
// and a barren slab has none. This has it expect one, so that it goes by the slab's index.
// An empty table isn't analyzed, since the first sheet would be planned as if it stayed empty.
const expect_one_specimen_per_slab = db.step(
  "expect_one_specimen_per_slab",
  """
    alter table specimen alter slab_id set (n_distinct = -1);
    do 'begin if exists (select from specimen) then analyze specimen (slab_id); end if; end'
    """,
)

// These keep each label that a record has had, for as long as the record exists.
//
// A sheet may have begun before the record even took that label, and be about to add it. The
// `perform` reads where it would go, so that Postgres sees the clash and runs one of them
// again.
const keep_earlier_labels: List<db.Step> = [
  db.step(
    "keep_earlier_slab_labels",
    """
      create table earlier_slab_label (
        slab_id bigint not null references slab on delete cascade,
        label text not null);
      create unique index earlier_slab_label_key on earlier_slab_label (name_key(label), slab_id);
      create index earlier_label_by_slab on earlier_slab_label (slab_id);
      create function keep_slab_label() returns trigger language plpgsql as '
        begin
          insert into earlier_slab_label values (old.id, old.label) on conflict do nothing;
          perform from slab where name_key(label) = name_key(old.label);
          return null;
        end';
      create trigger relabeled after update of label on slab
        for each row when (old.label <> new.label) execute function keep_slab_label()
      """,
  ),
  db.step(
    "keep_earlier_specimen_labels",
    """
      create table earlier_specimen_label (
        specimen_id bigint not null references specimen on delete cascade,
        label text not null);
      create unique index earlier_specimen_label_key on earlier_specimen_label (name_key(label), specimen_id);
      create index earlier_label_by_specimen on earlier_specimen_label (specimen_id);
      create function keep_specimen_label() returns trigger language plpgsql as '
        begin
          insert into earlier_specimen_label values (old.id, old.label) on conflict do nothing;
          perform from specimen where name_key(label) = name_key(old.label);
          return null;
        end';
      create trigger relabeled after update of label on specimen
        for each row when (old.label <> new.label) execute function keep_specimen_label()
      """,
  ),
]

// The condition is always true. It keeps Postgres from scanning this whole index to find an id,
// which it may do when there's just one slab, however many a lost sheet has left in it.
const index_slabs_only_for_beds = db.step(
  "index_slabs_only_for_beds",
  "drop index slab_by_bed; create index slab_by_bed on slab (bed_id, id) where bed_id is not null",
)
