// The tables. `stet test` checks every statement in the program against them.
import server/db
import server/db_rules
import server/idempotency_sql

pub type Migrations {}

// At startup the server runs any of these that it hasn't run before. To change a table, add a step
// at the end, and never edit one that has run. For a rule that spans rows, such as a total, add a
// step from server/db_rules (`stet doc SQL-RULES.checked`).
pub Migrations is db.Schema {
  steps = [
    // Another app has another id, so neither starts on the other's database. Only change it if you
    // copy this project to begin a new app.
    db.app_id("ef31405d73b56a56"),
    idempotency_sql.create_table,
    db.step(
      "create_account",
      """
        create table account (
          id bigserial primary key,
          name text not null,
          role text not null,
          token_hash bytea unique);
        insert into account (name, role) values ('admin', 'staff')
        """,
    ),
    db.step("create_estate", "create table estate (id bigserial primary key, name text not null)"),
    db.step(
      "create_member",
      """
        create table member (
          estate_id bigint not null references estate,
          account_id bigint not null references account,
          part text not null,
          primary key (estate_id, account_id));
        create index member_by_account on member (account_id)
        """,
    ),
    db.step(
      "create_wine",
      """
        create table wine (
          id bigserial primary key,
          estate_id bigint not null references estate,
          name text not null,
          value_cents bigint check (value_cents >= 0),
          unique (estate_id, id));
        create unique index wine_is_listed_once on wine (estate_id, lower(name))
        """,
    ),
    db.step(
      "create_heir",
      """
        create table heir (
          id bigserial primary key,
          estate_id bigint not null references estate,
          name text not null,
          share bigint not null check (share >= 0),
          unique (estate_id, id));
        alter table member
          add heir_id bigint,
          add foreign key (estate_id, heir_id) references heir (estate_id, id),
          add constraint heir_is_named check ((part = 'heir') = (heir_id is not null))
        """,
    ),
    db.step(
      "create_bottle",
      """
        alter table estate
          add last_bottle bigint not null default 0,
          add last_case bigint not null default 0;
        create table movement (
          id bigserial primary key,
          estate_id bigint not null references estate,
          kind text not null check (kind in ('found', 'sold', 'lost', 'handed_over')),
          bottles bigint[] not null,
          wine_id bigint check ((kind = 'found') = (wine_id is not null)),
          note text not null,
          recorded_by bigint not null,
          recorded_at timestamptz not null default now(),
          unique (estate_id, id),
          foreign key (estate_id, wine_id) references wine (estate_id, id));
        create table bottle (
          estate_id bigint not null references estate,
          number bigint not null,
          wine_id bigint not null,
          case_number bigint,
          primary key (estate_id, number),
          foreign key (estate_id, wine_id) references wine (estate_id, id));
        create index bottle_by_wine on bottle (estate_id, wine_id, number)
        """,
    ),
    // A bottle is held if `left_by` is null, and otherwise its state is that movement's kind. So it
    // has exactly one state, and the rules below keep that in step with the journal.
    db.step(
      "add_departures",
      """
        alter table movement
          add heir_id bigint,
          add proceeds_cents bigint,
          add foreign key (estate_id, heir_id) references heir (estate_id, id),
          add constraint handover_has_heir check ((kind = 'handed_over') = (heir_id is not null)),
          add constraint sale_has_proceeds check ((kind = 'sold') = (proceeds_cents is not null));
        alter table bottle
          add left_by bigint,
          add foreign key (estate_id, left_by) references movement (estate_id, id);
        create index bottle_by_departure on bottle (estate_id, left_by) where left_by is not null
        """,
    ),
    db.step(
      "add_voiding",
      """
        alter table movement add voided_by bigint, add voided_at timestamptz, add void_reason text;
        alter table bottle
          add is_struck_off boolean not null default false,
          add constraint struck_off_while_held check (not is_struck_off or left_by is null)
        """,
    ),
    db_rules.on_update("void_is_final", "movement", "old.voided_at is null"),
    db_rules.on_update(
      "bottle_leaves_once",
      "bottle",
      """
        not old.is_struck_off and (old.left_by is null
          or exists (select 1 from movement where id = old.left_by and voided_at is not null))
        """,
    ),
    db_rules.on_delete("bottle_stays_on_record", "bottle", "false"),
    db_rules.always(
      "departure_has_its_bottles",
      "movement",
      """
        (select count(*) from bottle where estate_id = movement.estate_id and left_by = movement.id)
          = case when kind = 'found' or voided_at is not null then 0 else cardinality(bottles) end
        """,
    ),
    db.step(
      "create_gift",
      """
        create table gift (
          estate_id bigint not null references estate,
          wine_id bigint not null,
          heir_id bigint not null,
          bottles bigint not null check (bottles > 0),
          shrink_order bigint not null,
          primary key (estate_id, wine_id, heir_id),
          foreign key (estate_id, wine_id) references wine (estate_id, id),
          foreign key (estate_id, heir_id) references heir (estate_id, id))
        """,
    ),
    db_rules.on_update(
      "movement_is_only_voided",
      "movement",
      """
        (new.id, new.estate_id, new.kind, new.bottles, new.wine_id, new.heir_id,
          new.proceeds_cents, new.note, new.recorded_by, new.recorded_at)
        is not distinct from
        (old.id, old.estate_id, old.kind, old.bottles, old.wine_id, old.heir_id,
          old.proceeds_cents, old.note, old.recorded_by, old.recorded_at)
        """,
    ),
    db_rules.on_delete("movement_stays_on_record", "movement", "false"),
    // This replaces departure_has_its_bottles, which only counted them. Keeping both would slow a
    // large movement, as each rule that reads the bottles does.
    db_rules.always(
      "departure_has_what_it_lists",
      "movement",
      """
        (select array_agg(number order by number) from bottle
          where estate_id = movement.estate_id and left_by = movement.id)
        is not distinct from
        case when kind <> 'found' and voided_at is null
          then (select array_agg(listed order by listed) from unnest(movement.bottles) listed) end
        """,
    ),
    db_rules.drop("departure_has_its_bottles"),
    // The update is as near as SQL gets to `unicode.name_key`. Where an estate already has twins,
    // only the first gets a key.
    db.step(
      "add_wine_name_key",
      """
        alter table wine add name_key text;
        update wine set name_key = earliest.key
        from (
          select min(id) as id,
            replace(replace(lower(normalize(btrim(name))), 'ς', 'σ'), 'ß', 'ss') as key
          from wine group by estate_id, key) earliest
        where wine.id = earliest.id;
        create unique index wine_by_name_key on wine (estate_id, name_key)
        """,
    ),
    db.step(
      "end_stored_admin_token",
      """
        update account set token_hash = null where id = 1;
        alter table account add constraint admin_token_is_a_setting check (id <> 1 or token_hash is null)
        """,
    ),
    // A row says that a bottle is fixed to an heir, and outlasts the bottle's leaving. It's kept
    // apart from the bottle, which only clerks may change.
    db.step(
      "create_fixing",
      """
        create table fixing (
          estate_id bigint not null,
          number bigint not null,
          heir_id bigint not null,
          primary key (estate_id, number),
          foreign key (estate_id, number) references bottle (estate_id, number),
          foreign key (estate_id, heir_id) references heir (estate_id, id))
        """,
    ),
    // To Postgres, a new estate has one row, so any index that begins with estate_id seems as good
    // as a table's key, even for checking a foreign key. These conditions leave out no row that's
    // needed, but only a statement that names their column can use the index.
    db.step(
      "keep_bottle_lookups_on_the_key",
      """
        drop index bottle_by_wine;
        create index bottle_by_wine on bottle (estate_id, wine_id, number) where wine_id is not null
        """,
    ),
    db.step(
      "keep_wine_lookups_on_the_key",
      """
        drop index wine_is_listed_once, wine_by_name_key;
        create unique index wine_is_listed_once on wine (estate_id, lower(name)) where name is not null;
        create unique index wine_by_name_key on wine (estate_id, name_key) where name_key is not null
        """,
    ),
  ]
}
