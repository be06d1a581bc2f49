// The tables, and the rules that the database itself keeps.
import server/db
import server/idempotency_sql

pub type Migrations {}

// At startup the server runs any of these that it hasn't run before. To change a table, add a step
// at the end, and never edit one that has run.
pub Migrations is db.Schema {
  steps = [
    db.app_id("17d53ef35cc74baa"),
    idempotency_sql.create_table,
    db.step(
      "create_building",
      "create table building (id bigserial primary key, name text not null unique)",
    ),
    db.step(
      "create_account",
      """
        create table account (
          id bigserial primary key,
          name text not null,
          role text not null check (role in ('mailroom', 'facilities', 'admin')),
          token_hash bytea unique)
        """,
    ),
    db.step(
      "create_floor",
      """
        create table floor (
          id bigserial primary key,
          building_id bigint not null references building,
          name text not null,
          unique (building_id, name))
        """,
    ),
    db.step(
      "create_catalog",
      """
        create table cartridge_type (
          id bigserial primary key,
          sku text not null unique,
          color text not null,
          rated_pages bigint not null check (rated_pages > 0),
          unique (sku, color));
        create table model (id bigserial primary key, name text not null unique);
        create table fit (
          model_id bigint not null references model,
          sku text not null,
          color text not null,
          position bigint not null,
          primary key (model_id, sku),
          foreign key (sku, color) references cartridge_type (sku, color));
        create index fit_by_sku on fit (sku)
        """,
    ),
    db.step(
      "create_printer",
      """
        create table printer (
          id bigserial primary key,
          name text not null,
          model_id bigint not null references model,
          floor_id bigint not null references floor,
          token_hash bytea unique,
          retired_at timestamptz,
          constraint retired_has_no_token check (retired_at is null or token_hash is null));
        create index printer_by_floor on printer (floor_id);
        create index printer_by_model on printer (model_id)
        """,
    ),
    db.step(
      "create_meter_and_slot",
      """
        create table meter (
          printer_id bigint primary key references printer,
          read_at timestamptz not null,
          page_count bigint not null,
          long_since timestamptz not null,
          long_pages bigint not null,
          short_since timestamptz not null,
          short_pages bigint not null);
        create table slot (
          printer_id bigint not null references printer,
          color text not null,
          state text not null,
          level bigint not null,
          pages_at_level bigint not null,
          set_aside bigint not null,
          first_level bigint not null,
          pages_since_first bigint not null,
          measured_yield bigint,
          last_level bigint,
          zero_since timestamptz,
          runs_out_at timestamptz,
          is_running_out boolean not null,
          primary key (printer_id, color))
        """,
    ),
  ]
}
