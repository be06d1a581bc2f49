// The tables, and the rules that the database itself keeps.
import server/db
import server/db_rules
import server/idempotency_sql

// The rules that are in force today, and what each keeps. Their conditions are among the steps
// below, as are the tables' own constraints. src/database.tests compares this with the database.
pub type Rule =
  // Each of a delivery's cartridges has a row or is matched with a count's find, and counts once.
  | delivered_are_booked_or_matched

  // No cartridge's row is deleted.
  | cartridge_stays_on_the_books

  // An installed cartridge stays so. A written-off one can only leave the books, and for good.
  | used_is_never_spare_again

  // A replacement's cartridge never changes once it has one.
  | traced_once

  // A void delivery has taken off as many cartridges as it added, and no other has taken any.
  | void_adds_nothing

  // A void takes no spare from a cupboard that's been counted since its delivery arrived.
  | counted_spares_stay

  // A delivered order only changes if the delivery that closed it is void.
  | reopened_by_its_own_void

  // It isn't reopened while a later delivery has a cartridge left over for it.
  | reopened_has_not_come

  // No order is raised while an unclaimed spare that fits is in its building.
  | no_order_beside_a_spare

  // Nor does one stay raised once there is such a spare.
  | no_spare_beside_an_order

  // A printer that moves leaves no raised order behind.
  | raised_order_follows_its_printer

  // A need's printer is in use, and is running out of that color.
  | need_is_real

  // What a need claims fits its printer, and is in or bound for its building.
  | claim_fits_and_is_near

  // Each claim has a cartridge or a placed order of its own.
  | claims_have_cartridges

pub type Migrations {}

// At startup the server runs any of these that it hasn't run before. To change a table, add a step
// at the end, and never edit one that has run. So some of these rules are dropped further down.
pub Migrations is db.Schema {
  steps = [
    db.app_id("17d53ef35cc74baa"),
    idempotency_sql.create_table,
    db.step(
      "create_building",
      "create table building (id bigserial primary key, name text not null unique)",
    ),
    db.step(
      "create_account",
      """
        create table account (
          id bigserial primary key,
          name text not null,
          role text not null check (role in ('mailroom', 'facilities', 'admin')),
          token_hash bytea unique)
        """,
    ),
    db.step(
      "create_floor",
      """
        create table floor (
          id bigserial primary key,
          building_id bigint not null references building,
          name text not null,
          unique (building_id, name))
        """,
    ),
    db.step(
      "create_catalog",
      """
        create table cartridge_type (
          id bigserial primary key,
          sku text not null unique,
          color text not null,
          rated_pages bigint not null check (rated_pages > 0),
          unique (sku, color));
        create table model (id bigserial primary key, name text not null unique);
        create table fit (
          model_id bigint not null references model,
          sku text not null,
          color text not null,
          position bigint not null,
          primary key (model_id, sku),
          foreign key (sku, color) references cartridge_type (sku, color));
        create index fit_by_sku on fit (sku)
        """,
    ),
    db.step(
      "create_printer",
      """
        create table printer (
          id bigserial primary key,
          name text not null,
          model_id bigint not null references model,
          floor_id bigint not null references floor,
          token_hash bytea unique,
          retired_at timestamptz,
          constraint retired_has_no_token check (retired_at is null or token_hash is null));
        create index printer_by_floor on printer (floor_id);
        create index printer_by_model on printer (model_id)
        """,
    ),
    db.step(
      "create_meter_and_slot",
      """
        create table meter (
          printer_id bigint primary key references printer,
          read_at timestamptz not null,
          page_count bigint not null,
          long_since timestamptz not null,
          long_pages bigint not null,
          short_since timestamptz not null,
          short_pages bigint not null);
        create table slot (
          printer_id bigint not null references printer,
          color text not null,
          state text not null,
          level bigint not null,
          pages_at_level bigint not null,
          set_aside bigint not null,
          first_level bigint not null,
          pages_since_first bigint not null,
          measured_yield bigint,
          last_level bigint,
          zero_since timestamptz,
          runs_out_at timestamptz,
          is_running_out boolean not null,
          primary key (printer_id, color))
        """,
    ),
    db.step(
      "create_delivery_and_cartridge",
      """
        create table delivery (
          id bigserial primary key,
          floor_id bigint not null references floor,
          sku text not null references cartridge_type (sku),
          quantity bigint not null check (quantity > 0),
          arrived_at timestamptz not null,
          unique (sku, id));
        create index delivery_by_floor on delivery (floor_id, id);
        create table cartridge (
          id bigserial primary key,
          delivery_id bigint not null,
          sku text not null,
          floor_id bigint not null references floor,
          place text not null check (place in ('cupboard', 'in_transit', 'installed', 'written_off')),
          since timestamptz not null,
          foreign key (sku, delivery_id) references delivery (sku, id));
        create index cartridge_by_delivery on cartridge (delivery_id);
        create index cartridge_by_sku on cartridge (sku, place);
        create index cartridge_by_floor on cartridge (floor_id, place, sku)
        """,
    ),

    // Dropped. Today's is delivered_are_booked_or_matched.
    db_rules.always(
      "delivered_are_accounted_for",
      "delivery",
      "quantity = (select count(*) from cartridge where delivery_id = delivery.id)",
    ),

    // Dropped. Today's is used_is_never_spare_again.
    db_rules.on_update("used_stays_used", "cartridge", "old.place in ('cupboard', 'in_transit')"),
    db.step(
      "create_replacement",
      """
        create table replacement (
          id bigserial primary key,
          printer_id bigint not null references printer,
          color text not null,
          floor_id bigint not null references floor,
          replaced_at timestamptz not null,
          cartridge_id bigint unique references cartridge);
        create index replacement_by_floor on replacement (floor_id, replaced_at)
        """,
    ),
    db.step(
      "create_need",
      """
        create table need (
          id bigserial primary key,
          printer_id bigint not null references printer,
          color text not null,
          stage text check (stage in ('in_cupboard', 'in_transit', 'on_order')),
          source_floor_id bigint references floor,
          sku text references cartridge_type (sku),
          unique (printer_id, color),
          check (num_nulls(stage, source_floor_id, sku) in (0, 3)));
        create index need_by_source on need (source_floor_id, sku)
        """,
    ),
    db.step(
      "create_order",
      """
        create table toner_order (
          id bigserial primary key,
          status text not null default 'raised',
          printer_id bigint not null references printer,
          color text not null,
          floor_id bigint not null references floor,
          sku text not null references cartridge_type (sku),
          raised_at timestamptz not null default now());
        create unique index raised_once on toner_order (printer_id, color) where status = 'raised';
        create index order_by_floor on toner_order (floor_id, status);
        create index order_by_status on toner_order (status, id)
        """,
    ),
    db_rules.on_insert(
      "no_order_beside_a_spare",
      "toner_order",
      """
        not exists (
          select 1 from printer
          join floor home on home.id = printer.floor_id
          join floor nearby on nearby.building_id = home.building_id
          join fit on fit.model_id = printer.model_id
          where printer.id = new.printer_id and fit.color = new.color
            and (select count(*) from cartridge
              where cartridge.floor_id = nearby.id and cartridge.sku = fit.sku and place = 'cupboard')
            > (select count(*) from need
              where source_floor_id = nearby.id and need.sku = fit.sku and stage = 'in_cupboard'))
        """,
    ),
    db.step(
      "create_move",
      """
        create table move (
          id bigserial primary key,
          status text not null,
          from_floor_id bigint not null references floor,
          to_floor_id bigint not null references floor,
          sku text not null references cartridge_type (sku),
          quantity bigint not null check (quantity > 0),
          sent_at timestamptz not null);
        create index move_by_floor on move (to_floor_id, status);
        alter table cartridge add column move_id bigint references move,
          add constraint in_transit_has_move check ((place = 'in_transit') = (move_id is not null));
        create index cartridge_by_move on cartridge (move_id) where move_id is not null
        """,
    ),
    db.step(
      "add_delivery_is_found",
      "alter table delivery add column is_found boolean not null default false",
    ),
    db.step(
      "add_slot_maybe_set_aside",
      "alter table slot add column maybe_set_aside bigint not null default 0",
    ),

    // A claim holds back an order, so each has to be a real printer's, on a cartridge that's there.
    db_rules.always(
      "need_is_real",
      "need",
      """
        exists (
          select 1 from printer join slot on slot.printer_id = printer.id
          where printer.id = need.printer_id and slot.color = need.color
            and printer.retired_at is null and slot.is_running_out)
        """,
    ),
    db_rules.always(
      "claim_fits_and_is_near",
      "need",
      """
        need.stage is null or exists (
          select 1 from printer
          join fit on fit.model_id = printer.model_id
          join floor home on home.id = printer.floor_id
          join floor source on source.id = need.source_floor_id
          where printer.id = need.printer_id and fit.sku = need.sku and fit.color = need.color
            and source.building_id = home.building_id)
        """,
    ),
    db_rules.always(
      "claims_have_cartridges",
      "floor",
      """
        not exists (
          select 1 from need where need.source_floor_id = floor.id
          group by need.stage, need.sku
          having count(*) > case need.stage
            when 'on_order' then (select count(*) from toner_order
              where toner_order.floor_id = floor.id and toner_order.sku = need.sku and toner_order.status = 'placed')
            else (select count(*) from cartridge
              where cartridge.floor_id = floor.id and cartridge.sku = need.sku
                and cartridge.place = case need.stage when 'in_cupboard' then 'cupboard' else 'in_transit' end)
            end)
        """,
    ),

    // An order can't stay raised either, once a spare turns up, is freed or comes to fit. Counting
    // the claims in a `having` would make each write to a need check every floor.
    db_rules.always(
      "no_spare_beside_an_order",
      "floor",
      """
        not exists (
          select 1 from (
            select cartridge.sku from cartridge
            where cartridge.floor_id = floor.id and cartridge.place = 'cupboard'
            except all
            select need.sku from need
            where need.source_floor_id = floor.id and need.stage = 'in_cupboard') unclaimed
          where unclaimed.sku = any(array(
            select fit.sku from floor home
            join toner_order on toner_order.floor_id = home.id
            join printer on printer.id = toner_order.printer_id
            join fit on fit.model_id = printer.model_id and fit.color = toner_order.color
            where home.building_id = floor.building_id and toner_order.status = 'raised')))
        """,
    ),
    db_rules.on_update(
      "raised_order_follows_its_printer",
      "printer",
      """
        not exists (
          select 1 from toner_order
          where printer_id = new.id and status = 'raised' and floor_id <> new.floor_id)
        """,
    ),
    db_rules.on_delete("cartridge_stays_on_the_books", "cartridge", "false"),
    db.step("add_slot_step", "alter table slot add column step bigint"),

    // `unmatched` is how many of the cartridges that it found no delivery has accounted for.
    db.step(
      "create_cupboard_count",
      """
        create table cupboard_count (
          id bigserial primary key,
          floor_id bigint not null references floor,
          sku text not null references cartridge_type (sku),
          counted_at timestamptz not null,
          unmatched bigint not null check (unmatched >= 0));
        create index count_by_cupboard on cupboard_count (floor_id, sku, counted_at)
        """,
    ),

    // `matched` is how many of its cartridges a count had already put on the books.
    db.step(
      "add_delivery_matched",
      "alter table delivery add column matched bigint not null default 0 check (matched >= 0)",
    ),

    // Dropped. Today's is delivered_are_booked_or_matched.
    db_rules.always(
      "delivered_are_on_the_books_once",
      "delivery",
      "quantity = matched + (select count(*) from cartridge where delivery_id = delivery.id)",
    ),
    db_rules.drop("delivered_are_accounted_for"),
    db.step(
      "add_meter_fell_from",
      "alter table meter add column fell_from bigint[] not null default '\{}'",
    ),

    // For a printer that has already stopped giving a level, the nearest that's known is the pages
    // since it first showed its last one.
    db.step(
      "add_slot_pages_with_no_level",
      """
        alter table slot add column pages_with_no_level bigint not null default 0;
        update slot set pages_with_no_level = pages_at_level where last_level is null
        """,
    ),
    db.step("add_slot_falls", "alter table slot add column falls jsonb not null default '[]'"),
    db.step(
      "add_need_is_urgent",
      """
        alter table need add column is_urgent boolean not null default false;
        update need set is_urgent = true where exists (
          select 1 from slot where slot.printer_id = need.printer_id and slot.color = need.color
            and (slot.zero_since is not null or slot.level between 1 and 5))
        """,
    ),
    db.step("add_slot_zero_came_in_at", "alter table slot add column zero_came_in_at timestamptz"),

    // One with no replacement is from a rise. A cupboard has at most one of those.
    db.step(
      "create_doubt",
      """
        create table doubt (
          id bigserial primary key,
          floor_id bigint not null references floor,
          sku text not null references cartridge_type (sku),
          replacement_id bigint references replacement,
          unique (floor_id, sku, replacement_id));
        create unique index rise_doubted_once on doubt (floor_id, sku) where replacement_id is null;
        create index doubt_by_replacement on doubt (replacement_id)
        """,
    ),

    // Its column is unique too, so no cartridge is traced to two replacements.
    db_rules.on_update(
      "traced_once",
      "replacement",
      "old.cartridge_id is null or new.cartridge_id is not distinct from old.cartridge_id",
    ),

    // `voided_by` needn't be the delivery that brought it, since cartridges of one type are alike.
    db.step(
      "add_delivery_is_void",
      """
        alter table delivery add column is_void boolean not null default false;
        alter table cartridge add column voided_by bigint,
          add foreign key (sku, voided_by) references delivery (sku, id),
          drop constraint cartridge_place_check,
          add constraint cartridge_place_check
            check (place in ('cupboard', 'in_transit', 'installed', 'written_off', 'voided')),
          add constraint voided_has_delivery check ((place = 'voided') = (voided_by is not null));
        create index cartridge_by_void on cartridge (voided_by) where voided_by is not null
        """,
    ),
    db_rules.always(
      "void_adds_nothing",
      "delivery",
      """
        (select count(*) from cartridge where voided_by = delivery.id)
          = case when is_void then quantity - matched else 0 end
        """,
    ),

    // It's null for an order that was closed before this step, so no void reopens that.
    db.step(
      "add_order_closed_by",
      """
        alter table toner_order add column closed_by bigint references delivery,
          add constraint closed_is_delivered check (closed_by is null or status = 'delivered');
        create index order_by_delivery on toner_order (closed_by) where closed_by is not null
        """,
    ),
    db_rules.on_update(
      "reopened_by_its_own_void",
      "toner_order",
      """
        old.status <> 'delivered'
          or exists (select 1 from delivery where delivery.id = old.closed_by and is_void)
        """,
    ),

    // Dropped. Today's is used_is_never_spare_again.
    db_rules.on_update(
      "used_stays_used_or_voided",
      "cartridge",
      """
        old.place in ('cupboard', 'in_transit') or (old.place = 'written_off' and new.place = 'voided')
        """,
    ),
    db_rules.drop("used_stays_used"),

    // An order that's placed again holds back the next, so it mustn't be one that has come.
    db_rules.on_update(
      "reopened_has_not_come",
      "toner_order",
      """
        old.status <> 'delivered' or new.status = 'delivered' or not exists (
          select 1 from floor home
          join floor nearby on nearby.building_id = home.building_id
          join delivery on delivery.floor_id = nearby.id
          where home.id = new.floor_id and delivery.sku = new.sku and delivery.id > old.closed_by
            and not delivery.is_void and not delivery.is_found
            and new.raised_at <= delivery.arrived_at + interval '5 minutes'
            and delivery.quantity > (select count(*) from toner_order where closed_by = delivery.id))
        """,
    ),
    db.step(
      "add_meter_gap",
      """
        alter table meter add column gap_since timestamptz,
          add column gap_pages bigint not null default 0
        """,
    ),
    db.step(
      "add_slot_is_shaken",
      "alter table slot add column is_shaken boolean not null default false",
    ),

    // A count stands against a void, as it does against a late delivery.
    db_rules.on_update(
      "counted_spares_stay",
      "cartridge",
      """
        old.place <> 'cupboard' or new.place <> 'voided' or not exists (
          select 1 from delivery
          join cupboard_count seen on seen.floor_id = delivery.floor_id and seen.sku = delivery.sku
          where delivery.id = new.voided_by and seen.counted_at > delivery.arrived_at)
        """,
    ),

    // `written_off_by` is the late delivery that a write-off is charged to. If that's then matched
    // with a find, the cartridge is off the books as a `Place.duplicate`, stored as 'matched'.
    db.step(
      "add_cartridge_written_off_by",
      """
        alter table cartridge add column written_off_by bigint,
          add foreign key (sku, written_off_by) references delivery (sku, id),
          drop constraint cartridge_place_check,
          add constraint cartridge_place_check
            check (place in ('cupboard', 'in_transit', 'installed', 'written_off', 'voided', 'matched')),
          add constraint matched_has_delivery check (place <> 'matched' or written_off_by is not null);
        create index cartridge_by_write_off on cartridge (written_off_by) where written_off_by is not null
        """,
    ),
    db_rules.on_update(
      "used_is_never_spare_again",
      "cartridge",
      """
        old.place in ('cupboard', 'in_transit') or (old.place = 'written_off'
          and (new.place in ('voided', 'matched')
            or (new.place = 'written_off' and new.floor_id = old.floor_id and new.since = old.since)))
        """,
    ),
    db_rules.drop("used_stays_used_or_voided"),

    // It wasn't saved which deliveries were late. But a late one's cartridges were all installed or
    // written off at one moment, after a count that came after it arrived.
    db.step(
      "fill_written_off_by",
      """
        update cartridge set written_off_by = delivery_id
        where place = 'written_off' and delivery_id in (
          select gone.id from (
            select delivery.*, min(own.since) as gone_at from delivery
            join cartridge own on own.delivery_id = delivery.id and own.place <> 'voided'
            where not delivery.is_found group by delivery.id
            having min(own.since) = max(own.since) and bool_and(own.floor_id = delivery.floor_id)) gone
          join cupboard_count seen on seen.floor_id = gone.floor_id and seen.sku = gone.sku
          where gone.arrived_at < seen.counted_at and seen.counted_at < gone.gone_at)
        """,
    ),
    db_rules.always(
      "delivered_are_booked_or_matched",
      "delivery",
      """
        quantity = matched + (select count(*) from cartridge where delivery_id = delivery.id)
          - (select count(*) from cartridge where written_off_by = delivery.id and place = 'matched')
        """,
    ),
    db_rules.drop("delivered_are_on_the_books_once"),
  ]
}
