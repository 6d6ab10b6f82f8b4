// The tables.
import server/db
import server/idempotency_sql
import server/jobs_sql

pub type Migrations {}

// At startup the server runs any of these that it hasn't run before. To change a table, add a step
// at the end, and never edit one that has run.
pub Migrations is db.Schema {
  steps = [
    db.app_id("fba4196991c30d17"),
    idempotency_sql.create_table,
    jobs_sql.create_calls_table,
    db.step(
      "create_account",
      """
        create table account (
          id bigserial primary key,
          name text not null,
          role text not null,
          token_hash bytea unique);
        insert into account (name, role) values ('admin', 'staff')
        """,
    ),
    db.step(
      "create_repeater",
      """
        create table repeater (
          id bigserial primary key,
          band text,
          output_hz bigint not null,
          input_hz bigint not null,
          offset_hz bigint not null,
          split boolean not null,
          tone text,
          location text not null,
          county text not null,
          mode text not null,
          status text not null,
          constraint input_is_output_plus_offset check (input_hz = output_hz + offset_hz))
        """,
    ),
    // Only the first account, which is the admin's, starts without one.
    db.step("add_account_email", "alter table account add column email text"),
    db.step(
      "create_saved_search",
      """
        create table saved_search (
          id bigserial primary key,
          member_id bigint not null references account on delete cascade,
          name text not null,
          filter text not null);
        create index saved_search_by_member on saved_search (member_id, id)
        """,
    ),
    db.step(
      "create_alert",
      """
        create table repeater_change (
          id bigserial primary key,
          made_at timestamptz not null default now(),
          before jsonb,
          after jsonb not null,
          last_search_id bigint not null);
        create table alert (
          member_id bigint not null references account on delete cascade,
          change_id bigint not null references repeater_change,
          search_ids bigint[] not null,
          constraint alerted_once primary key (member_id, change_id))
        """,
    ),
    db.step(
      "add_alert_delivery",
      "alter table alert add column delivery text not null default 'waiting', add column mark text",
    ),
    // The segments of band_plan.stet. A test fails if the two differ, so a new plan needs a step
    // that replaces this constraint.
    db.step(
      "add_offset_check",
      """
        alter table repeater add constraint offset_is_standard_or_split check (split or case
          when output_hz between 29610000 and 29700000 then offset_hz = -100000
          when output_hz between 51620000 and 51980000 then offset_hz = -500000
          when output_hz between 52500000 and 52980000 then offset_hz = -500000
          when output_hz between 53500000 and 53980000 then offset_hz = -500000
          when output_hz between 145100000 and 145500000 then offset_hz = -600000
          when output_hz between 146610000 and 146999999 then offset_hz = -600000
          when output_hz between 147000000 and 147390000 then offset_hz = 600000
          when output_hz between 223850000 and 224980000 then offset_hz = -1600000
          when output_hz between 440000000 and 444999999 then offset_hz = 5000000
          when output_hz between 445000000 and 450000000 then offset_hz = -5000000
          when output_hz between 927000000 and 928000000 then offset_hz = -25000000
          when output_hz between 1282000000 and 1288000000 then offset_hz = -12000000
          else false end) not valid
        """,
    ).ignorable(),
    db.step(
      "validate_offset_check",
      "alter table repeater validate constraint offset_is_standard_or_split",
    ).ignorable(),
    // The admin's only token is ADMIN_TOKEN. A stored one would outlast a change of that.
    db.step(
      "add_admin_token_check",
      """
        alter table account add constraint admin_has_no_stored_token
          check (id <> 1 or token_hash is null) not valid;
        update account set token_hash = null where id = 1
        """,
    ).ignorable(),
    db.step("add_repeater_callsign", "alter table repeater add column callsign text"),
    db.step(
      "add_repeater_position",
      """
        alter table repeater add column latitude numeric(8, 6), add column longitude numeric(9, 6),
          add constraint both_coordinates_or_neither
            check ((latitude is null) = (longitude is null)) not valid
        """,
    ),
    db.step(
      "validate_position_check",
      "alter table repeater validate constraint both_coordinates_or_neither",
    ).ignorable(),
    // `near` is as it was typed, and the other two are the point that it means.
    db.step(
      "add_saved_search_point",
      """
        alter table saved_search add column near text,
          add column near_latitude numeric(8, 6), add column near_longitude numeric(9, 6)
        """,
    ),
    // A key that has the member in it keeps a row from referring to someone else's search.
    db.step(
      "create_past_search",
      """
        alter table saved_search add constraint search_of_member unique (member_id, id);
        drop index saved_search_by_member;
        create table past_search (
          member_id bigint not null,
          search_id bigint not null,
          last_change_id bigint not null,
          filter text not null,
          near_latitude numeric(8, 6),
          near_longitude numeric(9, 6),
          primary key (member_id, search_id, last_change_id),
          foreign key (member_id, search_id) references saved_search (member_id, id)
            on delete cascade)
        """,
    ),
    db.step(
      "add_saved_search_moves",
      "alter table saved_search add column moves bigint not null default 0",
    ),
  ]
}
