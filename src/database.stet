// The tables.
import server/db
import server/idempotency_sql

pub type Migrations {}

// At startup the server runs any of these that it hasn't run before. To change a table, add a step
// at the end, and never edit one that has run.
pub Migrations is db.Schema {
  steps = [
    // Another app has another id, so neither starts on the other's database. Only change it if you
    // copy this project to begin a new app.
    db.app_id("e712750e51a5d3e9"),
    idempotency_sql.create_table,
    db.step(
      "create_account",
      """
        create table account (
          id bigserial primary key,
          name text not null,
          role text not null,
          token_hash bytea unique);
        insert into account (name, role) values ('admin', 'staff')
        """,
    ),
    db.step(
      "create_flight",
      """
        create table flight (
          id bigserial primary key,
          flier_id bigint not null references account,
          motor_class text not null,
          site text,
          site_key text,
          elevation_m numeric(20, 2) not null,
          flown_on date not null,
          apogee_altitude_m numeric(20, 2),
          apogee_time_s numeric(20, 6),
          confirmed_time_s numeric(20, 6),
          highest_altitude_m numeric(20, 2) not null,
          accepted_samples bigint not null,
          skipped_rows bigint not null,
          first_skipped jsonb not null,
          descent_samples bigint not null,
          max_pressure_rate bigint not null,
          launch_altitude_m numeric(20, 2) not null,
          check (num_nulls(apogee_altitude_m, apogee_time_s, confirmed_time_s) in (0, 3)));
        create index flight_by_flier on flight (flier_id, id);

        create table point (
          flight_id bigint not null references flight on delete cascade,
          time numeric(20, 6) not null,
          raw_altitude numeric(20, 2) not null,
          altitude numeric(20, 2) not null,
          velocity numeric(20, 2) not null,
          in_spike boolean not null,
          in_lockout boolean not null,
          primary key (flight_id, time))
        """,
    ),
    db.step(
      "index_flight_searches",
      """
        create index flight_by_date on flight (flown_on, id);
        create index flight_by_motor_class on flight (motor_class, flown_on, id)
        """,
    ),
    db.step(
      "add_flight_layout",
      """
        alter table flight
          add column time_column text not null default 'time_s',
          add column time_unit text not null default 's',
          add column reading_column text not null default 'pressure_pa',
          add column reading_unit text not null default 'Pa'
        """,
    ),
    // Like `names.key`, this turns a dotless ı into an i, and drops any dot above an i.
    db.step(
      "merge_turkish_i_in_site_keys",
      """
        update flight
        set site_key = normalize(
          regexp_replace(
            normalize(replace(site_key, 'ı', 'i'), nfd),
            '(?<=i[\u{300}-\u{36f}]*)\u{307}', '', 'g'),
          nfc)
        where site_key ~ '[ı\u{307}]'
        """,
    ),
  ]
}
