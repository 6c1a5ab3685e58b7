// The tables. The tests check every statement in the program against them.
import server/db
import server/db_rules
import server/idempotency_sql
import server/owned

pub type Migrations {}

// At startup the server runs any of these that it hasn't run before. To change a table, add a step
// at the end, and never edit one that has run.
pub Migrations is db.Schema {
  steps = [
    // Another app has another id, so neither starts on the other's database.
    db.app_id("b920524214efbe64"),
    idempotency_sql.create_table,
    db.step(
      "create_account",
      "create table account (handle text primary key, token_hash bytea not null unique)",
    ),
    owned.create_memberships_table,
    db.step("create_rig", "create table rig (id text primary key, name text not null)"),
    db_rules.always(
      "rig_quota",
      "account",
      "(select count(*) from st_seat where who = account.handle and role = 'streamer') <= 50",
      message: "A streamer can have at most 50 rigs.",
    ),
    db_rules.always(
      "helper_quota",
      "rig",
      "(select count(*) from st_seat where tenant = rig.id and role = 'helper') <= 20",
      message: "A rig can have at most 20 helpers.",
    ),
    db.step(
      "create_point",
      """
        create table point (
          id bigserial primary key,
          rig_id text not null references rig on delete cascade,
          name text not null,
          kind text not null,
          is_private boolean not null,
          picture_delay_ms integer check (picture_delay_ms between 0 and 86400000),
          unique (rig_id, id),
          constraint point_name_taken unique (rig_id, name))
        """,
    ),
    db_rules.always(
      "point_quota",
      "rig",
      "(select count(*) from point where rig_id = rig.id) <= 200",
      message: "A rig can have at most 200 points.",
    ),
    db.step(
      "create_connection",
      """
        create table connection (
          id bigserial primary key,
          rig_id text not null references rig on delete cascade,
          from_id bigint not null,
          to_id bigint not null,
          delay_ms integer not null check (delay_ms between 0 and 86400000),
          unique (rig_id, id),
          foreign key (rig_id, from_id) references point (rig_id, id),
          foreign key (rig_id, to_id) references point (rig_id, id));
        create index connection_by_start on connection (rig_id, from_id);
        create index connection_by_end on connection (rig_id, to_id)
        """,
    ),
    db_rules.always(
      "connection_quota",
      "rig",
      "(select count(*) from connection where rig_id = rig.id) <= 1000",
      message: "A rig can have at most 1000 connections.",
    ),
    db.step(
      "create_scene",
      """
        create table scene (
          id bigserial primary key,
          rig_id text not null references rig on delete cascade,
          name text not null,
          picture_delay_ms integer not null check (picture_delay_ms between 0 and 86400000),
          unique (rig_id, id),
          constraint scene_name_taken unique (rig_id, name));
        create table mute (
          rig_id text not null,
          scene_id bigint not null,
          connection_id bigint not null,
          primary key (rig_id, scene_id, connection_id),
          foreign key (rig_id, scene_id) references scene (rig_id, id) on delete cascade,
          foreign key (rig_id, connection_id) references connection (rig_id, id) on delete cascade);
        create index mute_by_connection on mute (rig_id, connection_id)
        """,
    ),
    db_rules.always(
      "scene_quota",
      "rig",
      "(select count(*) from scene where rig_id = rig.id) <= 100",
      message: "A rig can have at most 100 scenes.",
    ),
    db.step(
      "create_approval",
      """
        create table approval (
          rig_id text not null,
          scene_id bigint not null,
          fingerprint text not null,
          primary key (rig_id, scene_id),
          foreign key (rig_id, scene_id) references scene (rig_id, id) on delete cascade)
        """,
    ),
    db.step(
      "create_need",
      """
        create table need (
          rig_id text not null,
          scene_id bigint not null,
          from_id bigint not null,
          to_id bigint not null,
          heard boolean not null,
          primary key (rig_id, scene_id, from_id, to_id),
          foreign key (rig_id, scene_id) references scene (rig_id, id) on delete cascade,
          foreign key (rig_id, from_id) references point (rig_id, id) on delete cascade,
          foreign key (rig_id, to_id) references point (rig_id, id) on delete cascade);
        create index need_by_source on need (rig_id, from_id);
        create index need_by_listener on need (rig_id, to_id)
        """,
    ),
    db_rules.always(
      "need_quota",
      "scene",
      "(select count(*) from need where rig_id = scene.rig_id and scene_id = scene.id) <= 200",
      message: "A scene can have at most 200 needs.",
    ),
    db.step(
      "add_connection_can_mute",
      "alter table connection add column can_mute boolean not null default true",
    ),
    // A mute can only refer to a connection whose can_mute is true. A step from db_rules could say
    // that too, but it would add a check to each mute that's made or deleted.
    db.step(
      "key_connection_by_can_mute",
      "alter table connection add unique (rig_id, id, can_mute)",
    ),
    db.step(
      "mute_needs_can_mute",
      """
        alter table mute
          add column can_mute boolean not null default true check (can_mute),
          drop constraint mute_rig_id_connection_id_fkey,
          add constraint mute_rig_id_connection_id_fkey foreign key (rig_id, connection_id, can_mute)
            references connection (rig_id, id, can_mute) on delete cascade
        """,
    ),
  ]
}
