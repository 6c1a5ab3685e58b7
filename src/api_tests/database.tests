// What the database itself holds to, and what it keeps from earlier releases.
import error
import sql
import server/db { Schema }
import server/test_db
import /src/database
import /src/main { with_saved_rows, with_server }
import ./calls { add_point, add_rig, add_scene, admin, approve, set_need }
import ./sample_rigs { add_room, add_safe_scene, add_show }

with main

test "deleting a rig deletes all that's in it" {
  with_server(() => {
    show = add_show()
    expect approve(show.streamer, add_safe_scene(show, "Talk")).status() == 204
    pause = add_safe_scene(show, "Pause")
    expect set_need(show.helper, pause, show.point("Mic"), show.point("Stream"), false).status()
      == 204
    expect show.streamer.delete(show.path).status() == 204
    expect test_db.rows("""
      select rig_id from point union select rig_id from connection union select rig_id from scene
      union select rig_id from mute union select rig_id from approval union select tenant from st_seat
      union select rig_id from need
      """)
      .is_empty()
  })
}

test "the database itself keeps connections, mutes, needs and approvals within their rig" {
  with_server(() => {
    show = add_show()
    other_rig = add_rig(show.streamer, "Laptop")
    _ = add_point(show.streamer, other_rig, "Desk", "mixer")
    _ = add_scene(show.streamer, other_rig, "Talk")

    // Point 6 and the scene are in the other rig. Point 1 and the connections are in the show's.
    with db.Db = test_db.of_scene() {
      expect db.execute("update connection set from_id = 6") fails error.Error { status: 409, .. }
      expect db.execute("update connection set to_id = 6") fails error.Error { status: 409, .. }
      expect db.execute("insert into mute select rig_id, id, 1 from scene") fails error.Error {
        status: 409,
        ..,
      }

      expect db.execute("insert into mute select rig_id, 1, id from connection") fails error.Error {
        status: 409,
        ..,
      }

      expect db.execute(
        "insert into approval select rig_id, 1, '' from point where id = 1"
      ) fails error.Error { status: 409, .. }

      for (rig_of_point, from, to) in [(6, 1, 6), (6, 6, 1), (1, 1, 5)] {
        expect db.execute(
          "insert into need select rig_id, 1, {from}, {to}, true from point where id = {rig_of_point}"
        ) fails error.Error { status: 409, .. }
      }
    }
  })
}

test "the database itself keeps a connection live if it can't be muted" {
  with_server(() => {
    room = add_room()
    live = room.add_scene("Live")
    room.set_can_mute(4, false)
    expect room.helper.put("{live}/mutes/1", "").status() == 204
    with db.Db = test_db.of_scene() {
      expect db.execute("insert into mute select rig_id, id, 4 from scene") fails error.Error {
        status: 409,
        ..,
      }

      expect db.execute("update connection set can_mute = false") fails error.Error {
        status: 409,
        ..,
      }
    }
  })
}

// The earlier release had run the migrations before add_connection_can_mute, and the server runs
// the rest as it starts. New steps only go at the end, so this number never changes.
const steps_before_can_mute = 16

test "a connection that an earlier release saved can be muted, and keeps its mutes" {
  inserts: List<Sql> = [
    "insert into rig values ('tenant:' || md5(''), 'Old')",
    "insert into st_seat (tenant, who, role) select id, 'service:admin', 'streamer' from rig",
    "insert into point (rig_id, name, kind, is_private) select id, 'Desk', 'mixer', false from rig",
    "insert into connection (rig_id, from_id, to_id, delay_ms) select id, 1, 1, 5 from rig",
    "insert into scene (rig_id, name, picture_delay_ms) select id, 'Live', 0 from rig",
    "insert into mute select id, 1, 1 from rig",
  ]
  with_saved_rows(database.Migrations.steps[..steps_before_can_mute], inserts, () => {
    rig = "/rigs/{admin().get("/rigs").text_at("items.0.id")}"
    expect admin().get("{rig}/connections").body
      == `[{"id":1,"from":1,"to":1,"delay_ms":5,"can_mute":true}]`
    expect admin().get("{rig}/scenes/1").json_at("muted") == "[1]"
  })
}
