// What the database itself holds to, and what it keeps from earlier releases.
import error
import server/db
import server/test_db
import /src/main { with_server }
import ./calls { add_point, add_rig, add_scene, approve, set_need }
import ./sample_rigs { add_safe_scene, add_show }

with main

test "deleting a rig deletes all that's in it" {
  with_server(() => {
    show = add_show()
    expect approve(show.streamer, add_safe_scene(show, "Talk")).status() == 204
    pause = add_safe_scene(show, "Pause")
    expect set_need(show.helper, pause, show.point("Mic"), show.point("Stream"), false).status()
      == 204
    expect show.streamer.delete(show.path).status() == 204
    expect test_db.rows("""
      select rig_id from point union select rig_id from connection union select rig_id from scene
      union select rig_id from mute union select rig_id from approval union select tenant from st_seat
      union select rig_id from need
      """)
      .is_empty()
  })
}

test "the database itself keeps connections, mutes, needs and approvals within their rig" {
  with_server(() => {
    show = add_show()
    other_rig = add_rig(show.streamer, "Laptop")
    _ = add_point(show.streamer, other_rig, "Desk", "mixer")
    _ = add_scene(show.streamer, other_rig, "Talk")

    // Point 6 and the scene are in the other rig. Point 1 and the connections are in the show's.
    with db.Db = test_db.of_scene() {
      expect db.execute("update connection set from_id = 6") fails error.Error { status: 409, .. }
      expect db.execute("update connection set to_id = 6") fails error.Error { status: 409, .. }
      expect db.execute("insert into mute select rig_id, id, 1 from scene") fails error.Error {
        status: 409,
        ..,
      }

      expect db.execute("insert into mute select rig_id, 1, id from connection") fails error.Error {
        status: 409,
        ..,
      }

      expect db.execute(
        "insert into approval select rig_id, 1, '' from point where id = 1"
      ) fails error.Error { status: 409, .. }

      for (rig_of_point, from, to) in [(6, 1, 6), (6, 6, 1), (1, 1, 5)] {
        expect db.execute(
          "insert into need select rig_id, 1, {from}, {to}, true from point where id = {rig_of_point}"
        ) fails error.Error { status: 409, .. }
      }
    }
  })
}
