import tasks
import server/db
import server/scenarios { kill, start }
import server/test_db
import /src/main { with_server }
import ./calls { add_point, approve, approve_as_seen, status_of }
import ./sample_rigs { add_room, add_safe_scene, add_show, add_studio }

with main

test "a scene is only approved once its leak and its echo are muted, and only by the streamer" {
  with_server(() => {
    show = add_show()
    scene = show.add_scene("Talk")
    expect approve(show.streamer, scene).text_at("code") == "leak"
    _ = show.helper.put("{scene}/mutes/{show.connection("Talkback", "Desk")}", "")
    expect approve(show.streamer, scene).text_at("code") == "echo"
    _ = show.helper.put("{scene}/mutes/{show.connection("Desk", "Guest")}", "")
    expect approve(show.helper, scene).status() == 403 and status_of(show.helper, scene) == "ready"
    expect approve(show.streamer, scene).status() == 204

    kill()
    start([])
    expect status_of(show.helper, scene) == "approved"
    expect show.helper.delete("{scene}/approval").status() == 403
    expect show.streamer.delete("{scene}/approval").status() == 204
    expect status_of(show.helper, scene) == "ready"
  })
}

test "a change to a scene's routing ends its approval, and other changes don't" {
  with_server(() => {
    show = add_show()
    (talk, other) = (add_safe_scene(show, "Talk"), add_safe_scene(show, "Other"))
    (mic, connections) = ("{show.path}/points/{show.point("Mic")}", "{show.path}/connections")
    ears = "{show.path}/points/{add_point(show.helper, show.path, "Ears", "headphones")}"
    expect approve(show.streamer, talk).status() == 204

    (leak, echo) = (show.connection("Talkback", "Desk"), show.connection("Desk", "Guest"))
    on_air = show.connection("Desk", "Stream")
    (method, path, body, expected) = each(
      ("DELETE", "{talk}/mutes/{leak}", "", "blocked"),
      ("DELETE", "{talk}/mutes/{echo}", "", "blocked"),
      ("PATCH", copy mic, `{"is_private":true}`, "blocked"),
      ("POST", copy connections, `{"from":2,"to":1,"delay_ms":0}`, "blocked"),
      ("PATCH", "{show.path}/points/{show.point("Talkback")}", `{"is_private":false}`, "lapsed"),
      ("PATCH", "{connections}/{on_air}", `{"delay_ms":31}`, "lapsed"),
      ("DELETE", "{connections}/{on_air}", "", "lapsed"),
      ("PUT", "{talk}/mutes/{on_air}", "", "lapsed"),
      ("PATCH", copy talk, `{"picture_delay_ms":0}`, "lapsed"),
      ("PATCH", copy mic, `{"picture_delay_ms":0}`, "lapsed"),
      ("POST", "{show.path}/points", `{"name":"Bus","kind":"mixer"}`, "lapsed"),
      ("DELETE", copy ears, "", "lapsed"),
      ("POST", copy connections, `{"from":1,"to":6,"delay_ms":0}`, "lapsed"),
      ("PATCH", copy mic, `{"name":"Boom"}`, "approved"),
      ("PATCH", copy talk, `{"name":"Chat"}`, "approved"),
      ("DELETE", "{connections}/{leak}", "", "approved"),
      ("PATCH", copy other, `{"picture_delay_ms":0}`, "approved"),
      ("DELETE", copy other, "", "approved"),
      ("PATCH", "{connections}/{leak}", `{"delay_ms":9}`, "approved"),
      ("DELETE", "{other}/mutes/{leak}", "", "approved"),
    )
    expect show.helper.call(method, path, body).status() < 300
    expect status_of(show.streamer, talk) == expected
  })
}

test "an approval is for the routing in the report that the streamer saw" {
  with_server(() => {
    show = add_show()
    talk = add_safe_scene(show, "Talk")
    seen = show.streamer.get("{talk}/report")

    // This puts the talkback on air in a way that the check itself allows.
    _ = show.helper.patch("{show.path}/points/{show.point("Talkback")}", `{"is_private":false}`)
    _ = show.helper.delete("{talk}/mutes/{show.connection("Talkback", "Desk")}")
    expect approve_as_seen(show.streamer, talk, seen).text_at("code") == "changed"
    expect approve(show.streamer, talk).status() == 204

    _ = show.helper.put("{talk}/mutes/{show.connection("Talkback", "Desk")}", "")
    expect status_of(show.streamer, talk) == "lapsed"
    _ = show.helper.delete("{talk}/mutes/{show.connection("Talkback", "Desk")}")
    expect status_of(show.streamer, talk) == "approved"

    _ = show.helper.put("{talk}/mutes/{show.connection("Talkback", "Desk")}", "")
    expect approve(show.streamer, talk).status() == 204
    expect status_of(show.streamer, talk) == "approved"
  })
}

test "a live connection that's deleted and added again lapses an approval, though it sounds the same" {
  with_server(() => {
    room = add_room()
    live = room.add_scene("Live", muted: [4])
    expect approve(room.streamer, live).status() == 204
    before = room.report(live)
    expect room.helper.delete("{room.path}/connections/6").status() == 204
    _ = room.connect("Game", "Desk", 10)
    after = room.report(live)
    expect after.arrivals == before.arrivals and after.status is :lapsed
  })
}

// ../approval.tests pins how a routing is encoded. This also pins how it's loaded.
test "an approval that an earlier release saved still counts" {
  with_server(() => {
    show = add_show()
    talk = add_safe_scene(show, "Talk")
    saved = "bfb001f77156ae9650ed35c011bf9feff804534309b6b177d20948a0b4b16482"
    with db.Db = test_db.of_scene() {
      expect db.execute("insert into approval select rig_id, id, {saved} from scene") == 1
    }

    expect status_of(show.helper, talk) == "approved"
    expect show.helper.get(talk).json_at("needs") == "[]"
  })
}

test "a helper's change that races an approval isn't approved with it" {
  with_server(() => {
    show = add_show()
    talk = add_safe_scene(show, "Talk")
    seen = show.streamer.get("{talk}/report")
    (changed, expected) = each(
      (("DELETE", show.connection("Talkback", "Desk")), ["blocked", "blocked"]),
      (("PUT", show.connection("Desk", "Stream")), ["lapsed", "ready"]),
    )
    streamer_at = each(0, 1)
    statuses = tasks.map_index(2, at => {
      if at == streamer_at { return approve_as_seen(show.streamer, talk, seen).status() }
      show.helper.call(changed.0, "{talk}/mutes/{changed.1}", "").status()
    })

    expect statuses[1 - streamer_at] == 204 and statuses[streamer_at] is 204 | 409
    expect status_of(show.streamer, talk)
      == expected[if statuses[streamer_at] == 204 { 0 } else { 1 }]
  })
}

test "an approval is refused for the first of leak, echo, unwanted, missing and changed" {
  with_server(() => {
    studio = add_studio()
    (ann, talk) = (studio.streamer, studio.add_scene("Talk", muted: [10, 11]))
    stale = ann.get("{talk}/report")
    studio.need(talk, "Mic", "Stream", heard: false)
    studio.need(talk, "Mic", "Cans", heard: true)
    for (code, method, remedy) in [
      ("leak", "PUT", "mutes/2"),
      ("echo", "PUT", "mutes/7"),
      ("unwanted", "PUT", "mutes/6"),
      ("missing", "DELETE", "mutes/11"),
    ] {
      expect approve_as_seen(ann, talk, stale).text_at("code") == code
      expect ann.call(method, "{talk}/{remedy}", "").status() == 204
    }

    expect approve_as_seen(ann, talk, stale).text_at("code") == "changed"
    expect approve(ann, talk).status() == 204
  })
}
