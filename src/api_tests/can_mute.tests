// Connections that can't be muted. fixes.tests has what they mean for a fix.
import json
import tasks
import server/test_db
import /src/main { with_server }
import /src/report { Report }
import ./calls { add_rig, approve, refusal, status_of }
import ./rig_builder { Rig }
import ./sample_rigs { add_room }

with main

// Returns the connections that are listed with a `can_mute` of anything but true.
fn cannot_mute(rig: Rig) -> List<Int> {
  listed = rig.streamer.get("{rig.path}/connections")
  ids = List.filled_by(listed.int_at("size"), at => listed.int_at("{at}.id"))
  ids.filter(id => listed.json_at("{id - 1}.can_mute") != "true")
}

test "a change to a connection gives delay_ms, can_mute or both, and keeps what it leaves out" {
  with_server(() => {
    room = add_room()
    expect cannot_mute(room).is_empty()
    for (body, expected) in [
      (`{"can_mute":false}`, `"delay_ms":10,"can_mute":false`),
      (`{"delay_ms":3}`, `"delay_ms":3,"can_mute":false`),
      (`{"delay_ms":0,"can_mute":true}`, `"delay_ms":0,"can_mute":true`),
      (`{"delay_ms":7}`, `"delay_ms":7,"can_mute":true`),
    ] {
      expect room.patch_connection(4, body).body
        == `{"id":4,"from":6,"to":1,` + expected + `,"unmuted_in":[]}`
    }

    expect room.patch_connection(99, `{"can_mute":false}`).status() == 404
  })
}

test "a change that gives neither, or a can_mute that isn't true or false, is refused" {
  with_server(() => {
    room = add_room()
    room.set_can_mute(4, false)
    for body in [`{}`, `{"from":1}`, `{"delay_ms":null,"can_mute":true}`] {
      expect room.patch_connection(4, body).status() == 400
    }

    for value in ["null", `"no"`, `"true"`, "0", "1"] {
      expect room.patch_connection(4, "\{\"can_mute\":{value}}").status() == 400
      expect room.patch_connection(4, "\{\"delay_ms\":3,\"can_mute\":{value}}").status() == 400
      body = "\{\"from\":2,\"to\":7,\"delay_ms\":10,\"can_mute\":{value}}"
      expect room.helper.post("{room.path}/connections", body).status() == 400
    }

    expect cannot_mute(room) == [4]
  })
}

test "a connection that can't be muted can be added, and a leak by just that has no fix" {
  with_server(() => {
    room = add_room()
    live = room.add_scene("Live")
    body = `{"from":2,"to":7,"delay_ms":10,"can_mute":false}`
    expect room.helper.post("{room.path}/connections", body).body
      == `{"id":8,"from":2,"to":7,"delay_ms":10,"can_mute":false}`
    expect cannot_mute(room) == [8]
    expect status_of(room.helper, live) == "blocked" and room.fix(live) == "no_fix"
  })
}

test "can_mute changes no report, no path and no approval" {
  with_server(() => {
    room = add_room()
    live = room.add_scene("Live")
    ann = room.streamer
    (report, paths) = (ann.get("{live}/report"), ann.get("{live}/paths?from=2&to=7"))
    expect json.decode<Report>(report.body).leaks[0].steps.map(step => step.id) == [1, 3, 4, 5, 7]
    expect report.int_at("leaks.0.delay_ms") == 50
    room.set_can_mute(4, false)
    expect ann.get("{live}/report").body == report.body
    expect ann.get("{live}/paths?from=2&to=7").body == paths.body

    room.set_can_mute(4, true)
    expect ann.put("{live}/mutes/1", "").status() == 204 and approve(ann, live).status() == 204
    approved = ann.get("{live}/report")
    room.set_can_mute(4, false)
    expect ann.get("{live}/report").body == approved.body and status_of(ann, live) == "approved"
  })
}

test "no scene can mute a connection whose can_mute is false, not even a new one" {
  with_server(() => {
    room = add_room()
    live = room.add_scene("Live")
    (helper, scenes) = (room.helper, "{room.path}/scenes")
    room.set_can_mute(4, false)
    expect refusal(helper.put("{live}/mutes/4", "")) == (409, "cannot_mute")
    expect helper.delete("{live}/mutes/4").status() == 404 and room.muted(live) == "[]"
    expect helper.put("{scenes}/99/mutes/4", "").status() == 404

    body = `{"name":"Away","picture_delay_ms":0,"muted":[1,4]}`
    expect refusal(helper.post(scenes, body)) == (409, "cannot_mute")
    expect helper.post(scenes, body.replace("[1,4]", "[4,99]")).status() == 400
    expect helper.get(scenes).int_at("size") == 1
    room.set_can_mute(4, true)
    expect helper.post(scenes, body).json_at("muted") == "[1,4]"
  })
}

test "setting can_mute to false unmutes a connection in every scene, which shows a hidden leak" {
  with_server(() => {
    room = add_room()
    live = room.add_scene("Live")
    ann = room.streamer
    away = room.add_scene("Away", muted: [1, 4])
    expect ann.put("{live}/mutes/4", "").status() == 204
    for scene in [live, away] { expect approve(ann, scene).status() == 204 }
    for body in [`{"delay_ms":3}`, `{"can_mute":true}`, `{"can_mute":false,"delay_ms":-1}`] {
      _ = room.patch_connection(4, body)
      expect room.muted(live) == "[4]" and status_of(ann, live) == "approved"
    }

    other_rig = add_rig(ann, "Laptop")
    expect ann.patch("{other_rig}/connections/4", `{"can_mute":false}`).status() == 404
    expect room.muted(live) == "[4]"

    room.set_can_mute(4, false)
    expect room.muted(live) == "[]" and status_of(ann, live) == "blocked"
    expect ann.get(away).json_at("muted") == "[1]" and status_of(ann, away) == "lapsed"
    room.set_can_mute(4, true)
    expect room.muted(live) == "[]"
  })
}

test "setting can_mute to false replies with the scenes that lost a mute" {
  with_server(() => {
    room = add_room()
    ann = room.streamer
    _ = room.add_scene("Live")
    scenes = ["A", "B", "C"].map(name => room.add_scene(name))
    for scene in reverse scenes {
      expect ann.put("{scene}/mutes/1", "").status() == 204 and approve(ann, scene).status() == 204
    }

    expect room.patch_connection(1, `{"can_mute":false}`).json_at("unmuted_in") == "[2,3,4]"
    for scene in scenes { expect status_of(ann, scene) == "blocked" }
    for body in [`{"can_mute":false}`, `{"can_mute":true}`, `{"delay_ms":10}`] {
      expect room.patch_connection(1, body).json_at("unmuted_in") == "[]"
    }

    for scene in scenes {
      expect ann.put("{scene}/mutes/1", "").status() == 204 and status_of(ann, scene) == "approved"
    }
  })
}

test "one change can set a delay and take away a mute, and the leak then has that delay" {
  with_server(() => {
    room = add_room()
    live = room.add_scene("Live", muted: [4])
    expect room.patch_connection(4, `{"delay_ms":3,"can_mute":false}`).body
      == `{"id":4,"from":6,"to":1,"delay_ms":3,"can_mute":false,"unmuted_in":[1]}`
    expect room.report(live).leaks.map(leak => (leak.from, leak.delay_ms))
      == [(room.point("Team"), 43)]
  })
}

test "a mute that races a change of can_mute is either refused or undone" {
  with_server(() => {
    room = add_room()
    live = room.add_scene("Live")
    changer_at = each(0, 1, 2)
    _ = tasks.map_index(3, at => {
      if at == changer_at { return room.set_can_mute(4, false) }
      (reply, success) = if at == (changer_at + 1) % 3 {
        (room.streamer.put("{live}/mutes/4", ""), 204)
      } else {
        body = `{"name":"Away","picture_delay_ms":0,"muted":[4]}`
        (room.streamer.post("{room.path}/scenes", body), 201)
      }

      expect reply.status() == success or refusal(reply) == (409, "cannot_mute")
    })

    expect cannot_mute(room) == [4] and test_db.rows("select * from mute").is_empty()
  })
}

// Sets connection 4's `can_mute` to false, and returns the reply's `unmuted_in`.
fn unmuted_under_key(room: Rig, key: Str) -> Text {
  retrying = room.helper.with_header("idempotency-key", key)
  retrying.patch("{room.path}/connections/4", `{"can_mute":false}`).json_at("unmuted_in")
}

test "of several who set can_mute to false at once, one is told of the mutes, and so is their retry" {
  with_server(() => {
    room = add_room()
    live = room.add_scene("Live")
    expect room.helper.put("{live}/mutes/4", "").status() == 204
    told = tasks.map_index(3, at => unmuted_under_key(room, "key-{at}"))
    expect told.sorted() == ["[1]", "[]", "[]"]
    for at, first in told { expect unmuted_under_key(room, "key-{at}") == first }
  })
}
