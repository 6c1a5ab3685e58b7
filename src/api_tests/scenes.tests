import /src/main { with_server }
import ./calls { add_rig, add_scene }
import ./sample_rigs { add_room, add_safe_scene, add_show }

with main

test "each scene has its own mutes, which go when their connection does" {
  with_server(() => {
    show = add_show()
    (talk, pause) = (add_safe_scene(show, "Talk"), show.add_scene("Pause"))
    for _ in 0..2 {
      expect show.helper.put("{pause}/mutes/{show.connection("Desk", "Stream")}", "").status()
        == 204
    }

    expect show.helper.delete("{pause}/mutes/{show.connection("Desk", "Guest")}").status() == 404
    expect show.helper.get(talk).json_at("muted") == "[3,4]"
    expect show.helper.delete("{talk}/mutes/{show.connection("Desk", "Guest")}").status() == 204
    expect show.helper.delete("{show.path}/connections/{show.connection("Talkback", "Desk")}")
        .status()
      == 204
    expect show.helper.patch(pause, `{"name":"Break"}`).status() == 200
    expect show.streamer.get("{show.path}/scenes").body
      == `[{"id":1,"name":"Talk","picture_delay_ms":120,"muted":[],"needs":[]},`
        + `{"id":2,"name":"Break","picture_delay_ms":120,"muted":[5],"needs":[]}]`
    expect show.helper.delete(pause).status() == 204 and show.helper.get(pause).status() == 404
  })
}

test "a scene can only mute its own rig's connections" {
  with_server(() => {
    show = add_show()
    other_rig = add_rig(show.streamer, "Laptop")
    body = `{"name":"Talk","picture_delay_ms":0,"muted":[3]}`
    expect show.streamer.post("{other_rig}/scenes", body).text_at("field") == "muted"
    expect show.streamer.put("{add_scene(show.streamer, other_rig, "Talk")}/mutes/3", "").status()
      == 404
  })
}

test "a refused mute says why in words, and one that's listed twice is made once" {
  with_server(() => {
    room = add_room()
    (helper, live) = (room.helper, room.add_scene("Live", muted: [2, 1, 2]))
    room.set_can_mute(4, false)
    expect helper.put("{live}/mutes/4", "").text_at("error") == "Connection 4 can't be muted."
    expect helper.put("{live}/mutes/99", "").body == `{"error":"it wasn't found"}`
    expect helper.post(
      "{room.path}/scenes",
      `{"name":"Away","picture_delay_ms":0,"muted":[99]}`,
    ).body == `{"error":"muted: Only this rig's connections can be muted.","field":"muted"}`
    expect room.muted(live) == "[1,2]"
  })
}
