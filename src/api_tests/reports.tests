import json
import /src/main { with_server }
import ./calls { add_point, add_scene, approve, connect, status_of }
import ./sample_rigs { add_room, add_safe_scene, add_show }

with main

// ## A scene's report

test "a report shows the leak and the echo, with their paths" {
  with_server(() => {
    show = add_show()
    report = show.helper.get("{show.add_scene("Open")}/report")
    expect report.text_at("status") == "blocked"
    expect report.json_at("leaks")
      == `[{"from":2,"to":5,"delay_ms":32,"steps":[`
        + `{"id":3,"from":2,"to":4,"delay_ms":2},{"id":5,"from":4,"to":5,"delay_ms":30}]}]`
    expect report.int_at("echoes.size") == 1 and report.int_at("echoes.0.delay_ms") == 290
  })
}

test "a report on a safe scene says who hears what, and how to line up the voices" {
  with_server(() => {
    show = add_show()
    talk = add_safe_scene(show, "Talk")
    report = show.helper.get("{talk}/report")
    expect report.text_at("status") == "ready"
    for list in ["leaks", "echoes", "loops", "doubled"] { expect report.json_at(list) == "[]" }
    expect report.json_at("arrivals")
      == `[{"from":1,"to":5,"delay_ms":35},{"from":3,"to":5,"delay_ms":180}]`
    expect report.json_at("lip_sync")
      == `[{"broadcast":5,"delay_picture_ms":60,"voices":[`
        + `{"point":1,"sound_ms":35,"picture_ms":120,"is_doubled":false,"delay_voice_ms":145},`
        + `{"point":3,"sound_ms":180,"picture_ms":120,"is_doubled":false,"delay_voice_ms":0}],`
        + `"bleed_only":[]}]`

    _ = show.helper.patch("{show.path}/points/{show.point("Mic")}", `{"picture_delay_ms":40}`)
    expect show.helper.get("{talk}/report").int_at("lip_sync.0.voices.0.delay_voice_ms") == 65
  })
}

test "a doubled voice and a loop are reported, but don't block the scene" {
  with_server(() => {
    show = add_show()
    talk = add_safe_scene(show, "Talk")
    _ = connect(show.helper, show.path, show.point("Mic"), show.point("Stream"), 8)
    expect show.helper.get("{talk}/report").json_at("doubled")
      == `[{"from":1,"to":5,"delay_ms":8,"again_ms":35}]`
    _ = connect(show.helper, show.path, show.point("Stream"), show.point("Desk"), 3000)
    expect show.helper.get("{talk}/report").int_at("loops.0.delay_ms") == 3030
    expect status_of(show.helper, talk) == "ready"
  })
}

// ## A rig's report

test "a rig's report sums up each of its scenes" {
  with_server(() => {
    show = add_show()
    expect show.helper.get("{show.path}/report").json_at("items") == "[]"
    _ = connect(show.helper, show.path, show.point("Mic"), show.point("Stream"), 8)
    _ = show.add_scene("Open", muted: [show.connection("Desk", "Guest")])
    _ = approve(show.streamer, add_safe_scene(show, "Talk"))
    _ = add_safe_scene(show, "Spare")
    expect show.helper.get("{show.path}/report").json_at("items")
      == `[{"id":1,"name":"Open","status":"blocked","leaks":1,"echoes":0,`
        + `"unwanted":0,"missing":0,"loops":0,"doubled":1},`
        + `{"id":2,"name":"Talk","status":"approved","leaks":0,"echoes":0,`
        + `"unwanted":0,"missing":0,"loops":0,"doubled":1},`
        + `{"id":3,"name":"Spare","status":"ready","leaks":0,"echoes":0,`
        + `"unwanted":0,"missing":0,"loops":0,"doubled":1}]`
    next = show.helper.get("{show.path}/report?limit=2").text_at("next")
    expect show.helper.get("{show.path}/report?after={next}").text_at("items.0.name") == "Spare"
  })
}

test "a rig's report counts each scene's own faults, and uses its own approval" {
  with_server(() => {
    show = add_show()
    (helper, rig) = (show.helper, show.path)
    other_guest = add_point(helper, rig, "Other guest", "guest")
    ears = add_point(helper, rig, "Ears", "headphones")
    echo = connect(helper, rig, other_guest, other_guest, 9)
    rings = [
      connect(helper, rig, ears, ears, 1),
      connect(helper, rig, show.point("Stream"), show.point("Stream"), 1),
      connect(helper, rig, show.point("Mic"), show.point("Mic"), 1),
    ]
    safe = [show.connection("Talkback", "Desk"), show.connection("Desk", "Guest"), echo]
    _ = add_scene(helper, rig, "Open")
    _ = add_scene(helper, rig, "Echo", muted: rings + [show.connection("Talkback", "Desk"), echo])
    lapsed = add_scene(helper, rig, "Lapsed", muted: safe + rings[1..])
    expect approve(show.streamer, lapsed).status() == 204
    _ = helper.patch(lapsed, `{"picture_delay_ms":0}`)

    // These two have the routing that was approved for the one above.
    _ = add_scene(helper, rig, "Twin", muted: safe + rings[1..])
    expect approve(show.streamer, add_scene(helper, rig, "Talk", muted: safe + rings[1..])).status()
      == 204
    expect helper.get("{rig}/report").json_at("items")
      == `[{"id":1,"name":"Open","status":"blocked","leaks":1,"echoes":2,`
        + `"unwanted":0,"missing":0,"loops":3,"doubled":4},`
        + `{"id":2,"name":"Echo","status":"blocked","leaks":0,"echoes":1,`
        + `"unwanted":0,"missing":0,"loops":0,"doubled":0},`
        + `{"id":3,"name":"Lapsed","status":"lapsed","leaks":0,"echoes":0,`
        + `"unwanted":0,"missing":0,"loops":1,"doubled":0},`
        + `{"id":4,"name":"Twin","status":"ready","leaks":0,"echoes":0,`
        + `"unwanted":0,"missing":0,"loops":1,"doubled":0},`
        + `{"id":5,"name":"Talk","status":"approved","leaks":0,"echoes":0,`
        + `"unwanted":0,"missing":0,"loops":1,"doubled":0}]`
  })
}

test "a rig's report comes in pages of 20 scenes" {
  with_server(() => {
    room = add_room()
    for n in 1..=21 { _ = room.add_scene("Scene {n}") }
    first = room.helper.get("{room.path}/report")
    expect first.int_at("items.size") == 20
    for at in 0..20 { expect first.int_at("items.{at}.id") == at + 1 }
    last = room.helper.get("{room.path}/report?after={first.text_at("next")}")
    expect last.int_at("items.size") == 1 and last.int_at("items.0.id") == 21
    expect json.parse(last.body).at("next").opt_text() is none
  })
}

// ## Paths

test "the paths between two points are listed earliest first, up to ten" {
  with_server(() => {
    show = add_show()
    talk = add_safe_scene(show, "Talk")
    expect show.helper.get(
      "{talk}/paths?from={show.point("Talkback")}&to={show.point("Stream")}"
    ).body == `{"paths":[],"has_more":false}`
    expect show.helper.get("{talk}/paths?from={show.point("Mic")}&to=99").text_at("field") == "to"

    mic_to_stream = "{talk}/paths?from={show.point("Mic")}&to={show.point("Stream")}"
    for delay_ms in reverse 1..=9 {
      _ = connect(show.helper, show.path, show.point("Mic"), show.point("Stream"), delay_ms)
    }

    ten = show.helper.get(mic_to_stream)
    expect ten.int_at("paths.0.delay_ms") == 1 and ten.json_at("has_more") == "false"
    expect ten.int_at("paths.9.delay_ms") == 35 and ten.int_at("paths.9.steps.size") == 2

    _ = connect(show.helper, show.path, show.point("Mic"), show.point("Stream"), 0)
    more = show.helper.get(mic_to_stream)
    expect more.int_at("paths.size") == 10 and more.json_at("has_more") == "true"
    expect more.int_at("paths.9.delay_ms") == 9
  })
}
