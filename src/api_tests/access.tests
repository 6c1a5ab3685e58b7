// That nobody outside a rig's crew can see or change it, on any route.
import server/access_test { Customer }
import server/two_worlds
import /src/main { with_server }
import ./calls {
  add_account, add_helper, add_point, add_rig, add_scene, apply_fix, approve, connect, set_need,
  try_to_connect,
}
import ./sample_rigs { add_safe_scene, add_show, add_studio }

with main

// A leak is recognized by `name`, so each kind of row that has a name gets one with that in it.
fn set_up_crew(name: Str) -> Customer {
  mic = "Mic of {name}"
  show = add_show(name, mic)
  leaver = add_helper(show.streamer, show.path, "{name}-leaver")
  talk = add_safe_scene(show, "Talk of {name}")
  _ = add_point(show.helper, show.path, "Unconnected", "headphones")
  _ = show.helper.get("{talk}/paths?from={show.point(mic)}&to={show.point("Stream")}")
  _ = show.helper.put("{talk}/mutes/{show.connection("Desk", "Guest")}", "")
  _ = set_need(show.helper, talk, show.point(mic), show.point("Stream"), true)
  pause = show.add_scene("Pause of {name}")
  expect apply_fix(show.helper, pause, show.helper.get("{pause}/fix")).int_at("mute.size") == 2
  next_scene = show.helper.get("{show.path}/report?limit=1").text_at("next")
  _ = show.helper.get("{show.path}/report?after={next_scene}")
  _ = add_rig(show.streamer, "Laptop of {name}")
  _ = show.streamer.get("/rigs?after={show.streamer.get("/rigs?limit=1").text_at("next")}")
  _ = apply_fix(show.helper, talk, show.helper.get("{talk}/fix"))
  _ = approve(show.streamer, talk)
  Customer {
    people: [show.streamer, show.helper],
    refused: [
      (show.helper, "PUT DELETE /rigs/:rig/scenes/:id/approval"),
      (show.helper, "PATCH DELETE /rigs/:rig"),
      (show.helper, "PUT /rigs/:rig/helpers/:handle"),
    ],
    leavers: [
      (leaver, show.streamer.new_request("DELETE", "{show.path}/helpers/{name}-leaver", "")),
    ],
  }
}

// This finds each route by itself, including any that are added later.
test "each route keeps crews apart" {
  set_time_limit(10m)
  access_test.run(with_server, set_up_crew, [
    // A streamer may open their own rig to any account, including another streamer's.
    :shared_input("PUT /rigs/:rig/helpers/:handle", "handle"),
    :untested("/accounts/*"),  // Only the admin can call these, which accounts.tests checks.
  ])
}

// Ann adds as many rows in each world, since ids are counted across all rigs (NOTES.md). The rigs
// are tiny, because each id and word in the scene is tried in every input of every route.
test "no reply to another streamer depends on what's in a rig" {
  set_time_limit(10m)
  two_worlds.run(with_server, worlds => {
    (ann, bo) = (add_account("ann"), add_account("bo"))
    (rig, own_rig) = (add_rig(ann), add_rig(bo))
    guest = add_point(ann, rig, "Guest", "guest")
    echo = connect(ann, rig, guest, guest, 1)
    talk = add_scene(ann, rig, "Talk")
    _ = worlds.secretly(owner: ann, outsiders: [bo], () => {
      _ = ann.patch("{rig}/points/{guest}", `{"name":"Whisper","is_private":true}`)
      _ = ann.patch(talk, `{"name":"Whisper"}`)
      _ = ann.put("{talk}/mutes/{echo}", "")
      approve(ann, talk)
    })

    // The search doesn't put Ann's ids in a write to Bo's own rig, so the scene does.
    _ = try_to_connect(bo, own_rig, guest, guest, 1)
    _ = bo.post("{own_rig}/scenes", `{"name":"Talk","picture_delay_ms":0,"muted":[1]}`)
    for (method, path, body) in [
      ("PATCH", "points/1", `{"name":"Whisper"}`),
      ("PATCH", "connections/1", `{"delay_ms":2}`),
      ("PATCH", "scenes/1", `{"name":"Whisper"}`),
      ("PUT", "scenes/1/mutes/1", ""),
      ("PUT", "scenes/1/needs/1/1", `{"heard":true}`),
      ("PUT", "scenes/1/approval", `{"fingerprint":""}`),
    ] {
      expect bo.call(method, "{own_rig}/{path}", body).status() == 404
      expect bo.delete("{own_rig}/{path}").status() == 404
    }

    expect bo.post("{own_rig}/scenes/1/fix", `{"fingerprint":"","mute":[]}`).status() == 404

    // A name that Ann has taken in secret is still free in Bo's rig.
    _ = add_point(bo, own_rig, "Whisper", "mixer")
    _ = add_scene(bo, own_rig, "Whisper")
  })
}

test "someone outside the crew gets 404 for needs and fixes" {
  with_server(() => {
    studio = add_studio()
    (stranger, talk) = (add_account("di"), studio.add_scene("Talk"))
    studio.need(talk, "Mic", "Stream", heard: true)
    expect set_need(stranger, talk, 1, 9, false).status() == 404
    expect stranger.delete("{talk}/needs/1/9").status() == 404
    expect stranger.get("{talk}/fix").status() == 404
    expect apply_fix(stranger, talk, studio.helper.get("{talk}/fix")).status() == 404
  })
}
