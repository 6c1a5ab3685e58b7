import json
import /src/main { with_server }
import ./calls { add_account, add_rig, admin }
import ./sample_rigs { add_room, add_safe_scene, add_show }

with main

test "a name has up to 100 characters, and a handle up to 40" {
  with_server(() => {
    ann = add_account("a".repeat(40))
    expect admin().post("/accounts", json.object().put("handle", "a".repeat(41)).finish()).status()
      == 400
    rig = add_rig(ann)
    (path, body) = each(
      ("/rigs", json.object()),
      ("{rig}/points", json.object().put("kind", "mixer")),
      ("{rig}/scenes", json.object().put("picture_delay_ms", 0)),
    )
    (name, status) = each(
      ("é".repeat(100), 201),
      ("é".repeat(101), 400),
      ("", 400),
      ("\u{3000}", 400),
      ("a\u{0}", 400),
    )
    expect ann.post(path, body.put("name", name).finish()).status() == status
  })
}

test "no two scenes or points in a rig have the same name, even by a rename" {
  with_server(() => {
    show = add_show()
    (_, pause) = (add_safe_scene(show, "Talk"), add_safe_scene(show, "Pause"))
    expect show.helper.post("{show.path}/scenes", `{"name":"Talk","picture_delay_ms":0}`).status()
      == 409
    expect show.helper.patch(pause, `{"name":"Talk"}`).status() == 409
    expect show.helper.patch("{show.path}/points/{show.point("Mic")}", `{"name":"Desk"}`).status()
      == 409
  })
}

test "names are compared exactly" {
  with_server(() => {
    room = add_room()
    for (name, status) in [("mic", 201), ("Mic ", 201), ("Mic", 409)] {
      body = json.object().put("name", name).put("kind", "mixer").finish()
      expect room.helper.post("{room.path}/points", body).status() == status
    }
  })
}
