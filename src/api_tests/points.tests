import /src/main { with_server }
import ./calls { add_account, add_helper, add_point, add_rig }

with main

test "a helper records points, and a change keeps what it doesn't mention" {
  with_server(() => {
    ann = add_account("ann")
    rig = add_rig(ann)
    bo = add_helper(ann, rig, "bo")
    id = add_point(bo, rig, "Talkback", "microphone", is_private: true)
    point = "{rig}/points/{id}"
    expect bo.patch(point, `{"picture_delay_ms":90}`).int_at("picture_delay_ms") == 90
    expect bo.patch(point, `{"name":"Aside","picture_delay_ms":null}`).status() == 200
    expect ann.get("{rig}/points").body
      == `[{"id":1,"name":"Aside","kind":"microphone","is_private":true}]`
    expect bo.delete(point).status() == 204 and bo.delete(point).status() == 404
  })
}

test "a point that makes no sense is refused" {
  with_server(() => {
    ann = add_account("ann")
    rig = add_rig(ann)
    desk = add_point(ann, rig, "Desk", "mixer")
    for body in [
      `{"name":"Mic","kind":"microphone"}`,
      `{"name":"Bus","kind":"mixer","is_private":true}`,
      `{"name":"Music","kind":"playback","is_private":false,"picture_delay_ms":5}`,
      `{"name":"Mic","kind":"microphone","is_private":false,"picture_delay_ms":-1}`,
      `{"name":"Kazoo","kind":"kazoo"}`,
    ] {
      expect ann.post("{rig}/points", body).status() == 400
    }

    expect ann.post("{rig}/points", `{"name":"Desk","kind":"headphones"}`).status() == 409
    expect ann.patch("{rig}/points/{desk}", `{"is_private":true}`).status() == 400
    expect ann.patch("{rig}/points/{desk}", `{"kind":"guest"}`).status() == 400
  })
}
