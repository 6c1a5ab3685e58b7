import server/scenarios
import /src/main { with_server }
import ./calls { add_account, add_point, add_rig, connect, try_to_connect }

with main

test "a connection joins two of its own rig's points, with a delay in whole milliseconds" {
  with_server(() => {
    ann = add_account("ann")
    (rig, other_rig) = (add_rig(ann), add_rig(ann, "Laptop"))
    (desk, ears) = (add_point(ann, rig, "Desk", "mixer"), add_point(ann, rig, "Ears", "headphones"))
    elsewhere = add_point(ann, other_rig, "Desk", "mixer")
    expect try_to_connect(ann, rig, desk, elsewhere, 5).text_at("field") == "to"
    expect try_to_connect(ann, rig, elsewhere, ears, 5).text_at("field") == "from"

    connection = "{rig}/connections/{connect(ann, rig, desk, ears, 5)}"
    for delay in ["-1", "1.5", "86400001", "null"] {
      expect ann.patch(connection, "\{\"delay_ms\":{delay}}").status() == 400
    }

    expect ann.patch(connection, `{"delay_ms":86400000}`).status() == 200
    expect ann.get("{rig}/connections").body
      == `[{"id":1,"from":1,"to":2,"delay_ms":86400000,"can_mute":true}]`
  })
}

test "a point can't be deleted while it's connected" {
  with_server(() => {
    ann = add_account("ann")
    rig = add_rig(ann)
    (desk, ears) = (add_point(ann, rig, "Desk", "mixer"), add_point(ann, rig, "Ears", "headphones"))
    connection = connect(ann, rig, desk, ears, 5)
    for id in [desk, ears] {
      expect ann.delete("{rig}/points/{id}").text_at("code") == "connected"
    }

    expect ann.delete("{rig}/connections/{connection}").status() == 204
    expect ann.delete("{rig}/points/{desk}").status() == 204
  })
}

// This runs many times, and loses a different reply each time.
test "a retry doesn't record a connection twice, which would look like a doubled voice" {
  with_server(() => {
    ann = add_account("ann")
    rig = add_rig(ann)
    (desk, ears) = (add_point(ann, rig, "Desk", "mixer"), add_point(ann, rig, "Ears", "headphones"))
    retrying = ann.with_header("idempotency-key", "k")
    _ = simulate(only: [:lost_reply], () => try_to_connect(retrying, rig, desk, ears, 5))
    expect try_to_connect(retrying, rig, desk, ears, 5).status() == 201
    expect ann.get("{rig}/connections").int_at("size") == 1
  })
}
