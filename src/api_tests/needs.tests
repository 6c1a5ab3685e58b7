import tasks
import server/db
import server/test_db
import /src/main { with_server }
import ./calls { add_account, add_point, add_rig, add_scene, approve, refusal, set_need, status_of }
import ./sample_rigs { add_studio }

with main

test "each scene has its own needs, in order, which go when one of their points does" {
  with_server(() => {
    studio = add_studio()
    (helper, talk, pause) = (studio.helper, studio.add_scene("Talk"), studio.add_scene("Pause"))
    studio.need(talk, "Game", "Bo", heard: true)
    studio.need(talk, "Mic", "Stream", heard: false)
    studio.need(talk, "Mic", "Cans", heard: false)
    studio.need(talk, "Mic", "Stream", heard: true)
    expect helper.get(talk).json_at("needs")
      == `[{"from":1,"to":8,"heard":false},{"from":1,"to":9,"heard":true},`
        + `{"from":3,"to":4,"heard":true}]`
    expect helper.get(pause).json_at("needs") == "[]"
    expect helper.delete("{pause}/needs/1/8").status() == 404
    expect helper.delete("{talk}/needs/1/8").status() == 204
    expect helper.delete("{talk}/needs/1/8").status() == 404

    for id in [1, 6] { _ = helper.delete("{studio.path}/connections/{id}") }
    expect helper.delete("{studio.path}/points/{studio.point("Game")}").status() == 204
    expect helper.get(talk).json_at("needs") == `[{"from":1,"to":9,"heard":true}]`
    expect helper.delete("{studio.path}/points/{studio.point("Stream")}").status() == 204
    expect helper.get(talk).json_at("needs") == "[]"
  })
}

test "a need pairs one of the rig's sources with another point that's one of its listeners" {
  with_server(() => {
    studio = add_studio()
    (ann, talk) = (studio.streamer, studio.add_scene("Talk"))
    other_rig = add_rig(ann, "Laptop")
    elsewhere = add_point(ann, other_rig, "Guest", "guest")
    for (from, to, status) in [
      (studio.point("Desk"), studio.point("Stream"), 400),
      (studio.point("Mic"), studio.point("Desk"), 400),
      (studio.point("Bo"), studio.point("Bo"), 400),
      (elsewhere, studio.point("Stream"), 404),
      (studio.point("Mic"), elsewhere, 404),
      (studio.point("Desk"), elsewhere, 404),
    ] {
      expect set_need(ann, talk, from, to, true).status() == status
      expect ann.delete("{talk}/needs/{from}/{to}").status() == 404
    }

    for body in [`{}`, `{"heard":null}`, `{"heard":"yes"}`] {
      expect ann.put("{talk}/needs/1/9", body).status() == 400
    }

    _ = add_scene(ann, other_rig, "Talk")
    expect set_need(ann, "{studio.path}/scenes/2", 1, 9, true).status() == 404
    expect ann.get(talk).json_at("needs") == "[]"
  })
}

test "a scene's 201st need is refused, even if several are set at once" {
  with_server(() => {
    ann = add_account("ann")
    rig = add_rig(ann)
    for n in 1..=15 { _ = add_point(ann, rig, "Guest {n}", "guest") }
    (talk, pause) = (add_scene(ann, rig, "Talk"), add_scene(ann, rig, "Pause"))
    with db.Db = test_db.of_scene() {
      expect db.execute("""
        insert into need select a.rig_id, 1, a.id, b.id, true from point a, point b
        where a.id <> b.id order by a.id, b.id limit 199
        """)
        == 199
    }

    statuses = tasks.map_index(3, at => set_need(ann, talk, 15, 10 + at, true).status())
    expect statuses.sorted() == [204, 409, 409]
    expect set_need(ann, talk, 1, 2, false).status() == 204  // This replaces one.
    expect set_need(ann, pause, 15, 14, true).status() == 204
    expect ann.get(talk).int_at("needs.size") == 200
  })
}

test "a sound that must not be heard blocks the scene, and is shown by its earliest path" {
  with_server(() => {
    studio = add_studio()
    away = studio.add_scene("Be right back", muted: [2, 7])
    studio.need(away, "Mic", "Stream", heard: false)
    report = studio.helper.get("{away}/report")
    expect report.text_at("status") == "blocked" and report.json_at("missing") == "[]"
    expect report.json_at("unwanted")
      == `[{"from":1,"to":9,"delay_ms":20,"steps":[`
        + `{"id":4,"from":1,"to":6,"delay_ms":10},{"id":6,"from":6,"to":9,"delay_ms":10}]}]`
    expect refusal(approve(studio.streamer, away)) == (409, "unwanted")
  })
}

test "a missing sound blocks an approved scene, and a need that's met lapses it" {
  with_server(() => {
    studio = add_studio()
    (ann, talk) = (studio.streamer, studio.add_scene("Talk", muted: [2, 4, 7]))
    expect approve(ann, talk).status() == 204
    studio.need(talk, "Mic", "Stream", heard: true)
    expect status_of(ann, talk) == "blocked"
    expect ann.get("{talk}/report").json_at("missing") == `[{"from":1,"to":9}]`
    summary = ann.get("{studio.path}/report")
    expect summary.int_at("items.0.missing") == 1 and summary.int_at("items.0.unwanted") == 0
    expect refusal(approve(ann, talk)) == (409, "missing")

    expect ann.delete("{talk}/needs/1/9").status() == 204 and status_of(ann, talk) == "approved"
    studio.need(talk, "Game", "Stream", heard: true)
    expect status_of(ann, talk) == "lapsed"
  })
}
