// These tests run the real server beside an empty database, on a simulated network and clock.
import error
import json
import sql
import tasks
import server/db { Schema }
import server/scenarios { Reply, TestClient }
import server/test_db
import ./fixes { Fix }
import ./report { Report }
import ./routing { Path }
import ./api_tests/calls {
  add_account, add_helper, add_point, add_rig, add_scene, admin, apply_fix, approve, connect,
  post_fix, refusal, set_need, status_of,
}

with main

// ## Fixes

// Returns the fix's mutes and silences in short, or else the code that it's refused with. `names`
// has the points' names, in order of id.
fn describe(reply: Reply, names: [Str]) -> Text {
  if reply.status() == 409 { return reply.text_at("code") }
  expect reply.status() == 200
  fix = json.decode<Fix>(reply.body)
  silences = fix.silences.map(pair => "{names[pair.from - 1]}>{names[pair.to - 1]}")
  "{reply.json_at("mute")} {silences.join(" ")}".trim()
}

// ## Connections that can't be muted

// Speakers bleed into the microphone by connection 4, which puts the team on air. It's the first
// rig in its database, so its ids count from 1.
data Room { streamer: TestClient, helper: TestClient, rig: Text, scene: Text }

table Gear | kind: Str    | id: Int {
  mic      | "microphone" | 1
  team     | "playback"   | 2
  game     | "playback"   | 3
  desk     | "mixer"      | 4
  monitor  | "mixer"      | 5
  speakers | "headphones" | 6
  stream   | "broadcast"  | 7
}

fn add_room() -> Room {
  streamer = add_account("ann")
  rig = add_rig(streamer)
  for gear in Gear.all {
    expect add_point(streamer, rig, gear.name, gear.kind, is_private: gear is :team) == gear.id
  }

  links: List<(Gear, Gear)> = [
    (:team, :monitor),      // 1
    (:game, :monitor),      // 2
    (:monitor, :speakers),  // 3
    (:speakers, :mic),      // 4
    (:mic, :desk),          // 5
    (:game, :desk),         // 6
    (:desk, :stream),       // 7
  ]
  for at, (from, to) in links { expect connect(streamer, rig, from.id, to.id, 10) == at + 1 }
  scene = add_scene(streamer, rig, "Live")
  Room { streamer, helper: add_helper(streamer, rig, "cy"), rig, scene }
}

fn Room.change(self, connection: Int, body: Str) -> Reply {
  @helper.patch("{@rig}/connections/{connection}", body)
}

fn Room.mark(self, connection: Int) {
  expect @change(connection, `{"can_mute":false}`).json_at("can_mute") == "false"
}

fn Room.unmark(self, connection: Int) {
  expect @change(connection, `{"can_mute":true}`).json_at("can_mute") == "true"
}

// Returns the connections that are listed with a `can_mute` of anything but true.
fn Room.marked(self) -> List<Int> {
  listed = @streamer.get("{@rig}/connections")
  ids = List.filled_by(listed.int_at("size"), at => listed.int_at("{at}.id"))
  ids.filter(id => listed.json_at("{id - 1}.can_mute") != "true")
}

test "a change to a connection gives its delay, its mark or both, and keeps what it leaves out" {
  with_server(() => {
    room = add_room()
    expect room.marked().is_empty()
    for (body, expected) in [
      (`{"can_mute":false}`, `"delay_ms":10,"can_mute":false`),
      (`{"delay_ms":3}`, `"delay_ms":3,"can_mute":false`),
      (`{"delay_ms":0,"can_mute":true}`, `"delay_ms":0,"can_mute":true`),
      (`{"delay_ms":7}`, `"delay_ms":7,"can_mute":true`),
    ] {
      expect room.change(4, body).body
        == `{"id":4,"from":6,"to":1,` + expected + `,"unmuted_in":[]}`
    }

    expect room.change(99, `{"can_mute":false}`).status() == 404
  })
}

test "a change that gives neither, or a mark that isn't true or false, is refused" {
  with_server(() => {
    room = add_room()
    room.mark(4)
    for body in [`{}`, `{"from":1}`, `{"delay_ms":null,"can_mute":true}`] {
      expect room.change(4, body).status() == 400
    }

    for value in ["null", `"no"`, `"true"`, "0", "1"] {
      expect room.change(4, "\{\"can_mute\":{value}}").status() == 400
      expect room.change(4, "\{\"delay_ms\":3,\"can_mute\":{value}}").status() == 400
      body = "\{\"from\":2,\"to\":7,\"delay_ms\":10,\"can_mute\":{value}}"
      expect room.helper.post("{room.rig}/connections", body).status() == 400
    }

    expect room.marked() == [4]
  })
}

test "a connection can be added with its mark, and a leak by that alone has no fix" {
  with_server(() => {
    room = add_room()
    body = `{"from":2,"to":7,"delay_ms":10,"can_mute":false}`
    expect room.helper.post("{room.rig}/connections", body).body
      == `{"id":8,"from":2,"to":7,"delay_ms":10,"can_mute":false}`
    expect room.marked() == [8]
    expect status_of(room.helper, room.scene) == "blocked" and room.fix() == "no_fix"
  })
}

test "a mark changes no report, no path and no approval" {
  with_server(() => {
    room = add_room()
    (ann, scene) = (room.streamer, room.scene)
    (report, paths) = (ann.get("{scene}/report"), ann.get("{scene}/paths?from=2&to=7"))
    expect json.decode<Report>(report.body).leaks[0].steps.map(step => step.id) == [1, 3, 4, 5, 7]
    expect report.int_at("leaks.0.delay_ms") == 50
    room.mark(4)
    expect ann.get("{scene}/report").body == report.body
    expect ann.get("{scene}/paths?from=2&to=7").body == paths.body

    room.unmark(4)
    expect ann.put("{scene}/mutes/1", "").status() == 204 and approve(ann, scene).status() == 204
    approved = ann.get("{scene}/report")
    room.mark(4)
    expect ann.get("{scene}/report").body == approved.body and status_of(ann, scene) == "approved"
  })
}

fn Room.muted(self) -> Text { @helper.get(@scene).json_at("muted") }

test "a marked connection can't be muted, even by a new scene" {
  with_server(() => {
    room = add_room()
    (helper, scenes) = (room.helper, "{room.rig}/scenes")
    room.mark(4)
    expect refusal(helper.put("{room.scene}/mutes/4", "")) == (409, "cannot_mute")
    expect helper.delete("{room.scene}/mutes/4").status() == 404 and room.muted() == "[]"
    expect helper.put("{scenes}/99/mutes/4", "").status() == 404

    body = `{"name":"Away","picture_delay_ms":0,"muted":[1,4]}`
    expect refusal(helper.post(scenes, body)) == (409, "cannot_mute")
    expect helper.post(scenes, body.replace("[1,4]", "[4,99]")).status() == 400
    expect helper.get(scenes).int_at("size") == 1
    room.unmark(4)
    expect helper.post(scenes, body).json_at("muted") == "[1,4]"
  })
}

test "marking a connection unmutes it in every scene, which shows the leak that was hidden" {
  with_server(() => {
    room = add_room()
    (ann, live) = (room.streamer, room.scene)
    away = add_scene(ann, room.rig, "Away", muted: [1, 4])
    expect ann.put("{live}/mutes/4", "").status() == 204
    for scene in [live, away] { expect approve(ann, scene).status() == 204 }
    for body in [`{"delay_ms":3}`, `{"can_mute":true}`, `{"can_mute":false,"delay_ms":-1}`] {
      _ = room.change(4, body)
      expect room.muted() == "[4]" and status_of(ann, live) == "approved"
    }

    other_rig = add_rig(ann, "Laptop")
    expect ann.patch("{other_rig}/connections/4", `{"can_mute":false}`).status() == 404
    expect room.muted() == "[4]"

    room.mark(4)
    expect room.muted() == "[]" and status_of(ann, live) == "blocked"
    expect ann.get(away).json_at("muted") == "[1]" and status_of(ann, away) == "lapsed"
    room.unmark(4)
    expect room.muted() == "[]"
  })
}

test "a mark's reply lists the scenes that it took a mute from" {
  with_server(() => {
    room = add_room()
    ann = room.streamer
    scenes = ["A", "B", "C"].map(name => add_scene(ann, room.rig, name))
    for scene in reverse scenes {
      expect ann.put("{scene}/mutes/1", "").status() == 204 and approve(ann, scene).status() == 204
    }

    expect room.change(1, `{"can_mute":false}`).json_at("unmuted_in") == "[2,3,4]"
    for scene in scenes { expect status_of(ann, scene) == "blocked" }
    for body in [`{"can_mute":false}`, `{"can_mute":true}`, `{"delay_ms":10}`] {
      expect room.change(1, body).json_at("unmuted_in") == "[]"
    }

    for scene in scenes {
      expect ann.put("{scene}/mutes/1", "").status() == 204 and status_of(ann, scene) == "approved"
    }
  })
}

test "a mute that races a mark is either refused or undone" {
  with_server(() => {
    room = add_room()
    marker_at = each(0, 1, 2)
    _ = tasks.map_index(3, at => {
      if at == marker_at { return room.mark(4) }
      (reply, success) = if at == (marker_at + 1) % 3 {
        (room.streamer.put("{room.scene}/mutes/4", ""), 204)
      } else {
        body = `{"name":"Away","picture_delay_ms":0,"muted":[4]}`
        (room.streamer.post("{room.rig}/scenes", body), 201)
      }

      expect reply.status() == success or refusal(reply) == (409, "cannot_mute")
    })

    expect room.marked() == [4] and test_db.rows("select * from mute").is_empty()
  })
}

test "of several who mark a connection at once, one is told of its mutes, and so is their retry" {
  with_server(() => {
    room = add_room()
    expect room.helper.put("{room.scene}/mutes/4", "").status() == 204
    told = tasks.map_index(3, at => room.mark_under_key(4, "key-{at}"))
    expect told.sorted() == ["[1]", "[]", "[]"]
    for at, first in told { expect room.mark_under_key(4, "key-{at}") == first }
  })
}

// Returns the reply's `unmuted_in`.
fn Room.mark_under_key(self, connection: Int, key: Str) -> Text {
  retrying = @helper.with_header("idempotency-key", key)
  retrying.patch("{@rig}/connections/{connection}", `{"can_mute":false}`).json_at("unmuted_in")
}

test "the database itself keeps a marked connection live" {
  with_server(() => {
    room = add_room()
    room.mark(4)
    expect room.helper.put("{room.scene}/mutes/1", "").status() == 204
    with Db = test_db.of_scene() {
      expect db.execute("insert into mute select rig_id, id, 4 from scene") fails error.Error {
        status: 409,
        ..,
      }

      expect db.execute("update connection set can_mute = false") fails error.Error {
        status: 409,
        ..,
      }
    }
  })
}

fn describe_in_room(reply: Reply) -> Text { describe(reply, Gear.all.map(gear => gear.name)) }

fn Room.fix(self) -> Text { describe_in_room(@helper.get("{@scene}/fix")) }

fn Room.apply_fix(self, seen: Reply) -> Text { describe_in_room(apply_fix(@helper, @scene, seen)) }

test "a fix leaves a marked connection alone, and one that was seen before the mark is refused" {
  with_server(() => {
    room = add_room()
    seen = room.helper.get("{room.scene}/fix")
    expect describe_in_room(seen) == "[4]"
    room.mark(4)
    expect room.fix() == "[1] team>speakers"
    expect room.apply_fix(seen) == "changed" and room.muted() == "[]"
    expect room.apply_fix(room.helper.get("{room.scene}/fix")) == "[1] team>speakers"
    expect room.muted() == "[1]" and status_of(room.helper, room.scene) == "ready"
  })
}

test "a posted fix makes no mutes but those that are sent with it" {
  with_server(() => {
    room = add_room()
    (ann, scene) = (room.streamer, room.scene)
    room.must_hear(from: Gear.team.id, to: Gear.speakers.id)
    seen = ann.get("{scene}/fix")
    expect lists_in(seen) == ["[4]", "[]", "[]"]
    room.mark(4)
    alone = json.object().put("fingerprint", seen.text_at("fingerprint")).finish()
    expect ann.post("{scene}/fix", alone).status() == 400
    expect refusal(post_fix(ann, scene, seen, [4])) == (409, "changed")
    expect refusal(post_fix(ann, scene, seen, [5, 6])) == (409, "changed")
    expect room.muted() == "[]"
    expect describe_in_room(post_fix(ann, scene, seen, [5])) == "[5] mic>stream"
    expect room.muted() == "[5]"
  })
}

test "with more marks, a fix may silence more" {
  with_server(() => {
    room = add_room()
    for connection in [1, 4] { room.mark(connection) }
    expect room.fix() == "[3] team>speakers game>speakers"
  })
}

test "there's no fix if only a marked connection would keep what must be heard" {
  with_server(() => {
    room = add_room()
    (helper, scene) = (room.helper, room.scene)
    room.mark(4)
    expect set_need(helper, scene, Gear.team.id, Gear.speakers.id, true).status() == 204
    expect room.fix() == "[5] mic>stream"
    expect set_need(helper, scene, Gear.mic.id, Gear.stream.id, true).status() == 204
    expect room.fix() == "no_fix"
    expect refusal(post_fix(helper, scene, helper.get("{scene}/report"), [5])) == (409, "no_fix")
    expect room.muted() == "[]"
    room.unmark(4)
    expect room.fix() == "[4]"
  })
}

test "a fix isn't applied by marks that changed during its search" {
  with_server(() => {
    room = add_room()
    seen = room.helper.get("{room.scene}/fix")
    is_marking = each(true, false)
    if not is_marking { room.mark(4) }
    (streamer_at, sent) = (each(0, 1), each(4, 1))
    found = tasks.map_index(2, at => {
      if at == streamer_at {
        return describe_in_room(post_fix(room.streamer, room.scene, seen, [sent]))
      }

      if is_marking { room.mark(4) } else { room.unmark(4) }
      room.muted()
    })

    // The fix is either refused, or made wholly before the change or wholly after it.
    (reply, muted_meanwhile) = (found[streamer_at], found[1 - streamer_at])
    if reply == "changed" {
      expect room.muted() == "[]"
    } else if sent == 4 {
      expect reply == "[4]" and room.muted() == if is_marking { "[]" } else { "[4]" }
    } else {
      expect reply == "[1] team>speakers" and room.muted() == "[1]"
      expect is_marking or muted_meanwhile == "[1]"
    }
  })
}

test "a connection that an earlier release saved can be muted, and keeps its mutes" {
  inserts: List<Sql> = [
    "insert into rig values ('tenant:' || md5(''), 'Old')",
    "insert into st_seat (tenant, who, role) select id, 'service:admin', 'streamer' from rig",
    "insert into point (rig_id, name, kind, is_private) select id, 'Desk', 'mixer', false from rig",
    "insert into connection (rig_id, from_id, to_id, delay_ms) select id, 1, 1, 5 from rig",
    "insert into scene (rig_id, name, picture_delay_ms) select id, 'Live', 0 from rig",
    "insert into mute select id, 1, 1 from rig",
  ]
  with_saved_rows(database.Migrations.steps[..16], inserts, () => {
    rig = "/rigs/{admin().get("/rigs").text_at("items.0.id")}"
    expect admin().get("{rig}/connections").body
      == `[{"id":1,"from":1,"to":1,"delay_ms":5,"can_mute":true}]`
    expect admin().get("{rig}/scenes/1").json_at("muted") == "[1]"
  })
}

// ## Sound that's left as bleed

// Adds the first rig in its database, so its ids count from 1. Each point is a name and a kind, and
// only Team is private. Each link takes 10 ms.
fn add_named_room(points: [(Text, Text)], links: [(Str, Str)]) -> Room {
  streamer = add_account("ann")
  rig = add_rig(streamer)
  var ids = Map<Text, Int>()
  for (name, kind) in points {
    ids[name] = add_point(streamer, rig, name, kind, is_private: name == "Team")
  }

  for (from, to) in links { _ = connect(streamer, rig, ids[from], ids[to], 10) }
  scene = add_scene(streamer, rig, "Live")
  Room { streamer, helper: add_helper(streamer, rig, "cy"), rig, scene }
}

// The team and the cohost share a bus, and the cohost also bleeds into the host's microphone.
fn add_bus_room(cohost_kind: Str = "microphone") -> Room {
  room = add_named_room(
    [
      ("Host", "microphone"),   // 1
      ("Cohost", cohost_kind),  // 2
      ("Team", "playback"),     // 3
      ("Bus", "mixer"),         // 4
      ("Cans", "headphones"),   // 5
      ("Stream", "broadcast"),  // 6
    ],
    [
      ("Team", "Bus"),     // 1
      ("Cohost", "Bus"),   // 2
      ("Bus", "Cans"),     // 3
      ("Bus", "Stream"),   // 4
      ("Host", "Stream"),  // 5
      ("Cohost", "Host"),  // 6
    ],
  )
  room.mark(6)
  room
}

fn Room.must_hear(self, from: Int, to: Int) {
  expect set_need(@helper, @scene, from, to, true).status() == 204
}

fn lists_in(fix: Reply) -> List<Text> {
  ["mute", "silences", "bleed_only"].map(list => fix.json_at(list))
}

test "a fix keeps a source's own path on air, though its bleed would still be heard" {
  with_server(() => {
    room = add_bus_room(cohost_kind: each("microphone", "playback"))
    if each(true, false) { room.must_hear(from: 2, to: 6) }
    fix = room.helper.get("{room.scene}/fix")
    expect fix.json_at("mute") == "[1]"
    expect lists_in(fix) == ["[1]", `[{"from":3,"to":5}]`, "[]"]
  })
}

test "a fix says what it leaves only as bleed, which still meets a need" {
  with_server(() => {
    room = add_bus_room()
    (helper, scene) = (room.helper, room.scene)
    room.must_hear(from: 2, to: 6)
    room.must_hear(from: 3, to: 5)
    fix = helper.get("{scene}/fix")
    expect lists_in(fix) == ["[4]", "[]", `[{"from":2,"to":6}]`]
    expect apply_fix(helper, scene, fix).body == fix.body and status_of(helper, scene) == "ready"

    next = helper.get("{scene}/fix")
    expect lists_in(next) == ["[]", "[]", "[]"] and apply_fix(helper, scene, next).status() == 200
  })
}

// ## Plans that clash

// The recording gets the microphone 50 ms after the stream does.
fn add_recording_room() -> Room {
  room = add_named_room(
    [("Mic", "microphone"), ("Desk", "mixer"), ("Stream", "broadcast"), ("Recording", "broadcast")],
    [("Mic", "Desk"), ("Desk", "Stream"), ("Desk", "Recording")],
  )
  expect room.change(3, `{"delay_ms":60}`).status() == 200
  expect room.helper.patch(room.scene, `{"picture_delay_ms":100}`).status() == 200
  room
}

// For each broadcast, the delay to add to the picture, and those to add to the voices.
fn delays_in(report: Reply) -> List<(Int, List<Int>)> {
  plans = json.decode<Report>(report.body).lip_sync
  plans.map(plan => (plan.delay_picture_ms, plan.voices.map(voice => voice.delay_voice_ms)))
}

test "a voice that two plans delay differently clashes, which doesn't stop an approval" {
  with_server(() => {
    room = add_recording_room()
    report = room.helper.get("{room.scene}/report")
    expect delays_in(report) == [(0, [80]), (0, [30])]
    expect report.json_at("clashing_voices") == "[1]"
    expect approve(room.streamer, room.scene).status() == 204
    expect status_of(room.helper, room.scene) == "approved"
  })
}

test "a voice doesn't clash if it's in one plan, or if the plans only differ in their pictures" {
  with_server(() => {
    room = add_recording_room()
    changes: List<(Str, Text, Str, List<(Int, List<Int>)>)> = [
      ("PUT", "{room.scene}/mutes/3", "", [(0, [80]), (0, [])]),
      ("PATCH", "{room.rig}/connections/3", `{"delay_ms":10}`, [(0, [80]), (0, [80])]),
      ("PATCH", copy room.scene, `{"picture_delay_ms":0}`, [(20, [0]), (70, [0])]),
    ]
    (method, path, body, delays) = each(changes)
    expect room.helper.call(method, path, body).status() < 300
    report = room.helper.get("{room.scene}/report")
    expect delays_in(report) == delays and report.json_at("clashing_voices") == "[]"
  })
}

// ## A guest on speakers

const call_points: List<(Text, Text)> = [
  ("Team", "playback"),             // 1
  ("Bo", "guest"),                  // 2
  ("Bo's speakers", "headphones"),  // 3
  ("Bo's mic", "microphone"),       // 4
  ("Stream", "broadcast"),          // 5
  ("Cy", "guest"),                  // 6
]

fn step_ids(paths: [Path]) -> List<List<Int>> { paths.map(path => path.steps.map(step => step.id)) }

fn Room.report(self) -> Report { json.decode<Report>(@helper.get("{@scene}/report").body) }

test "a connection from a guest carries only their voice, even to their speakers" {
  with_server(() => {
    room = add_named_room(call_points, [
      ("Team", "Bo"),
      ("Bo", "Bo's speakers"),
      ("Bo's speakers", "Bo's mic"),
      ("Bo's mic", "Stream"),
    ])
    expect room.report().leaks.is_empty() and room.report().status is :ready
    expect connect(room.helper, room.rig, 1, 3, 10) == 5
    found = room.report()
    expect found.status is :blocked and step_ids(found.leaks) == [[5, 3, 4]]
    expect found.leaks[0].delay_ms == 30
  })
}

test "a guest on speakers who's recorded as README.md shows has a leak, and gives another an echo" {
  with_server(() => {
    room = add_named_room(call_points, [
      ("Bo's speakers", "Bo"),        // 1
      ("Bo's speakers", "Bo's mic"),  // 2
      ("Bo", "Bo's mic"),             // 3
      ("Team", "Bo's speakers"),      // 4
      ("Cy", "Bo's speakers"),        // 5
      ("Bo's mic", "Stream"),         // 6
      ("Bo's mic", "Cy"),             // 7
    ])
    for air in 1..=3 { room.mark(air) }
    found = room.report()
    expect found.status is :blocked and step_ids(found.leaks) == [[4, 2, 6]]
    expect step_ids(found.echoes) == [[5, 2, 7]]

    // The fix only uses real switches, and Bo's microphone is lined up in Bo's place.
    fix = room.helper.get("{room.scene}/fix")
    expect apply_fix(room.helper, room.scene, fix).json_at("mute") == "[4,7]"
    fixed = room.report()
    expect fixed.status is :ready and fixed.lip_sync[0].voices.map(voice => voice.point) == [4]
    expect fixed.lip_sync[0].bleed_only == [2, 6]

    // Bo's own echo is still found.
    expect connect(room.helper, room.rig, 4, 3, 10) == 8
    expect step_ids(room.report().echoes) == [[3, 8, 1]]
  })
}
