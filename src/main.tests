// These tests run the real server beside an empty database, on a simulated network and clock.
import json
import sql
import tasks
import server/db { Schema }
import server/scenarios { Reply, TestClient }
import server/test_db
import ./fixes { Fix }
import ./report { Report }
import ./routing { Path }
import ./api_tests/calls {
  add_account, add_helper, add_point, add_rig, add_scene, apply_fix, approve, connect, post_fix,
  refusal, set_need, status_of,
}

with main

// ## Fixes

// Returns the fix's mutes and silences in short, or else the code that it's refused with. `names`
// has the points' names, in order of id.
fn describe(reply: Reply, names: [Str]) -> Text {
  if reply.status() == 409 { return reply.text_at("code") }
  expect reply.status() == 200
  fix = json.decode<Fix>(reply.body)
  silences = fix.silences.map(pair => "{names[pair.from - 1]}>{names[pair.to - 1]}")
  "{reply.json_at("mute")} {silences.join(" ")}".trim()
}

// ## Connections that can't be muted

// Speakers bleed into the microphone by connection 4, which puts the team on air. It's the first
// rig in its database, so its ids count from 1.
data Room { streamer: TestClient, helper: TestClient, rig: Text, scene: Text }

table Gear | kind: Str    | id: Int {
  mic      | "microphone" | 1
  team     | "playback"   | 2
  game     | "playback"   | 3
  desk     | "mixer"      | 4
  monitor  | "mixer"      | 5
  speakers | "headphones" | 6
  stream   | "broadcast"  | 7
}

fn add_room() -> Room {
  streamer = add_account("ann")
  rig = add_rig(streamer)
  for gear in Gear.all {
    expect add_point(streamer, rig, gear.name, gear.kind, is_private: gear is :team) == gear.id
  }

  links: List<(Gear, Gear)> = [
    (:team, :monitor),      // 1
    (:game, :monitor),      // 2
    (:monitor, :speakers),  // 3
    (:speakers, :mic),      // 4
    (:mic, :desk),          // 5
    (:game, :desk),         // 6
    (:desk, :stream),       // 7
  ]
  for at, (from, to) in links { expect connect(streamer, rig, from.id, to.id, 10) == at + 1 }
  scene = add_scene(streamer, rig, "Live")
  Room { streamer, helper: add_helper(streamer, rig, "cy"), rig, scene }
}

fn Room.change(self, connection: Int, body: Str) -> Reply {
  @helper.patch("{@rig}/connections/{connection}", body)
}

fn Room.mark(self, connection: Int) {
  expect @change(connection, `{"can_mute":false}`).json_at("can_mute") == "false"
}

fn Room.unmark(self, connection: Int) {
  expect @change(connection, `{"can_mute":true}`).json_at("can_mute") == "true"
}

fn Room.muted(self) -> Text { @helper.get(@scene).json_at("muted") }

fn describe_in_room(reply: Reply) -> Text { describe(reply, Gear.all.map(gear => gear.name)) }

fn Room.fix(self) -> Text { describe_in_room(@helper.get("{@scene}/fix")) }

fn Room.apply_fix(self, seen: Reply) -> Text { describe_in_room(apply_fix(@helper, @scene, seen)) }

test "a fix leaves a marked connection alone, and one that was seen before the mark is refused" {
  with_server(() => {
    room = add_room()
    seen = room.helper.get("{room.scene}/fix")
    expect describe_in_room(seen) == "[4]"
    room.mark(4)
    expect room.fix() == "[1] team>speakers"
    expect room.apply_fix(seen) == "changed" and room.muted() == "[]"
    expect room.apply_fix(room.helper.get("{room.scene}/fix")) == "[1] team>speakers"
    expect room.muted() == "[1]" and status_of(room.helper, room.scene) == "ready"
  })
}

test "a posted fix makes no mutes but those that are sent with it" {
  with_server(() => {
    room = add_room()
    (ann, scene) = (room.streamer, room.scene)
    room.must_hear(from: Gear.team.id, to: Gear.speakers.id)
    seen = ann.get("{scene}/fix")
    expect lists_in(seen) == ["[4]", "[]", "[]"]
    room.mark(4)
    alone = json.object().put("fingerprint", seen.text_at("fingerprint")).finish()
    expect ann.post("{scene}/fix", alone).status() == 400
    expect refusal(post_fix(ann, scene, seen, [4])) == (409, "changed")
    expect refusal(post_fix(ann, scene, seen, [5, 6])) == (409, "changed")
    expect room.muted() == "[]"
    expect describe_in_room(post_fix(ann, scene, seen, [5])) == "[5] mic>stream"
    expect room.muted() == "[5]"
  })
}

test "with more marks, a fix may silence more" {
  with_server(() => {
    room = add_room()
    for connection in [1, 4] { room.mark(connection) }
    expect room.fix() == "[3] team>speakers game>speakers"
  })
}

test "there's no fix if only a marked connection would keep what must be heard" {
  with_server(() => {
    room = add_room()
    (helper, scene) = (room.helper, room.scene)
    room.mark(4)
    expect set_need(helper, scene, Gear.team.id, Gear.speakers.id, true).status() == 204
    expect room.fix() == "[5] mic>stream"
    expect set_need(helper, scene, Gear.mic.id, Gear.stream.id, true).status() == 204
    expect room.fix() == "no_fix"
    expect refusal(post_fix(helper, scene, helper.get("{scene}/report"), [5])) == (409, "no_fix")
    expect room.muted() == "[]"
    room.unmark(4)
    expect room.fix() == "[4]"
  })
}

test "a fix isn't applied by marks that changed during its search" {
  with_server(() => {
    room = add_room()
    seen = room.helper.get("{room.scene}/fix")
    is_marking = each(true, false)
    if not is_marking { room.mark(4) }
    (streamer_at, sent) = (each(0, 1), each(4, 1))
    found = tasks.map_index(2, at => {
      if at == streamer_at {
        return describe_in_room(post_fix(room.streamer, room.scene, seen, [sent]))
      }

      if is_marking { room.mark(4) } else { room.unmark(4) }
      room.muted()
    })

    // The fix is either refused, or made wholly before the change or wholly after it.
    (reply, muted_meanwhile) = (found[streamer_at], found[1 - streamer_at])
    if reply == "changed" {
      expect room.muted() == "[]"
    } else if sent == 4 {
      expect reply == "[4]" and room.muted() == if is_marking { "[]" } else { "[4]" }
    } else {
      expect reply == "[1] team>speakers" and room.muted() == "[1]"
      expect is_marking or muted_meanwhile == "[1]"
    }
  })
}

// ## Sound that's left as bleed

// Adds the first rig in its database, so its ids count from 1. Each point is a name and a kind, and
// only Team is private. Each link takes 10 ms.
fn add_named_room(points: [(Text, Text)], links: [(Str, Str)]) -> Room {
  streamer = add_account("ann")
  rig = add_rig(streamer)
  var ids = Map<Text, Int>()
  for (name, kind) in points {
    ids[name] = add_point(streamer, rig, name, kind, is_private: name == "Team")
  }

  for (from, to) in links { _ = connect(streamer, rig, ids[from], ids[to], 10) }
  scene = add_scene(streamer, rig, "Live")
  Room { streamer, helper: add_helper(streamer, rig, "cy"), rig, scene }
}

// The team and the cohost share a bus, and the cohost also bleeds into the host's microphone.
fn add_bus_room(cohost_kind: Str = "microphone") -> Room {
  room = add_named_room(
    [
      ("Host", "microphone"),   // 1
      ("Cohost", cohost_kind),  // 2
      ("Team", "playback"),     // 3
      ("Bus", "mixer"),         // 4
      ("Cans", "headphones"),   // 5
      ("Stream", "broadcast"),  // 6
    ],
    [
      ("Team", "Bus"),     // 1
      ("Cohost", "Bus"),   // 2
      ("Bus", "Cans"),     // 3
      ("Bus", "Stream"),   // 4
      ("Host", "Stream"),  // 5
      ("Cohost", "Host"),  // 6
    ],
  )
  room.mark(6)
  room
}

fn Room.must_hear(self, from: Int, to: Int) {
  expect set_need(@helper, @scene, from, to, true).status() == 204
}

fn lists_in(fix: Reply) -> List<Text> {
  ["mute", "silences", "bleed_only"].map(list => fix.json_at(list))
}

test "a fix keeps a source's own path on air, though its bleed would still be heard" {
  with_server(() => {
    room = add_bus_room(cohost_kind: each("microphone", "playback"))
    if each(true, false) { room.must_hear(from: 2, to: 6) }
    fix = room.helper.get("{room.scene}/fix")
    expect fix.json_at("mute") == "[1]"
    expect lists_in(fix) == ["[1]", `[{"from":3,"to":5}]`, "[]"]
  })
}

test "a fix says what it leaves only as bleed, which still meets a need" {
  with_server(() => {
    room = add_bus_room()
    (helper, scene) = (room.helper, room.scene)
    room.must_hear(from: 2, to: 6)
    room.must_hear(from: 3, to: 5)
    fix = helper.get("{scene}/fix")
    expect lists_in(fix) == ["[4]", "[]", `[{"from":2,"to":6}]`]
    expect apply_fix(helper, scene, fix).body == fix.body and status_of(helper, scene) == "ready"

    next = helper.get("{scene}/fix")
    expect lists_in(next) == ["[]", "[]", "[]"] and apply_fix(helper, scene, next).status() == 200
  })
}

// ## Plans that clash

// The recording gets the microphone 50 ms after the stream does.
fn add_recording_room() -> Room {
  room = add_named_room(
    [("Mic", "microphone"), ("Desk", "mixer"), ("Stream", "broadcast"), ("Recording", "broadcast")],
    [("Mic", "Desk"), ("Desk", "Stream"), ("Desk", "Recording")],
  )
  expect room.change(3, `{"delay_ms":60}`).status() == 200
  expect room.helper.patch(room.scene, `{"picture_delay_ms":100}`).status() == 200
  room
}

// For each broadcast, the delay to add to the picture, and those to add to the voices.
fn delays_in(report: Reply) -> List<(Int, List<Int>)> {
  plans = json.decode<Report>(report.body).lip_sync
  plans.map(plan => (plan.delay_picture_ms, plan.voices.map(voice => voice.delay_voice_ms)))
}

test "a voice that two plans delay differently clashes, which doesn't stop an approval" {
  with_server(() => {
    room = add_recording_room()
    report = room.helper.get("{room.scene}/report")
    expect delays_in(report) == [(0, [80]), (0, [30])]
    expect report.json_at("clashing_voices") == "[1]"
    expect approve(room.streamer, room.scene).status() == 204
    expect status_of(room.helper, room.scene) == "approved"
  })
}

test "a voice doesn't clash if it's in one plan, or if the plans only differ in their pictures" {
  with_server(() => {
    room = add_recording_room()
    changes: List<(Str, Text, Str, List<(Int, List<Int>)>)> = [
      ("PUT", "{room.scene}/mutes/3", "", [(0, [80]), (0, [])]),
      ("PATCH", "{room.rig}/connections/3", `{"delay_ms":10}`, [(0, [80]), (0, [80])]),
      ("PATCH", copy room.scene, `{"picture_delay_ms":0}`, [(20, [0]), (70, [0])]),
    ]
    (method, path, body, delays) = each(changes)
    expect room.helper.call(method, path, body).status() < 300
    report = room.helper.get("{room.scene}/report")
    expect delays_in(report) == delays and report.json_at("clashing_voices") == "[]"
  })
}

// ## A guest on speakers

const call_points: List<(Text, Text)> = [
  ("Team", "playback"),             // 1
  ("Bo", "guest"),                  // 2
  ("Bo's speakers", "headphones"),  // 3
  ("Bo's mic", "microphone"),       // 4
  ("Stream", "broadcast"),          // 5
  ("Cy", "guest"),                  // 6
]

fn step_ids(paths: [Path]) -> List<List<Int>> { paths.map(path => path.steps.map(step => step.id)) }

fn Room.report(self) -> Report { json.decode<Report>(@helper.get("{@scene}/report").body) }

test "a connection from a guest carries only their voice, even to their speakers" {
  with_server(() => {
    room = add_named_room(call_points, [
      ("Team", "Bo"),
      ("Bo", "Bo's speakers"),
      ("Bo's speakers", "Bo's mic"),
      ("Bo's mic", "Stream"),
    ])
    expect room.report().leaks.is_empty() and room.report().status is :ready
    expect connect(room.helper, room.rig, 1, 3, 10) == 5
    found = room.report()
    expect found.status is :blocked and step_ids(found.leaks) == [[5, 3, 4]]
    expect found.leaks[0].delay_ms == 30
  })
}

test "a guest on speakers who's recorded as README.md shows has a leak, and gives another an echo" {
  with_server(() => {
    room = add_named_room(call_points, [
      ("Bo's speakers", "Bo"),        // 1
      ("Bo's speakers", "Bo's mic"),  // 2
      ("Bo", "Bo's mic"),             // 3
      ("Team", "Bo's speakers"),      // 4
      ("Cy", "Bo's speakers"),        // 5
      ("Bo's mic", "Stream"),         // 6
      ("Bo's mic", "Cy"),             // 7
    ])
    for air in 1..=3 { room.mark(air) }
    found = room.report()
    expect found.status is :blocked and step_ids(found.leaks) == [[4, 2, 6]]
    expect step_ids(found.echoes) == [[5, 2, 7]]

    // The fix only uses real switches, and Bo's microphone is lined up in Bo's place.
    fix = room.helper.get("{room.scene}/fix")
    expect apply_fix(room.helper, room.scene, fix).json_at("mute") == "[4,7]"
    fixed = room.report()
    expect fixed.status is :ready and fixed.lip_sync[0].voices.map(voice => voice.point) == [4]
    expect fixed.lip_sync[0].bleed_only == [2, 6]

    // Bo's own echo is still found.
    expect connect(room.helper, room.rig, 4, 3, 10) == 8
    expect step_ids(room.report().echoes) == [[3, 8, 1]]
  })
}
