// These tests run the real server beside an empty database, on a simulated network and clock.
import json
import sql
import tasks
import server/db { Schema }
import server/scenarios { Reply, TestClient }
import server/test_db
import ./report { Report }
import ./routing { Path }
import ./api_tests/calls {
  add_account, add_helper, add_point, add_rig, add_scene, apply_fix, approve, connect, status_of,
}

with main

// ## Connections that can't be muted

// Speakers bleed into the microphone by connection 4, which puts the team on air. It's the first
// rig in its database, so its ids count from 1.
data Room { streamer: TestClient, helper: TestClient, rig: Text, scene: Text }

fn Room.change(self, connection: Int, body: Str) -> Reply {
  @helper.patch("{@rig}/connections/{connection}", body)
}

fn Room.mark(self, connection: Int) {
  expect @change(connection, `{"can_mute":false}`).json_at("can_mute") == "false"
}

// ## Sound that's left as bleed

// Adds the first rig in its database, so its ids count from 1. Each point is a name and a kind, and
// only Team is private. Each link takes 10 ms.
fn add_named_room(points: [(Text, Text)], links: [(Str, Str)]) -> Room {
  streamer = add_account("ann")
  rig = add_rig(streamer)
  var ids = Map<Text, Int>()
  for (name, kind) in points {
    ids[name] = add_point(streamer, rig, name, kind, is_private: name == "Team")
  }

  for (from, to) in links { _ = connect(streamer, rig, ids[from], ids[to], 10) }
  scene = add_scene(streamer, rig, "Live")
  Room { streamer, helper: add_helper(streamer, rig, "cy"), rig, scene }
}

// ## Plans that clash

// The recording gets the microphone 50 ms after the stream does.
fn add_recording_room() -> Room {
  room = add_named_room(
    [("Mic", "microphone"), ("Desk", "mixer"), ("Stream", "broadcast"), ("Recording", "broadcast")],
    [("Mic", "Desk"), ("Desk", "Stream"), ("Desk", "Recording")],
  )
  expect room.change(3, `{"delay_ms":60}`).status() == 200
  expect room.helper.patch(room.scene, `{"picture_delay_ms":100}`).status() == 200
  room
}

// For each broadcast, the delay to add to the picture, and those to add to the voices.
fn delays_in(report: Reply) -> List<(Int, List<Int>)> {
  plans = json.decode<Report>(report.body).lip_sync
  plans.map(plan => (plan.delay_picture_ms, plan.voices.map(voice => voice.delay_voice_ms)))
}

test "a voice that two plans delay differently clashes, which doesn't stop an approval" {
  with_server(() => {
    room = add_recording_room()
    report = room.helper.get("{room.scene}/report")
    expect delays_in(report) == [(0, [80]), (0, [30])]
    expect report.json_at("clashing_voices") == "[1]"
    expect approve(room.streamer, room.scene).status() == 204
    expect status_of(room.helper, room.scene) == "approved"
  })
}

test "a voice doesn't clash if it's in one plan, or if the plans only differ in their pictures" {
  with_server(() => {
    room = add_recording_room()
    changes: List<(Str, Text, Str, List<(Int, List<Int>)>)> = [
      ("PUT", "{room.scene}/mutes/3", "", [(0, [80]), (0, [])]),
      ("PATCH", "{room.rig}/connections/3", `{"delay_ms":10}`, [(0, [80]), (0, [80])]),
      ("PATCH", copy room.scene, `{"picture_delay_ms":0}`, [(20, [0]), (70, [0])]),
    ]
    (method, path, body, delays) = each(changes)
    expect room.helper.call(method, path, body).status() < 300
    report = room.helper.get("{room.scene}/report")
    expect delays_in(report) == delays and report.json_at("clashing_voices") == "[]"
  })
}

// ## A guest on speakers

const call_points: List<(Text, Text)> = [
  ("Team", "playback"),             // 1
  ("Bo", "guest"),                  // 2
  ("Bo's speakers", "headphones"),  // 3
  ("Bo's mic", "microphone"),       // 4
  ("Stream", "broadcast"),          // 5
  ("Cy", "guest"),                  // 6
]

fn step_ids(paths: [Path]) -> List<List<Int>> { paths.map(path => path.steps.map(step => step.id)) }

fn Room.report(self) -> Report { json.decode<Report>(@helper.get("{@scene}/report").body) }

test "a connection from a guest carries only their voice, even to their speakers" {
  with_server(() => {
    room = add_named_room(call_points, [
      ("Team", "Bo"),
      ("Bo", "Bo's speakers"),
      ("Bo's speakers", "Bo's mic"),
      ("Bo's mic", "Stream"),
    ])
    expect room.report().leaks.is_empty() and room.report().status is :ready
    expect connect(room.helper, room.rig, 1, 3, 10) == 5
    found = room.report()
    expect found.status is :blocked and step_ids(found.leaks) == [[5, 3, 4]]
    expect found.leaks[0].delay_ms == 30
  })
}

test "a guest on speakers who's recorded as README.md shows has a leak, and gives another an echo" {
  with_server(() => {
    room = add_named_room(call_points, [
      ("Bo's speakers", "Bo"),        // 1
      ("Bo's speakers", "Bo's mic"),  // 2
      ("Bo", "Bo's mic"),             // 3
      ("Team", "Bo's speakers"),      // 4
      ("Cy", "Bo's speakers"),        // 5
      ("Bo's mic", "Stream"),         // 6
      ("Bo's mic", "Cy"),             // 7
    ])
    for air in 1..=3 { room.mark(air) }
    found = room.report()
    expect found.status is :blocked and step_ids(found.leaks) == [[4, 2, 6]]
    expect step_ids(found.echoes) == [[5, 2, 7]]

    // The fix only uses real switches, and Bo's microphone is lined up in Bo's place.
    fix = room.helper.get("{room.scene}/fix")
    expect apply_fix(room.helper, room.scene, fix).json_at("mute") == "[4,7]"
    fixed = room.report()
    expect fixed.status is :ready and fixed.lip_sync[0].voices.map(voice => voice.point) == [4]
    expect fixed.lip_sync[0].bleed_only == [2, 6]

    // Bo's own echo is still found.
    expect connect(room.helper, room.rig, 4, 3, 10) == 8
    expect step_ids(room.report().echoes) == [[3, 8, 1]]
  })
}
