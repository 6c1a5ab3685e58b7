// Lip-sync plans that clash. ../lip_sync.tests has the tests of one plan by itself.
import json
import server/scenarios { Reply }
import /src/main { with_server }
import /src/report { Report }
import ./calls { approve, status_of }
import ./rig_builder { Rig, build_rig }

with main

// The recording gets the microphone 50 ms after the stream does.
fn add_recording() -> Rig {
  build_rig(
    [("Mic", :microphone), ("Desk", :mixer), ("Stream", :broadcast), ("Recording", :broadcast)],
    [("Mic", "Desk", 10), ("Desk", "Stream", 10), ("Desk", "Recording", 60)],
  )
}

// For each broadcast, the delay to add to the picture, and those to add to the voices.
fn delays_in(report: Reply) -> List<(Int, List<Int>)> {
  plans = json.decode<Report>(report.body).lip_sync
  plans.map(plan => (plan.delay_picture_ms, plan.voices.map(voice => voice.delay_voice_ms)))
}

test "a voice that two plans delay differently clashes, which doesn't stop an approval" {
  with_server(() => {
    rig = add_recording()
    live = rig.add_scene("Live", picture_delay_ms: 100)
    report = rig.helper.get("{live}/report")
    expect delays_in(report) == [(0, [80]), (0, [30])]
    expect report.json_at("clashing_voices") == "[1]"
    expect approve(rig.streamer, live).status() == 204
    expect status_of(rig.helper, live) == "approved"
  })
}

test "a voice doesn't clash if it's in one plan, or if the plans only differ in their pictures" {
  with_server(() => {
    rig = add_recording()
    live = rig.add_scene("Live", picture_delay_ms: 100)
    changes: List<(Str, Text, Str, List<(Int, List<Int>)>)> = [
      ("PUT", "{live}/mutes/3", "", [(0, [80]), (0, [])]),
      ("PATCH", "{rig.path}/connections/3", `{"delay_ms":10}`, [(0, [80]), (0, [80])]),
      ("PATCH", copy live, `{"picture_delay_ms":0}`, [(20, [0]), (70, [0])]),
    ]
    (method, path, body, delays) = each(changes)
    expect rig.helper.call(method, path, body).status() < 300
    report = rig.helper.get("{live}/report")
    expect delays_in(report) == delays and report.json_at("clashing_voices") == "[]"
  })
}

test "a delay of 0 ms in one plan clashes with another plan's delay" {
  with_server(() => {
    rig = build_rig(
      [("Mic", :microphone), ("Stream", :broadcast), ("Recording", :broadcast)],
      [("Mic", "Stream", 10), ("Mic", "Recording", 150)],
    )
    report = rig.helper.get("{rig.add_scene("Live", picture_delay_ms: 100)}/report")
    expect delays_in(report) == [(0, [90]), (50, [0])]
    expect report.json_at("clashing_voices") == "[1]"
  })
}

test "a voice that's only bleed in one plan doesn't clash with its delay in another" {
  with_server(() => {
    rig = build_rig(
      [
        ("Host", :microphone),
        ("Cohost", :microphone),
        ("Stream", :broadcast),
        ("Recording", :broadcast),
      ],
      [
        ("Host", "Stream", 10),
        ("Host", "Recording", 10),
        ("Cohost", "Stream", 30),
        ("Cohost", "Host", 10),
      ],
    )
    report = rig.helper.get("{rig.add_scene("Live", picture_delay_ms: 100)}/report")
    expect delays_in(report) == [(0, [90, 70]), (0, [90])]
    expect report.json_at("lip_sync.1.bleed_only") == "[2]"
    expect report.json_at("clashing_voices") == "[]"
  })
}
