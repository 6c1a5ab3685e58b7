// A guest on speakers, as README.md describes one.
import /src/main { with_server }
import /src/routing { Kind, Path }
import ./calls { apply_fix }
import ./rig_builder { Rig, build_rig }

with main

const call_points: List<(Text, Kind)> = [
  ("Team", :playback),             // 1
  ("Bo", :guest),                  // 2
  ("Bo's speakers", :headphones),  // 3
  ("Bo's mic", :microphone),       // 4
  ("Stream", :broadcast),          // 5
  ("Cy", :guest),                  // 6
]

fn add_call(connections: [(Text, Text, Int)]) -> Rig {
  build_rig(call_points, connections, private: ["Team"])
}

fn step_ids(paths: [Path]) -> List<List<Int>> { paths.map(path => path.steps.map(step => step.id)) }

test "a connection from a guest carries only their voice, even to their speakers" {
  with_server(() => {
    rig = add_call([
      ("Team", "Bo", 10),
      ("Bo", "Bo's speakers", 10),
      ("Bo's speakers", "Bo's mic", 10),
      ("Bo's mic", "Stream", 10),
    ])
    live = rig.add_scene("Live")
    expect rig.report(live).leaks.is_empty() and rig.report(live).status is :ready
    expect rig.connect("Team", "Bo's speakers", 10) == 5
    found = rig.report(live)
    expect found.status is :blocked and step_ids(found.leaks) == [[5, 3, 4]]
    expect found.leaks[0].delay_ms == 30
  })
}

test "a guest on speakers who's recorded as README.md shows has a leak, and gives another an echo" {
  with_server(() => {
    rig = add_call([
      ("Bo's speakers", "Bo", 10),        // 1
      ("Bo's speakers", "Bo's mic", 10),  // 2
      ("Bo", "Bo's mic", 10),             // 3
      ("Team", "Bo's speakers", 10),      // 4
      ("Cy", "Bo's speakers", 10),        // 5
      ("Bo's mic", "Stream", 10),         // 6
      ("Bo's mic", "Cy", 10),             // 7
    ])
    live = rig.add_scene("Live")
    for air in 1..=3 { rig.set_can_mute(air, false) }
    found = rig.report(live)
    expect found.status is :blocked and step_ids(found.leaks) == [[4, 2, 6]]
    expect step_ids(found.echoes) == [[5, 2, 7]]

    // The fix mutes none of the air in Bo's room, and his microphone is lined up in his place.
    fix = rig.helper.get("{live}/fix")
    expect apply_fix(rig.helper, live, fix).json_at("mute") == "[4,7]"
    fixed = rig.report(live)
    expect fixed.status is :ready and fixed.lip_sync[0].voices.map(voice => voice.point) == [4]
    expect fixed.lip_sync[0].bleed_only == [2, 6]

    // Bo's own echo is still found.
    expect rig.connect("Bo's mic", "Bo's speakers", 10) == 8
    expect step_ids(rig.report(live).echoes) == [[3, 8, 1]]
  })
}
