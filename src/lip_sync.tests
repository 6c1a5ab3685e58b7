import ./samples { Sample, ShortDelay, rig }
import ./tracing { Tracer }

// For each broadcast, the delay to add to the picture, and those to add to the voices.
fn delays(scene: Routing) -> List<(Int, List<Int>)> {
  found = plans(scene, arrivals.find_all(Tracer(scene)))
  found.map(plan => (plan.delay_picture_ms, plan.voices.map(voice => voice.delay_voice_ms)))
}

fn interview(picture_delay_ms: routing.Delay) -> Routing {
  desk = rig([:microphone, :guest, :playback, :broadcast], [(0, 3, 20), (1, 3, 150), (2, 3, 900)])
  Routing { ..desk, picture_delay_ms }
}

test "voices that come before the picture wait for it, and music is left alone" {
  expect delays(interview(200)) == [(0, [180, 50])]
  expect delays(interview(150)) == [(0, [130, 0])]
}

test "the picture waits for a late voice, and the other voices wait with it" {
  expect delays(interview(100)) == [(50, [130, 0])]
}

test "a voice with a camera of its own is lined up with that" {
  var scene = interview(100)
  scene.points[1].picture_delay_ms = 400
  expect delays(scene) == [(0, [80, 250])]
}

test "a muted voice doesn't hold the picture back" {
  expect delays(Routing { ..interview(100), muted: Set.of([1]) }) == [(0, [80])]
  expect delays(Routing { ..interview(100), muted: Set.of([0, 1]) }) == [(0, [])]
}

test "each broadcast has its own plan, and a doubled voice is marked" {
  desk = rig([:microphone, :broadcast, :broadcast], [(0, 1, 10), (0, 2, 90), (0, 2, 70)])
  scene = Routing { ..desk, picture_delay_ms: 50 }
  expect delays(scene) == [(0, [40]), (20, [0])]
  found = plans(scene, arrivals.find_all(Tracer(scene)))
  expect found.map(plan => plan.voices[0].is_doubled) == [false, true]
}

test "a voice isn't timed by its bleed into another microphone, which that one's delay will hold" {
  wireless = rig([:microphone, :microphone, :broadcast], [(0, 1, 3), (0, 2, 60), (1, 2, 5)])
  expect delays(Routing { ..wireless, picture_delay_ms: 120 }) == [(0, [60, 115])]
}

test "no delay is suggested for a voice that's only on air through another microphone" {
  speakers = rig([:guest, :headphones, :microphone, :broadcast], [(0, 1, 40), (1, 2, 3), (2, 3, 5)])
  expect delays(Routing { ..speakers, picture_delay_ms: 120 }) == [(0, [115])]
  expect plans(speakers, arrivals.find_all(Tracer(speakers)))[0].bleed_only == [0]
}

// What a streamer does with a plan, which is to delay all that leaves each voice's point.
fn with_delays_added(take scene: Routing, plan: Plan) -> Routing {
  var delayed = scene
  for voice in plan.voices {
    for edit connection in delayed.connections {
      if connection.from == voice.point { connection.delay_ms += voice.delay_voice_ms }
    }
  }

  delayed
}

test "once a plan's delays are added to the rig, its voices are first heard with the picture" (
  sample: Sample,
  picture_delay_ms: ShortDelay,
) {
  // Few drawn rigs have two voices on air, so the second choice makes sure of the points.
  kinds = each(sample.kinds, [:microphone, :microphone, :guest, :mixer, :broadcast, :broadcast])
  scene = Routing { ..Sample { ..sample, kinds }.routing(), picture_delay_ms }
  for plan in plans(scene, arrivals.find_all(Tracer(scene))) {
    heard = arrivals.find_all(Tracer(with_delays_added(scene, plan)))
    for voice in plan.voices {
      arrival = heard.first_where(each => each.from == voice.point and each.to == plan.broadcast)
      expect arrival?.delay_ms == picture_delay_ms + plan.delay_picture_ms
    }
  }
}
