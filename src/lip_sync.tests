import random
import ./report { Report }
import ./routing { Delay, Kind }
import ./samples { Sample, ShortDelay, rig }
import ./tracing { Tracer }

// For each broadcast, the delay to add to the picture, and those to add to the voices.
fn delays(scene: Routing) -> List<(Int, List<Int>)> {
  found = plans(scene, arrivals.find_all(Tracer(scene)))
  found.map(plan => (plan.delay_picture_ms, plan.voices.map(voice => voice.delay_voice_ms)))
}

fn interview(picture_delay_ms: routing.Delay) -> Routing {
  desk = rig([:microphone, :guest, :playback, :broadcast], [(0, 3, 20), (1, 3, 150), (2, 3, 900)])
  Routing { ..desk, picture_delay_ms }
}

test "voices that come before the picture wait for it, and music is left alone" {
  expect delays(interview(200)) == [(0, [180, 50])]
  expect delays(interview(150)) == [(0, [130, 0])]
}

test "the picture waits for a late voice, and the other voices wait with it" {
  expect delays(interview(100)) == [(50, [130, 0])]
}

test "a voice with a camera of its own is lined up with that" {
  var scene = interview(100)
  scene.points[1].picture_delay_ms = 400
  expect delays(scene) == [(0, [80, 250])]
}

test "a muted voice doesn't hold the picture back" {
  expect delays(Routing { ..interview(100), muted: Set.of([1]) }) == [(0, [80])]
  expect delays(Routing { ..interview(100), muted: Set.of([0, 1]) }) == [(0, [])]
}

test "each broadcast has its own plan, and says if a voice is doubled" {
  desk = rig([:microphone, :broadcast, :broadcast], [(0, 1, 10), (0, 2, 90), (0, 2, 70)])
  scene = Routing { ..desk, picture_delay_ms: 50 }
  expect delays(scene) == [(0, [40]), (20, [0])]
  found = plans(scene, arrivals.find_all(Tracer(scene)))
  expect found.map(plan => plan.voices[0].is_doubled) == [false, true]
}

test "a voice isn't timed by its bleed into another microphone, which that one's delay will hold" {
  wireless = rig([:microphone, :microphone, :broadcast], [(0, 1, 3), (0, 2, 60), (1, 2, 5)])
  expect delays(Routing { ..wireless, picture_delay_ms: 120 }) == [(0, [60, 115])]
}

test "no delay is suggested for a voice that's only on air through another microphone" {
  speakers = rig([:guest, :headphones, :microphone, :broadcast], [(0, 1, 40), (1, 2, 3), (2, 3, 5)])
  expect delays(Routing { ..speakers, picture_delay_ms: 120 }) == [(0, [115])]
  expect plans(speakers, arrivals.find_all(Tracer(speakers)))[0].bleed_only == [0]
}

// What a streamer does with a plan, which is to delay all that leaves each voice's point.
fn with_delays_added(take scene: Routing, plan: Plan) -> Routing {
  var delayed = scene
  for voice in plan.voices {
    for edit connection in delayed.connections {
      if connection.from == voice.point { connection.delay_ms += voice.delay_voice_ms }
    }
  }

  delayed
}

test "once a plan's delays are added to the rig, its voices are first heard with the picture" (
  sample: Sample,
  picture_delay_ms: ShortDelay,
) {
  // Few drawn rigs have two voices on air, so the second choice makes sure of the points.
  kinds = each(sample.kinds, [:microphone, :microphone, :guest, :mixer, :broadcast, :broadcast])
  scene = Routing { ..Sample { ..sample, kinds }.routing(), picture_delay_ms }
  for plan in plans(scene, arrivals.find_all(Tracer(scene))) {
    heard = arrivals.find_all(Tracer(with_delays_added(scene, plan)))
    for voice in plan.voices {
      arrival = heard.first_where(each => each.from == voice.point and each.to == plan.broadcast)
      expect arrival?.delay_ms == picture_delay_ms + plan.delay_picture_ms
    }
  }
}

// Three voices, which may have cameras of their own, go through two mixers to three broadcasts.
fn simulcast(seed: u64) -> Routing {
  var rng = random.new(seed), links = List<(Int, Int, Delay)>()
  for from in 0..5 { links.push((from, 3 + rng.below(5), Delay(rng.below(3)))) }
  for _ in 0..rng.below(8) {
    links.push((rng.below(8), rng.below(8), Delay(rng.below(3))))
  }

  kinds: List<Kind> =
    [:microphone, :microphone, :guest, :mixer, :mixer] + List.filled(3, Kind.broadcast)
  var scene = Routing { ..rig(kinds, links), picture_delay_ms: Delay(rng.below(5)) }
  for voice in 0..3 {
    if rng.below(3) == 0 { scene.points[voice].picture_delay_ms = Delay(rng.below(5)) }
  }

  scene
}

// Gives each voice its delay from the first plan that has one, and returns the voices whose own
// paths then miss their pictures at some broadcast.
fn out_of_sync(scene: Routing, plans: [Plan]) -> List<Int> {
  var delayed = scene, done = Set<Int>()
  for plan in plans {
    voices = plan.voices.filter(voice => not done.has(voice.point))
    delayed = with_delays_added(delayed, Plan { ..plan, voices })
    done.extend(voices.map(voice => voice.point))
  }

  heard = arrivals.find_all(Tracer(delayed.without_bleed()))
  late = scene.points.filter(
    point => point.kind.is_voice and plans.any(plan => {
      picture_ms = (point.picture_delay_ms else scene.picture_delay_ms) + plan.delay_picture_ms
      heard.any(
        each => each.from == point.id and each.to == plan.broadcast and each.delay_ms != picture_ms
      )
    })
  )
  late.map(point => point.id)
}

test "once all of the plans' delays are added, just the clashing voices miss their pictures" (
  seed: u64,
) {
  scene = simulcast(seed)
  found = Report.of(scene, none)
  expect out_of_sync(scene, found.lip_sync) == found.clashing_voices
  expect out_of_sync(scene, found.lip_sync.reversed()) == found.clashing_voices
}
