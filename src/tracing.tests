import ./routing { Delay, Kind }
import ./samples { Place, Sample, rig }

fn delays(routing: Routing, source: Int, to: Int, most: Int = 3) -> List<Int> {
  Tracer(routing).follow(source, most).filter(path => path.to == to).map(path => path.delay_ms)
}

test "a path's delay is the sum of its steps, and a muted connection carries nothing" {
  var desk = rig([:microphone, :mixer, :broadcast], [(0, 1, 7), (1, 2, 35), (0, 2, 1)])
  expect delays(desk, 0, 2) == [1, 42]
  desk.muted.add(2)
  expect delays(desk, 0, 2) == [42]
  desk.muted.add(0)
  expect delays(desk, 0, 2).is_empty()
}

test "a guest doesn't pass on what they hear, but headphones can bleed into a microphone" {
  call = rig([:playback, :guest, :broadcast], [(0, 1, 5), (1, 2, 5)])
  expect delays(call, 0, 2).is_empty() and delays(call, 1, 2) == [5]

  bleed = rig([:playback, :headphones, :microphone, :broadcast], [(0, 1, 5), (1, 2, 0), (2, 3, 5)])
  expect delays(bleed, 0, 3) == [10]
}

test "sound goes round a loop again and again, even one with no delay" {
  kinds: List<Kind> = [:microphone, :mixer, :mixer]
  expect delays(rig(kinds, [(0, 1, 1), (1, 2, 4), (2, 1, 6)]), 0, 2) == [5, 15, 25]
  expect delays(rig(kinds, [(0, 1, 1), (1, 2, 0), (2, 1, 0)]), 0, 2) == [1, 1, 1]
}

test "a row of mixers with 2^100 paths takes no time" {
  var links = List<(Int, Int, Delay)>()
  for at in 0..100 { links.extend([(at, at + 1, 1), (at, at + 1, 2)]) }
  expect delays(rig(List.filled(101, Kind.mixer), links), 0, 100) == [100, 101, 101]
}

test "the paths are different, and arrive when the model says" (sample: Sample, source: Place) {
  most = each(1, 2, 5)
  paths = Tracer(sample.routing()).follow(source, most)
  expect Set.of(paths.map(path => path.steps.map(step => step.id))).size == paths.size
  for to, times in sample.times_heard(source, most) {
    expect paths.filter(path => path.to == to).map(path => path.delay_ms) == times
  }
}
