import ./routing { Routing }
import ./samples { Sample, rig }

fn step_ids(paths: [Path]) -> List<List<Int>> { paths.map(path => path.steps.map(step => step.id)) }

test "a private source leaks until every path to the broadcast is muted" {
  var desk = rig(
    [:playback, :mixer, :headphones, :broadcast],
    [(0, 1, 1), (1, 2, 1), (1, 3, 1), (0, 3, 9)],
    private: [0],
  )
  expect step_ids(leaks(Tracer(desk))) == [[0, 2]]
  desk.muted.add(2)
  expect step_ids(leaks(Tracer(desk))) == [[3]]
  desk.muted.add(3)
  expect leaks(Tracer(desk)).is_empty()
}

test "a leak is shown once, by its earliest path to any broadcast" {
  desk = rig([:playback, :broadcast, :broadcast], [(0, 1, 9), (0, 2, 5), (0, 2, 4)], private: [0])
  expect step_ids(leaks(Tracer(desk))) == [[2]]
}

test "two guests who hear each other make no echo and no loop" {
  tracer = Tracer(rig([:guest, :guest], [(0, 1, 80), (1, 0, 80)]))
  expect echoes(tracer).is_empty() and loops(tracer).is_empty()
}

test "a guest who is sent the whole mix has an echo, which isn't a loop" {
  tracer = Tracer(rig([:guest, :mixer], [(0, 1, 80), (1, 0, 90)]))
  expect echoes(tracer).map(path => path.delay_ms) == [170]
  expect loops(tracer).is_empty()
}

test "a loop is listed once, even if no source feeds it" {
  ring = rig([:mixer, :mixer, :mixer], [(0, 1, 1), (1, 2, 1), (2, 0, 1)])
  expect step_ids(loops(Tracer(ring))) == [[0, 1, 2]]
}

test "watching the stream on the computer that feeds it is a loop" {
  watching = rig([:mixer, :broadcast], [(0, 1, 20), (1, 0, 3000)])
  expect loops(Tracer(watching)).map(path => path.delay_ms) == [3020]
}

test "the faults are those that the model hears" (sample: Sample) {
  tracer = Tracer(sample.routing())
  for point in tracer.routing.points {
    heard = sample.times_heard(point.id, 1)
    is_on_air =
      [0, 1, 2, 3, 4, 5].any(to => sample.kinds[to] is :broadcast and not heard[to].is_empty())
    (comes_back, is_guest) = (not heard[point.id].is_empty(), point.kind is :guest)
    expect leaks(tracer).any(path => path.from == point.id) == (point.is_private and is_on_air)
    expect echoes(tracer).any(path => path.from == point.id) == (is_guest and comes_back)
    expect loops(tracer).any(path => path.passes(point.id)) == (not is_guest and comes_back)
  }
}
