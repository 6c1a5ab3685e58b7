import ./samples { Sample, rig }

test "a voice that takes two paths is doubled, even if they tie" {
  direct = each(5, 40)
  desk = rig(
    [:microphone, :mixer, :headphones, :broadcast],
    [(0, 1, 10), (1, 2, 2), (1, 3, 30), (0, 3, direct)],
  )
  expect find_all(Tracer(desk)) == [
    Arrival { from: 0, to: 2, delay_ms: 12, again_ms: none },
    Arrival { from: 0, to: 3, delay_ms: direct, again_ms: 40 },
  ]
}

test "two voices through one mixer aren't doubled" {
  desk = rig([:microphone, :guest, :mixer, :broadcast], [(0, 2, 1), (1, 2, 1), (2, 3, 1)])
  expect find_all(Tracer(desk)).map(arrival => arrival.is_doubled()) == [false, false]
}

test "the arrivals are those that the model hears" (sample: Sample) {
  var expected = List<Arrival>()
  for from, source in sample.kinds {
    if source is not (:microphone | :playback | :guest) { continue }
    for to, times in sample.times_heard(from, 2) {
      if sample.kinds[to] is not (:headphones | :guest | :broadcast) or times.is_empty() {
        continue
      }

      expected.push(Arrival { from, to, delay_ms: times[0], again_ms: times.get(1) })
    }
  }

  expect find_all(Tracer(sample.routing())) == expected
}
