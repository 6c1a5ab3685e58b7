// Why the second path that's found to a listener is the second that there is, so that no doubled
// sound is missed or made up.
part of arrivals

proof fn next_path_is_second(
  scene: Routing,
  source: Int,
  paths: [Path],
  to: Int,
  first: Int,
  again_ms: Int?,
) {
  require is_trace(scene, source, 2, paths)
  require paths.find_where(path => path.to == to) == first
  require again_ms == paths[first + 1..].first_where(path => path.to == to)?.delay_ms
  claim (again_ms is not none) == scene.is_doubled(source, to)
  claim if again_ms is some(delay_ms) { scene.next_arrives(source, to, delay_ms) }

  later = paths[first + 1..]
  prove every steps: List<Connection> {
    if scene.leads(steps, source, to) and steps != paths[first].steps {
      again_ms is some(delay_ms) and delay_ms <= total_delay(steps)
    }
  } by {
    other_way_is_later(scene, source, paths, to, first, steps)
  }

  if later.first_where(path => path.to == to) is some(second) {
    prove scene.are_two_ways(paths[first].steps, second.steps, source, to)
    prove total_delay(paths[first].steps) <= total_delay(second.steps)
  }
}

proof fn other_way_is_later(
  scene: Routing,
  source: Int,
  paths: [Path],
  to: Int,
  first: Int,
  steps: List<Connection>,
) {
  require is_trace(scene, source, 2, paths)
  require paths.find_where(path => path.to == to) == first
  require scene.leads(steps, source, to) and steps != paths[first].steps
  claim any path in paths[first + 1..] { path.to == to and path.delay_ms <= total_delay(steps) }

  if not is_listed(paths, steps) {
    prove paths == paths[..first] + [paths[first]] + paths[first + 1..]
    prove count_by(paths[..first], to, total_delay(steps)) == 0
    prove count_by(paths[first + 1..], to, total_delay(steps)) >= 1
  }
}

pub proof fn filter_finds_doubled(scene: Routing, heard: [Arrival]) {
  require is_all_heard(scene, heard)
  claim are_doubled_in(scene, heard.filter(arrival => arrival.is_doubled()))

  doubled = heard.filter(arrival => arrival.is_doubled())
  prove every arrival in doubled {
    is_heard(scene, arrival) and scene.is_doubled(arrival.from, arrival.to)
  }

  prove doubled.all_distinct(arrival => (arrival.from, arrival.to))
  prove every arrival in heard {
    if scene.is_doubled(arrival.from, arrival.to) { doubled.has(arrival) }
  }

  prove every from: Int {
    every to: Int {
      if scene.is_doubled(from, to) { scene.reaches(from, to) }
    }
  }
}
