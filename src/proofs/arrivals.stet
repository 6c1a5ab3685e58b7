// Why the second path that's found to a listener is the second that there is, so that no doubled
// sound is missed or made up.
part of arrivals

proof fn next_path_is_second(
  scene: Routing,
  source: Int,
  paths: [Path],
  to: Int,
  first: Int,
  again_ms: Int?,
) {
  require is_trace(scene, source, 2, paths)
  require paths.find_where(path => path.to == to) == first
  require again_ms == paths[first + 1..].first_where(path => path.to == to)?.delay_ms
  claim (again_ms is not none) == scene.is_doubled(source, to)
  claim if again_ms is some(delay_ms) { scene.next_arrives(source, to, delay_ms) }

  prove every steps: List<Connection> {
    if scene.leads(steps, source, to) and steps != paths[first].steps {
      again_ms is some(delay_ms) and delay_ms <= total_delay(steps)
    }
  }
}

pub proof fn filter_finds_doubled(scene: Routing, heard: [Arrival]) {
  require is_all_heard(scene, heard)
  claim are_doubled_in(scene, heard.filter(arrival => arrival.is_doubled()))

  doubled = heard.filter(arrival => arrival.is_doubled())
  prove every arrival in doubled {
    is_heard(scene, arrival) and scene.is_doubled(arrival.from, arrival.to)
  }
}
