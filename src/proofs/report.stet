// Why it's enough to trace eleven paths to each point, to list the ten earliest to one.
part of report

proof fn first_ten_are_earliest(scene: Routing, from: Int, to: Int, traced: [Path], found: [Path]) {
  require is_trace(scene, from, 11, traced), found == traced.filter(path => path.to == to)
  claim are_ten_earliest(scene, from, to, found.first_items(10), found.size > 10)

  listed = found.first_items(10)
  prove are_paths_from(scene, from, found)
  if found.size > 10 {
    prove scene.leads(found[10].steps, from, to) and not is_listed(listed, found[10].steps)
  }

  prove every steps: List<Connection> {
    if scene.leads(steps, from, to) and not is_listed(listed, steps) {
      found.size > 10 and found[10].delay_ms <= total_delay(steps)
    }
  } by {
    if not is_listed(traced, steps) { eleventh_is_as_soon(traced, found, to, total_delay(steps)) }
  }
}

proof fn eleventh_is_as_soon(traced: [Path], found: [Path], to: Int, delay_ms: Int) {
  require found == traced.filter(path => path.to == to)
  require tracing.is_in_order(found), count_by(traced, to, delay_ms) >= 11
  claim found.size > 10 and found[10].delay_ms <= delay_ms

  prove count_by(found, to, delay_ms) == count_by(traced, to, delay_ms)
  prove found == found[..10] + found[10..]
}
