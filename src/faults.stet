// Finds a scene's leaks, echoes, loops and unmet needs. A sound that's at fault comes with a path,
// which shows what could be muted.
import ./routing {
  Connection, Pair, Path, Routing, ids_are_distinct, needs_are_distinct, total_delay,
}
import ./tracing { Tracer }

// For each private source that's on air, its earliest path to a broadcast.
pub fn leaks(tracer: Tracer) -> List<Path> {
  claim are_leaks_of(tracer.routing, result)

  proof ids_are_distinct(tracer.routing)
  var found = List<Path>()
  for point in tracer.routing.points {
    if point.is_private and path_on_air(tracer, point.id) is some(path) { found.push(path) }
  }

  found
}

fn path_on_air(tracer: Tracer, source: Int) -> Path? {
  claim (result is not none) == tracer.routing.is_on_air(source)
  claim if result is some(path) {
    path.from == source and is_first_on_air(tracer.routing, path)
  }

  broadcasts =
    tracer.routing.points.filter(point => point.kind is :broadcast).map(point => point.id)
  tracer.follow(source, 1).first_where(path => broadcasts.has(path.to))
}

// For each guest who hears their own voice, the earliest path that brings it back.
pub fn echoes(tracer: Tracer) -> List<Path> {
  claim are_echoes_of(tracer.routing, result)

  proof ids_are_distinct(tracer.routing)
  var found = List<Path>()
  for at, point in tracer.routing.points {
    invariant every path in found {
      any done in tracer.routing.points[..at] { done.id == path.from }
    }

    if point.kind is :guest and earliest_path(tracer, point.id, point.id) is some(path) {
      found.push(path)
    }
  }

  found
}

// Enough loops to pass through every point that's on one. A few mixers can make far too many to
// list them all.
pub fn loops(tracer: Tracer) -> List<Path> {
  claim are_loops_of(tracer.routing, result)

  proof ids_are_distinct(tracer.routing)
  var found = List<Path>()
  for point in tracer.routing.points {
    if point.kind is :guest or found.any(path => path.passes(point.id)) { continue }
    if earliest_path(tracer, point.id, point.id) is some(path) { found.push(path) }
  }

  found
}

// For each pair that must not be heard but is, its earliest path.
pub fn unwanted(tracer: Tracer) -> List<Path> {
  claim are_unwanted_in(tracer.routing, result)
  claim result.is_empty() == not tracer.routing.has_unwanted()

  proof needs_are_distinct(tracer.routing)
  var found = List<Path>()
  for at, need in tracer.routing.needs {
    invariant every path in found {
      any done in tracer.routing.needs[..at] { done.from == path.from and done.to == path.to }
    }

    if not need.heard and earliest_path(tracer, need.from, need.to) is some(path) {
      found.push(path)
    }
  }

  found
}

// The pairs that must be heard but aren't.
pub fn missing(tracer: Tracer) -> List<Pair> {
  claim are_missing_in(tracer.routing, result)
  claim result.is_empty() == not tracer.routing.has_missing()

  tracer.routing.needs
    .filter(need => need.heard and earliest_path(tracer, need.from, need.to) is none)
    .map(need => Pair { from: need.from, to: need.to })
}

fn earliest_path(tracer: Tracer, from: Int, to: Int) -> Path? {
  claim (result is not none) == tracer.routing.reaches(from, to)
  claim if result is some(path) {
    path.from == from and path.to == to and is_earliest(tracer.routing, path)
  }

  tracer.follow(from, 1).first_where(path => path.to == to)
}

// ## What's proved of each list
// Every path in it is a real fault, shown by its earliest path. No point that has such a fault is
// left out, and none is listed twice.

// Whether this path gets to a broadcast, and no path from its source gets to any of them sooner.
pub spec fn is_first_on_air(scene: Routing, path: Path) -> Bool {
  scene.has_path(path) and scene.is_broadcast(path.to) and every steps: List<Connection> {
    every to: Int {
      if scene.is_broadcast(to) and scene.leads(steps, path.from, to) {
        total_delay(steps) >= path.delay_ms
      }
    }
  }
}

pub spec fn is_earliest(scene: Routing, path: Path) -> Bool {
  scene.has_path(path) and scene.first_arrives(path.from, path.to, path.delay_ms)
}

// Whether this path returns to where it began, and no other does so sooner.
pub spec fn is_first_back(scene: Routing, path: Path) -> Bool {
  path.to == path.from and is_earliest(scene, path)
}

pub spec fn are_leaks_of(scene: Routing, paths: [Path]) -> Bool {
  (every path in paths {
    is_first_on_air(scene, path)
      and any point in scene.points { point.id == path.from and point.is_private }
  })
    and paths.all_distinct(path => path.from)
    and every point in scene.points {
      if point.is_private and scene.is_on_air(point.id) { paths.any(path => path.from == point.id) }
    }
}

pub spec fn are_echoes_of(scene: Routing, paths: [Path]) -> Bool {
  (every path in paths { is_first_back(scene, path) and scene.is_guest(path.from) })
    and paths.all_distinct(path => path.from)
    and every point in scene.points {
      if point.kind is :guest and scene.reaches(point.id, point.id) {
        paths.any(path => path.from == point.id)
      }
    }
}

pub spec fn are_unwanted_in(scene: Routing, paths: [Path]) -> Bool {
  (every path in paths {
    is_earliest(scene, path) and any need in scene.needs {
      not need.heard and need.from == path.from and need.to == path.to
    }
  })
    and paths.all_distinct(path => (path.from, path.to))
    and every need in scene.needs {
      if not need.heard and scene.reaches(need.from, need.to) {
        paths.any(path => path.from == need.from and path.to == need.to)
      }
    }
}

pub spec fn are_missing_in(scene: Routing, pairs: [Pair]) -> Bool {
  (every pair in pairs {
    not scene.reaches(pair.from, pair.to)
      and any need in scene.needs { need.heard and need.from == pair.from and need.to == pair.to }
  })
    and pairs.all_distinct(pair => (pair.from, pair.to))
    and every need in scene.needs {
      if need.heard and not scene.reaches(need.from, need.to) {
        pairs.any(pair => pair.from == need.from and pair.to == need.to)
      }
    }
}

pub spec fn goes_through(path: Path, point: Int) -> Bool {
  any step in path.steps { step.from == point }
}

// No loop passes a guest. Each begins at a point that those before it miss, so none is an earlier
// loop again, from another of its points.
pub spec fn are_loops_of(scene: Routing, paths: [Path]) -> Bool {
  (every path in paths {
    is_first_back(scene, path) and every step in path.steps { not scene.is_guest(step.from) }
  })
    and (every j in 0..paths.size {
      every i in 0..j { not goes_through(paths[i], paths[j].from) }
    })
    and every point in scene.points {
      if point.kind is not :guest and scene.reaches(point.id, point.id) {
        paths.any(path => goes_through(path, point.id))
      }
    }
}
