// Finds a scene's leaks, echoes and loops. Each comes with a path, which shows what could be muted.
import ./routing { Path, Routing }
import ./tracing { Tracer }

// For each private source that's on air, its earliest path to a broadcast.
pub fn leaks(tracer: Tracer) -> List<Path> {
  claim are_leaks_of(tracer.routing, result)

  tracer.routing.points
    .filter(point => point.is_private)
    .filter_map(point => way_on_air(tracer, point.id))
}

fn way_on_air(tracer: Tracer, source: Int) -> Path? {
  claim (result is not none) == tracer.routing.is_on_air(source)
  claim if result is some(path) {
    path.from == source and tracer.routing.is_broadcast(path.to) and tracer.routing.has_path(path)
  }

  broadcasts =
    tracer.routing.points.filter(point => point.kind is :broadcast).map(point => point.id)
  tracer.follow(source, 1).first_where(path => broadcasts.has(path.to))
}

// For each guest who hears their own voice, the earliest path that brings it back.
pub fn echoes(tracer: Tracer) -> List<Path> {
  claim are_echoes_of(tracer.routing, result)

  tracer.routing.points
    .filter(point => point.kind is :guest)
    .filter_map(point => way_back(tracer, point.id))
}

// Enough loops to pass through every point that's on one. A few mixers can make far too many to
// list them all.
pub fn loops(tracer: Tracer) -> List<Path> {
  claim are_loops_of(tracer.routing, result)

  var found = List<Path>()
  for point in tracer.routing.points {
    if point.kind is :guest or found.any(path => path.passes(point.id)) { continue }
    if way_back(tracer, point.id) is some(path) { found.push(path) }
  }

  found
}

fn way_back(tracer: Tracer, point: Int) -> Path? {
  claim (result is not none) == tracer.routing.reaches(point, point)
  claim if result is some(path) {
    path.from == point and path.to == point and tracer.routing.has_path(path)
  }

  tracer.follow(point, 1).first_where(path => path.to == point)
}

// ## What's proved of each list
// Every path in it is a real fault, and no point that has such a fault is left out.

pub spec fn are_leaks_of(scene: Routing, paths: [Path]) -> Bool {
  (every path in paths {
    scene.has_path(path)
      and scene.is_broadcast(path.to)
      and any point in scene.points { point.id == path.from and point.is_private }
  })
    and every point in scene.points {
      if point.is_private and scene.is_on_air(point.id) { paths.any(path => path.from == point.id) }
    }
}

pub spec fn are_echoes_of(scene: Routing, paths: [Path]) -> Bool {
  (every path in paths {
    scene.has_path(path) and path.to == path.from and scene.is_guest(path.from)
  })
    and every point in scene.points {
      if point.kind is :guest and scene.reaches(point.id, point.id) {
        paths.any(path => path.from == point.id)
      }
    }
}

pub spec fn are_loops_of(scene: Routing, paths: [Path]) -> Bool {
  (every path in paths { scene.has_path(path) and path.to == path.from })
    and every point in scene.points {
      if point.kind is not :guest and scene.reaches(point.id, point.id) {
        paths.any(path => path.passes(point.id))
      }
    }
}
