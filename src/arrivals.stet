// Works out who hears each source, how late, and whether they hear it more than once.
part proofs/arrivals

import json { Json }
import ./routing { Connection, Path, Routing, ids_are_distinct, total_delay }
import ./tracing { Tracer, count_by, has_quickest, is_listed, is_trace }

// `again_ms` is the delay of a second path, if there is one. It may equal the first.
pub data Arrival { from: Int, to: Int, delay_ms: Int, again_ms: Int? }
pub Arrival is Json

pub fn Arrival.is_doubled(self) -> Bool { @again_ms is not none }

// Whether a listener hears a source when this says, and again just if there's a second path.
pub spec fn is_heard(scene: Routing, arrival: Arrival) -> Bool {
  scene.is_source(arrival.from)
    and scene.is_listener(arrival.to)
    and has_true_delays(scene, arrival)
}

pub spec fn has_true_delays(scene: Routing, arrival: Arrival) -> Bool {
  scene.first_arrives(arrival.from, arrival.to, arrival.delay_ms)
    and (arrival.again_ms is not none) == scene.is_doubled(arrival.from, arrival.to)
    and if arrival.again_ms is some(again_ms) {
      scene.next_arrives(arrival.from, arrival.to, again_ms)
    }
}

// Whether there's one true arrival for each source and each listener who can hear it, and no other.
pub spec fn is_all_heard(scene: Routing, arrivals: [Arrival]) -> Bool {
  (every arrival in arrivals { is_heard(scene, arrival) })
    and arrivals.all_distinct(arrival => (arrival.from, arrival.to))
    and every source in scene.points {
      every listener in scene.points {
        if scene.is_source(source.id)
            and scene.is_listener(listener.id)
            and scene.reaches(source.id, listener.id) {
          arrivals.any(arrival => arrival.from == source.id and arrival.to == listener.id)
        }
      }
    }
}

// Whether these are the arrivals that come by two paths or more, each once.
pub spec fn are_doubled_in(scene: Routing, arrivals: [Arrival]) -> Bool {
  (every arrival in arrivals {
    is_heard(scene, arrival) and scene.is_doubled(arrival.from, arrival.to)
  })
    and arrivals.all_distinct(arrival => (arrival.from, arrival.to))
    and every source in scene.points {
      every listener in scene.points {
        if scene.is_source(source.id)
            and scene.is_listener(listener.id)
            and scene.is_doubled(source.id, listener.id) {
          arrivals.any(arrival => arrival.from == source.id and arrival.to == listener.id)
        }
      }
    }
}

pub fn find_all(tracer: Tracer) -> List<Arrival> {
  claim is_all_heard(tracer.routing, result)

  proof ids_are_distinct(tracer.routing)
  var found = List<Arrival>()
  for at, point in tracer.routing.points {
    invariant every arrival in found { is_heard(tracer.routing, arrival) }
    invariant found.all_distinct(arrival => (arrival.from, arrival.to))
    invariant every arrival in found {
      any done in tracer.routing.points[..at] { done.id == arrival.from }
    }

    if point.kind.is_source { found.append(find_from(tracer, point.id)) }
  }

  found
}

fn find_from(tracer: Tracer, source: Int) -> List<Arrival> {
  spec scene = tracer.routing
  proved require scene.is_source(source)
  claim every arrival in result { arrival.from == source and is_heard(scene, arrival) }
  claim result.all_distinct(arrival => arrival.to)
  claim every listener in scene.points {
    if listener.kind.is_listener and scene.reaches(source, listener.id) {
      result.any(arrival => arrival.from == source and arrival.to == listener.id)
    }
  }

  proof ids_are_distinct(scene)
  paths = tracer.follow(source, 2)
  var found = List<Arrival>()
  for at, point in tracer.routing.points {
    invariant every arrival in found {
      any done in scene.points[..at] { done.id == arrival.to }
    }

    if not point.kind.is_listener { continue }
    found.push(arrival_at(tracer.routing, source, paths, point.id) else continue)
  }

  found
}

fn arrival_at(scene: Routing, source: Int, paths: [Path], listener: Int) -> Arrival? {
  proved require is_trace(scene, source, 2, paths) and has_quickest(scene, source, paths)
  claim (result is not none) == scene.reaches(source, listener)
  claim if result is some(arrival) {
    arrival.from == source and arrival.to == listener and has_true_delays(scene, arrival)
  }

  first = try paths.find_where(path => path.to == listener)
  again_ms = paths[first + 1..].first_where(path => path.to == listener)?.delay_ms
  proof next_path_is_second(scene, source, paths, listener, first, again_ms)
  Arrival { from: source, to: listener, delay_ms: paths[first].delay_ms, again_ms }
}
