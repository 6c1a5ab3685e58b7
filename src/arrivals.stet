// Works out who hears each source, how late, and whether they hear it more than once.
import json { Json }
import ./routing { Path, Routing }
import ./tracing { Tracer, is_trace }

// `again_ms` is the delay of a second path, if there is one. It may equal the first.
pub data Arrival { from: Int, to: Int, delay_ms: Int, again_ms: Int? }
pub Arrival is Json

pub fn Arrival.is_doubled(self) -> Bool { @again_ms is not none }

// Whether these arrivals have the right delays, and include each source that a listener can hear.
pub spec fn is_all_heard(scene: Routing, arrivals: [Arrival]) -> Bool {
  (every arrival in arrivals {
    scene.first_arrives(arrival.from, arrival.to, arrival.delay_ms)
  })
    and every source in scene.points {
      every listener in scene.points {
        if source.kind.is_source
            and listener.kind.is_listener
            and scene.reaches(source.id, listener.id) {
          arrivals.any(arrival => arrival.from == source.id and arrival.to == listener.id)
        }
      }
    }
}

pub fn find_all(tracer: Tracer) -> List<Arrival> {
  claim is_all_heard(tracer.routing, result)

  var found = List<Arrival>()
  for point in tracer.routing.points {
    if point.kind.is_source { found.append(find_from(tracer, point.id)) }
  }

  found
}

fn find_from(tracer: Tracer, source: Int) -> List<Arrival> {
  spec scene = tracer.routing
  claim every arrival in result {
    scene.first_arrives(arrival.from, arrival.to, arrival.delay_ms)
  }

  claim every listener in scene.points {
    if listener.kind.is_listener and scene.reaches(source, listener.id) {
      result.any(arrival => arrival.from == source and arrival.to == listener.id)
    }
  }

  paths = tracer.follow(source, 2)
  listeners = tracer.routing.points.filter(point => point.kind.is_listener)
  listeners.filter_map(listener => arrival_at(tracer.routing, source, paths, listener.id))
}

fn arrival_at(scene: Routing, source: Int, paths: [Path], listener: Int) -> Arrival? {
  proved require is_trace(scene, source, paths)
  claim (result is not none) == scene.reaches(source, listener)
  claim if result is some(arrival) {
    arrival.from == source
      and arrival.to == listener
      and scene.first_arrives(source, listener, arrival.delay_ms)
  }

  first = try paths.find_where(path => path.to == listener)
  again_ms = paths[first + 1..].first_where(path => path.to == listener)?.delay_ms
  Arrival { from: source, to: listener, delay_ms: paths[first].delay_ms, again_ms }
}
