// Says at once whether sound gets from any point to any other, for work that asks many times.
import ./routing { Connection, Routing }
import ./tracing { Tracer }

pub type Reach {
  pub readonly routing: Routing,
  reached: Map<Int, Set<Int>>,  // By the point where the sound starts.
  guests: Set<Int>,
}
  claim every from: Int {
    every to: Int {
      @routing.reaches(from, to) == (@reached.get(from) is some(points) and points.has(to))
    }
  }
  claim every id: Int { @guests.has(id) == @routing.is_guest(id) }

pub fn Reach.new(routing: Routing) -> Reach {
  claim identical(result.routing, routing)

  tracer = Tracer(routing)
  var reached = Map<Int, Set<Int>>()
  for at, connection in routing.connections {
    invariant every from, points in reached {
      every to: Int { points.has(to) == routing.reaches(from, to) }
    }

    invariant every done in routing.connections[..at] { reached.has(done.from) }

    if not reached.has(connection.from) {
      reached[connection.from] = reached_from(tracer, connection.from)
    }
  }

  guests = routing.points.filter(point => point.kind is :guest).map(point => point.id)
  Reach { routing, reached, guests: Set.of(guests) }
}

// The same, for sound that bleeds into no microphone.
pub fn Reach.without_bleed(self) -> Reach {
  claim every from: Int {
    every to: Int {
      result.routing.reaches(from, to) == @routing.has_own_path(from, to)
    }
  }

  Reach(@routing.without_bleed())
}

fn reached_from(tracer: Tracer, from: Int) -> Set<Int> {
  claim every to: Int { result.has(to) == tracer.routing.reaches(from, to) }

  Set.of(tracer.follow(from, 1).map(path => path.to))
}

pub fn Reach.reaches(self, from: Int, to: Int) -> Bool {
  claim result == @routing.reaches(from, to)

  @reached.get(from) is some(points) and points.has(to)
}

pub fn Reach.passes_on(self, point: Int) -> Bool {
  claim result == not @routing.is_guest(point)

  not @guests.has(point)
}

pub fn Reach.feeds(self, from: Int, step: Connection) -> Bool {
  claim result == @routing.feeds(from, step)

  from == step.from or @passes_on(step.from) and @reaches(from, step.from)
}

pub fn Reach.delivers(self, step: Connection, to: Int) -> Bool {
  claim result == @routing.delivers(step, to)

  step.to == to or @passes_on(step.to) and @reaches(step.to, to)
}
