// Follows sound from one point to all that it reaches.
part proofs/tracing

import ./routing { Connection, Path, Routing, ids_are_distinct, total_delay }

// A routing, arranged for following sound through it.
pub type Tracer {
  pub readonly routing: Routing,
  leaving: Map<Int, List<Connection>>,  // The connections that aren't muted, by where they start.
  guests: Set<Int>,
}
  claim every id, connections in @leaving {
    every connection in connections { connection.from == id and @routing.carries(connection) }
  }
  claim every _, connections in @leaving { connections.all_distinct(connection => connection.id) }
  claim every connection in @routing.connections {
    @routing.muted.has(connection.id)
      or @leaving.get(connection.from) is some(connections) and connections.has(connection)
  }
  claim every id: Int { @guests.has(id) == @routing.is_guest(id) }

pub fn Tracer.new(routing: Routing) -> Tracer {
  claim identical(result.routing, routing)

  live = routing.connections.filter(connection => not routing.muted.has(connection.id))
  leaving = live.group_by(connection => connection.from)

  // Without these steps, the proof needs a long search.
  prove live.all_distinct(each => each.id)
  prove every _, connections in leaving { connections.all_distinct(each => each.id) }
  prove every id, connections in leaving {
    every each in connections { each.from == id and routing.carries(each) }
  }

  prove every each in live {
    leaving.get(each.from) is some(connections) and connections.has(each)
  }

  guests = routing.points.filter(point => point.kind is :guest).map(point => point.id)
  Tracer { routing, leaving, guests: Set.of(guests) }
}

// How many of the paths get to a point within this time.
pub spec fn count_by(paths: [Path], to: Int, delay_ms: Int) -> Int {
  paths.count(path => path.to == to and path.delay_ms <= delay_ms)
}

pub spec fn is_listed(paths: [Path], steps: [Connection]) -> Bool {
  any path in paths { path.steps == steps }
}

// Whether these are real paths from the source, all different and earliest first.
pub spec fn are_paths_from(routing: Routing, source: Int, paths: [Path]) -> Bool {
  (every path in paths { path.from == source and routing.has_path(path) })
    and paths.all_distinct(path => path.steps)
    and is_in_order(paths)
}

// Whether these are the earliest paths to each point. A path to a point is only left out if `most`
// others get there as soon.
pub spec fn is_trace(routing: Routing, source: Int, most: Int, paths: [Path]) -> Bool {
  are_paths_from(routing, source, paths) and every steps: List<Connection> {
    every to: Int {
      if routing.leads(steps, source, to) {
        is_listed(paths, steps) or count_by(paths, to, total_delay(steps)) >= most
      }
    }
  }
}

// Whether one of the paths gets to a point within this time.
pub spec fn arrives_by(paths: [Path], to: Int, delay_ms: Int) -> Bool {
  any path in paths { path.to == to and path.delay_ms <= delay_ms }
}

// Whether these include the quickest path to every point that the source's sound can reach.
pub spec fn has_quickest(routing: Routing, source: Int, paths: [Path]) -> Bool {
  every steps: List<Connection> {
    every to: Int {
      if routing.leads(steps, source, to) { arrives_by(paths, to, total_delay(steps)) }
    }
  }
}

pub spec fn is_in_order(paths: [Path]) -> Bool {
  every j in 0..paths.size {
    every i in 0..j { paths[i].delay_ms <= paths[j].delay_ms }
  }
}

// Returns the paths from `source`. A loop makes paths without end, and a row of mixers can make
// billions, so this keeps only the earliest `most` that end at each point.
pub fn Tracer.follow(self, source: Int, most: Int) -> List<Path> {
  require most > 0
  claim is_trace(@routing, source, most, result)
  claim has_quickest(@routing, source, result)

  var found = List<Path>(), arrivals = Map<Int, Int>(), queue = Heap<Lead>()
  start = Path { from: source, to: source, delay_ms: 0, steps: [] }
  @add_leads(edit queue, start)
  proof after_starting(@routing, source, most, start, queue.items())
  while not queue.is_empty() {
    invariant is_heap(queue.items(), is_earlier)
    invariant is_under_way(@routing, source, most, found, queue.items())
    invariant every id: Int {
      (arrivals.get(id) else 0) == found.count(path => path.to == id)
    }

    // The earliest lead is either followed, or dropped because earlier paths got there first.
    spec was_queued = queue.items()
    lead = queue.pop(is_earlier) else break
    spec rest = queue.items()
    proof after_popping(was_queued, lead, rest)
    if (arrivals.get(lead.step.to) else 0) < most {
      arrivals.increment(lead.step.to)
      path = lead.path()
      prove is_true_lead(@routing, source, lead)
      if not @guests.has(path.to) { @add_leads(edit queue, path) }
      proof after_following(
        @routing,
        source,
        most,
        found,
        was_queued,
        lead,
        rest,
        path,
        queue.items(),
      )
      found.push(path)
    } else {
      proof after_dropping(@routing, source, most, found, was_queued, lead, rest)
    }
  }

  proof after_finishing(@routing, source, most, found)
  found
}

// A path that's waiting to be followed one step further.
data Lead { so_far: Frozen<Path>, step: Connection, delay_ms: Int }

// Of paths that tie, the shorter comes first, so a loop with no delay doesn't crowd out the others.
fn is_earlier(a: Lead, b: Lead) -> Bool {
  (a.delay_ms, a.so_far.steps.size, a.step.id) < (b.delay_ms, b.so_far.steps.size, b.step.id)
}

fn Lead.path(self) -> Path {
  Path { from: @so_far.from, to: @step.to, delay_ms: @delay_ms, steps: @so_far.steps + [@step] }
}

fn Tracer.add_leads(self, edit queue: Heap<Lead>, path: Path) {
  proved require is_heap(queue.items(), is_earlier)
  claim is_heap(queue.items(), is_earlier)
  claim has_added_leads(@routing, path, (old queue).items(), queue.items())

  steps = @leaving.get(path.to) else return
  so_far = Frozen.of(path)
  spec before = queue.items()
  for at, step in steps {
    // The queue has gained one lead for each step so far, and nothing else.
    invariant has_added(path, steps[..at], before, queue.items())

    lead = Lead { so_far, step, delay_ms: path.delay_ms + step.delay_ms }
    spec added = lead
    spec was_queued = queue.items()
    queue.push(lead, is_earlier)
    proof after_pushing(path, steps[..at], before, was_queued, added, queue.items())
  }
}
