// Follows sound from one point to all that it reaches.
part proofs/tracing

import ./routing { Connection, Path, Routing, total_delay }

// A routing, arranged for following sound through it.
pub type Tracer {
  pub readonly routing: Routing,
  leaving: Map<Int, List<Connection>>,  // The connections that aren't muted, by where they start.
  guests: Set<Int>,
}
  claim every id, connections in @leaving {
    every connection in connections { connection.from == id and @routing.carries(connection) }
  }
  claim every connection in @routing.connections {
    @routing.muted.has(connection.id)
      or @leaving.get(connection.from) is some(connections) and connections.has(connection)
  }
  claim every id: Int { @guests.has(id) == @routing.is_guest(id) }

pub fn Tracer.new(routing: Routing) -> Tracer {
  claim identical(result.routing, routing)

  live = routing.connections.filter(connection => not routing.muted.has(connection.id))
  guests = routing.points.filter(point => point.kind is :guest).map(point => point.id)
  Tracer { routing, leaving: live.group_by(connection => connection.from), guests: Set.of(guests) }
}

// Whether one of the paths gets to a point within this time.
pub spec fn arrives_by(paths: [Path], to: Int, delay_ms: Int) -> Bool {
  any path in paths { path.to == to and path.delay_ms <= delay_ms }
}

// Whether these paths are real, earliest first, and include the quickest way to every point that
// the source's sound can reach.
pub spec fn is_trace(routing: Routing, source: Int, paths: [Path]) -> Bool {
  (every path in paths { path.from == source and routing.has_path(path) })
    and is_in_order(paths)
    and every steps: List<Connection> {
      every to: Int {
        if routing.leads(steps, source, to) { arrives_by(paths, to, total_delay(steps)) }
      }
    }
}

pub spec fn is_in_order(paths: [Path]) -> Bool {
  every j in 0..paths.size {
    every i in 0..j { paths[i].delay_ms <= paths[j].delay_ms }
  }
}

// Returns the paths from `source`. A loop makes paths without end, and a row of mixers can make
// billions, so this keeps only the earliest `most` that end at each point.
pub fn Tracer.follow(self, source: Int, most: Int) -> List<Path> {
  require most > 0
  claim is_trace(@routing, source, result)

  var found = List<Path>(), arrivals = Map<Int, Int>(), queue = Heap<Lead>()
  @add_leads(edit queue, Path { from: source, to: source, delay_ms: 0, steps: [] })
  while not queue.is_empty() {
    invariant is_heap(queue.items(), is_earlier)
    invariant every lead in queue.items() { is_true_lead(@routing, source, lead) }
    invariant every path in found { path.from == source and @routing.has_path(path) }
    invariant is_in_order(found)
    invariant every path in found {
      every lead in queue.items() { path.delay_ms <= lead.delay_ms }
    }

    invariant every id, _ in arrivals { found.any(path => path.to == id) }
    invariant is_followed_on(@routing, source, 0, found, queue.items())
    invariant every path in found {
      @routing.is_guest(path.to)
        or is_followed_on(@routing, path.to, path.delay_ms, found, queue.items())
    }

    // The earliest lead is either followed, or dropped because earlier paths got there first.
    spec was_found = found
    spec was_queued = queue.items()
    lead = queue.pop(is_earlier) else break
    prove every other in queue.items() { lead.delay_ms <= other.delay_ms }
    prove every other in was_queued { other == lead or queue.items().has(other) }
    if (arrivals.get(lead.step.to) else 0) < most {
      arrivals.increment(lead.step.to)
      path = lead.path()
      if not @guests.has(path.to) { @add_leads(edit queue, path) }
      found.push(path)
      prove found[found.size - 1].to == lead.step.to
    }

    prove arrives_by(found, lead.step.to, lead.delay_ms)
    prove every other in was_queued { other == lead or queue.items().has(other) }
    proof stays_followed(@routing, was_found, was_queued, lead, found, queue.items(), source, 0)
    prove every path in was_found {
      @routing.is_guest(path.to)
        or is_followed_on(@routing, path.to, path.delay_ms, found, queue.items())
    } by {
      stays_followed(
        @routing,
        was_found,
        was_queued,
        lead,
        found,
        queue.items(),
        path.to,
        path.delay_ms,
      )
    }
  }

  prove every steps: List<Connection> {
    every to: Int {
      if @routing.leads(steps, source, to) { arrives_by(found, to, total_delay(steps)) }
    }
  } by {
    nothing_is_missed(@routing, source, found, steps)
  }

  found
}

// A path that's waiting to be followed one step further.
data Lead { so_far: Frozen<Path>, step: Connection, delay_ms: Int }

// Of paths that tie, the shorter comes first, so a loop with no delay doesn't crowd out the others.
fn is_earlier(a: Lead, b: Lead) -> Bool {
  (a.delay_ms, a.so_far.steps.size, a.step.id) < (b.delay_ms, b.so_far.steps.size, b.step.id)
}

fn Lead.path(self) -> Path {
  Path { from: @so_far.from, to: @step.to, delay_ms: @delay_ms, steps: @so_far.steps + [@step] }
}

fn Tracer.add_leads(self, edit queue: Heap<Lead>, path: Path) {
  proved require @routing.has_path(path) and not @routing.is_guest(path.to)
    or path.steps.is_empty() and path.from == path.to and path.delay_ms == 0
  proved require is_heap(queue.items(), is_earlier)
  claim is_heap(queue.items(), is_earlier)
  claim every lead in queue.items() {
    (old queue).items().has(lead)
      or is_true_lead(@routing, path.from, lead) and lead.delay_ms >= path.delay_ms
  }

  claim every lead in (old queue).items() { queue.items().has(lead) }
  claim every step in @routing.connections {
    if @routing.carries(step) and step.from == path.to {
      is_queued(queue.items(), step.to, path.delay_ms + step.delay_ms)
    }
  }

  steps = @leaving.get(path.to) else return
  so_far = Frozen.of(path)
  for at, step in steps {
    invariant every done in steps[..at] {
      is_queued(queue.items(), done.to, path.delay_ms + done.delay_ms)
    }

    lead = Lead { so_far, step, delay_ms: path.delay_ms + step.delay_ms }
    spec added = lead
    queue.push(lead, is_earlier)
    prove queue.items().has(added)
  }
}
