// Why `Tracer.follow` finds the earliest paths, each once. Each next step of a path that it has
// found is found too, or still in the queue, or crowded out by `most` paths that get there as soon.
// So once the queue is empty, nothing else is missing.
part of tracing

// ## The queue

spec fn Lead.steps(self) -> [Connection] { @so_far.steps + [@step] }

spec fn is_true_lead(routing: Routing, source: Int, lead: Lead) -> Bool {
  lead.so_far.from == source
    and routing.leads(lead.steps(), source, lead.step.to)
    and lead.delay_ms == total_delay(lead.steps())
}

spec fn are_different(queue: [Lead]) -> Bool { queue.all_distinct(lead => lead.steps()) }

spec fn is_queued(queue: [Lead], steps: [Connection]) -> Bool {
  any lead in queue { lead.steps() == steps }
}

spec fn Lead.goes_on_from(self, path: Path) -> Bool {
  @so_far.steps == path.steps
    and @so_far.from == path.from
    and @delay_ms == path.delay_ms + @step.delay_ms
}

// Whether the queue has gained a lead from the path for each of these steps, and nothing else.
spec fn has_added(path: Path, steps: [Connection], before: [Lead], after: [Lead]) -> Bool {
  (every lead in after {
    before.has(lead) or lead.goes_on_from(path) and steps.has(lead.step)
  })
    and (every lead in before { after.has(lead) })
    and (every step in steps { is_queued(after, path.steps + [step]) })
    and if are_different(before) and (every lead in before { lead.so_far.steps != path.steps }) {
      are_different(after)
    }
}

// The same, for each connection that carries sound on from the path's end.
spec fn has_added_leads(routing: Routing, path: Path, before: [Lead], after: [Lead]) -> Bool {
  (every lead in after {
    before.has(lead)
      or lead.goes_on_from(path) and routing.carries(lead.step) and lead.step.from == path.to
  })
    and (every lead in before { after.has(lead) })
    and (every step in routing.connections {
      if routing.carries(step) and step.from == path.to { is_queued(after, path.steps + [step]) }
    })
    and if are_different(before) and (every lead in before { lead.so_far.steps != path.steps }) {
      are_different(after)
    }
}

proof fn after_pushing(
  path: Path,
  steps: [Connection],
  before: [Lead],
  was_queued: [Lead],
  added: Lead,
  queue: [Lead],
) {
  require has_added(path, steps, before, was_queued)
  require is_permutation(queue, was_queued + [added])
  require added.goes_on_from(path) and not steps.has(added.step)
  claim has_added(path, steps + [added.step], before, queue)
}

// Whether `rest` is what's left of the queue once its earliest lead is taken.
spec fn has_taken(queue: [Lead], taken: Lead, rest: [Lead]) -> Bool {
  queue.has(taken)
    and (every lead in queue { lead == taken or rest.has(lead) })
    and (every lead in rest { queue.has(lead) and taken.delay_ms <= lead.delay_ms })
    and if are_different(queue) {
      are_different(rest) and every lead in rest { lead.steps() != taken.steps() }
    }
}

proof fn after_popping(queue: [Lead], taken: Lead, rest: [Lead]) {
  require is_permutation(rest + [taken], queue)
  require every lead in rest { taken.delay_ms <= lead.delay_ms }
  claim has_taken(queue, taken, rest)
}

// ## What's true each time round the loop

spec fn is_under_way(
  routing: Routing,
  source: Int,
  most: Int,
  found: [Path],
  queue: [Lead],
) -> Bool {
  is_real(routing, source, found, queue)
    and has_no_repeat(found, queue)
    and has_no_gap(routing, source, most, found, queue)
}

// Each path and lead is a true one, and no lead is earlier than a path.
spec fn is_real(routing: Routing, source: Int, found: [Path], queue: [Lead]) -> Bool {
  (every path in found { path.from == source and routing.has_path(path) })
    and is_in_order(found)
    and (every lead in queue { is_true_lead(routing, source, lead) })
    and every path in found {
      every lead in queue { path.delay_ms <= lead.delay_ms }
    }
}

// No two paths or leads take the same steps. That lasts since each goes on from the source or from
// a path that's found, so nothing goes on from a lead yet.
spec fn has_no_repeat(found: [Path], queue: [Lead]) -> Bool {
  found.all_distinct(path => path.steps)
    and are_different(queue)
    and (every lead in queue { not is_listed(found, lead.steps()) })
    and (every lead in queue {
      lead.so_far.steps.size == 0 or is_listed(found, lead.so_far.steps)
    })
    and every path in found {
      path.steps.size <= 1 or is_listed(found, path.steps[..path.steps.size - 1])
    }
}

spec fn has_no_gap(routing: Routing, source: Int, most: Int, found: [Path], queue: [Lead]) -> Bool {
  is_followed_on(routing, most, [], source, found, queue) and every path in found {
    routing.is_guest(path.to) or is_followed_on(routing, most, path.steps, path.to, found, queue)
  }
}

// Whether sound that took these steps to a point has been followed through each connection
// that leaves there.
spec fn is_followed_on(
  routing: Routing,
  most: Int,
  steps: [Connection],
  point: Int,
  found: [Path],
  queue: [Lead],
) -> Bool {
  every step in routing.connections {
    if routing.carries(step) and step.from == point {
      is_covered(most, steps + [step], step.to, found, queue)
    }
  }
}

spec fn is_covered(most: Int, steps: [Connection], to: Int, found: [Path], queue: [Lead]) -> Bool {
  is_listed(found, steps)
    or is_queued(queue, steps)
    or count_by(found, to, total_delay(steps)) >= most
}

proof fn after_starting(routing: Routing, source: Int, most: Int, start: Path, queue: [Lead]) {
  require start.from == source
    and start.to == source
    and start.delay_ms == 0
    and start.steps.size == 0
  require has_added_leads(routing, start, [], queue)
  claim is_under_way(routing, source, most, [], queue)
}

proof fn after_dropping(
  routing: Routing,
  source: Int,
  most: Int,
  found: [Path],
  queue: [Lead],
  taken: Lead,
  rest: [Lead],
) {
  require is_under_way(routing, source, most, found, queue), has_taken(queue, taken, rest)
  require found.count(path => path.to == taken.step.to) >= most
  claim is_under_way(routing, source, most, found, rest)

  stays_followed(routing, most, [], source, found, queue, taken, [], rest)
  prove every path in found {
    routing.is_guest(path.to) or is_followed_on(routing, most, path.steps, path.to, found, rest)
  } by {
    stays_followed(routing, most, path.steps, path.to, found, queue, taken, [], rest)
  }
}

proof fn after_following(
  routing: Routing,
  source: Int,
  most: Int,
  found: [Path],
  queue: [Lead],
  taken: Lead,
  rest: [Lead],
  path: Path,
  next: [Lead],
) {
  require is_under_way(routing, source, most, found, queue), has_taken(queue, taken, rest)
  require path.from == source and path.to == taken.step.to
  require path.steps == taken.steps() and path.delay_ms == taken.delay_ms
  require if routing.is_guest(path.to) {
    next == rest
  } else {
    has_added_leads(routing, path, rest, next)
  }

  claim is_under_way(routing, source, most, found + [path], next)

  prove every lead in next {
    is_true_lead(routing, source, lead) and lead.delay_ms >= path.delay_ms
  }

  stays_different(found, queue, taken, rest, path, next)
  stays_followed(routing, most, [], source, found, queue, taken, [path], next)
  prove every other in found {
    routing.is_guest(other.to)
      or is_followed_on(routing, most, other.steps, other.to, found + [path], next)
  } by {
    stays_followed(routing, most, other.steps, other.to, found, queue, taken, [path], next)
  }
}

proof fn goes_on(routing: Routing, path: Path, step: Connection) {
  require routing.has_path(path) and not routing.is_guest(path.to)
  require routing.carries(step) and step.from == path.to
  claim routing.leads(path.steps + [step], path.from, step.to)
  claim total_delay(path.steps + [step]) == path.delay_ms + step.delay_ms
}

proof fn stays_different(
  found: [Path],
  queue: [Lead],
  taken: Lead,
  rest: [Lead],
  path: Path,
  next: [Lead],
) {
  require has_no_repeat(found, queue), has_taken(queue, taken, rest), path.steps == taken.steps()
  require every lead in next { rest.has(lead) or lead.so_far.steps == path.steps }
  require if every lead in rest { lead.so_far.steps != path.steps } { are_different(next) }
  claim has_no_repeat(found + [path], next)

  // The path wasn't found before, so no lead goes on from it yet, and those that it adds are new.
  prove every lead in rest { lead.so_far.steps != path.steps }
}

proof fn stays_followed(
  routing: Routing,
  most: Int,
  steps: [Connection],
  point: Int,
  found: [Path],
  queue: [Lead],
  taken: Lead,
  more: [Path],
  next: [Lead],
) {
  require every lead in queue { lead == taken or next.has(lead) }
  require is_covered(most, taken.steps(), taken.step.to, found + more, [])
  claim if is_followed_on(routing, most, steps, point, found, queue) {
    is_followed_on(routing, most, steps, point, found + more, next)
  }

  prove every step in routing.connections {
    if is_covered(most, steps + [step], step.to, found, queue) {
      is_covered(most, steps + [step], step.to, found + more, next)
    }
  }
}

// ## Once the queue is empty

proof fn after_finishing(routing: Routing, source: Int, most: Int, found: [Path]) {
  require is_under_way(routing, source, most, found, []), most > 0
  claim is_trace(routing, source, most, found)
  claim has_quickest(routing, source, found)

  prove every steps: List<Connection> {
    every to: Int {
      if routing.leads(steps, source, to) {
        (is_listed(found, steps) or count_by(found, to, total_delay(steps)) >= most)
          and arrives_by(found, to, total_delay(steps))
      }
    }
  } by {
    nothing_is_missed(routing, source, most, found, steps)
  }
}

proof fn nothing_is_missed(
  routing: Routing,
  source: Int,
  most: Int,
  found: [Path],
  steps: [Connection],
) {
  require are_paths_from(routing, source, found), has_no_gap(routing, source, most, found, [])
  claim if steps.last() is some(last) and routing.leads(steps, source, last.to) {
    is_covered(most, steps, last.to, found, [])
  }

  if steps.last() is some(last) and routing.leads(steps, source, last.to) {
    earlier = steps[..steps.size - 1]
    prove steps == earlier + [last]
    if earlier.size > 0 {
      nothing_is_missed(routing, source, most, found, earlier)
      if not is_listed(found, earlier) {
        crowd_goes_on(routing, source, most, found, last, total_delay(earlier))
      }
    }
  }
}

// If `most` paths get to a step's start by some time, then as many get to its end. Either one of
// them is crowded out there, or they all go on, and are still different.
proof fn crowd_goes_on(
  routing: Routing,
  source: Int,
  most: Int,
  found: [Path],
  step: Connection,
  delay_ms: Int,
) {
  require are_paths_from(routing, source, found), has_no_gap(routing, source, most, found, [])
  require routing.carries(step) and not routing.is_guest(step.from)
  require count_by(found, step.from, delay_ms) >= most
  claim count_by(found, step.to, delay_ms + step.delay_ms) >= most

  crowd = found.filter(path => path.to == step.from and path.delay_ms <= delay_ms)
  beyond = found.filter(path => path.to == step.to and path.delay_ms <= delay_ms + step.delay_ms)
  if count_by(found, step.to, delay_ms + step.delay_ms) < most {
    prove every path in crowd { beyond.map(each => each.steps).has(path.steps + [step]) } by {
      goes_on(routing, path, step)
      prove count_by(found, step.to, path.delay_ms + step.delay_ms)
        <= count_by(found, step.to, delay_ms + step.delay_ms)
      prove is_listed(found, path.steps + [step])
      prove is_listed(beyond, path.steps + [step])
    }

    pigeonhole(crowd, path => path.steps + [step], beyond.map(each => each.steps))
  }
}
