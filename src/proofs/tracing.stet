// Why `Tracer.follow` misses nothing. Each connection out of a point that it has reached leads to a
// path that's either found or still in the queue, so once the queue is empty they're all found.
part of tracing

spec fn is_true_lead(routing: Routing, source: Int, lead: Lead) -> Bool {
  lead.so_far.from == source
    and routing.leads(lead.so_far.steps + [lead.step], source, lead.step.to)
    and lead.delay_ms == total_delay(lead.so_far.steps) + lead.step.delay_ms
}

spec fn is_queued(queue: [Lead], to: Int, delay_ms: Int) -> Bool {
  any lead in queue { lead.step.to == to and lead.delay_ms <= delay_ms }
}

// Whether sound that's at this point after `delay_ms` has been followed through each way out.
spec fn is_followed_on(
  routing: Routing,
  point: Int,
  delay_ms: Int,
  found: [Path],
  queue: [Lead],
) -> Bool {
  every step in routing.connections {
    if routing.carries(step) and step.from == point {
      arrives_by(found, step.to, delay_ms + step.delay_ms)
        or is_queued(queue, step.to, delay_ms + step.delay_ms)
    }
  }
}

proof fn stays_followed(
  routing: Routing,
  was_found: [Path],
  was_queued: [Lead],
  taken: Lead,
  found: [Path],
  queue: [Lead],
  point: Int,
  delay_ms: Int,
) {
  require every path in was_found { found.has(path) }
  require every lead in was_queued { lead == taken or queue.has(lead) }
  require arrives_by(found, taken.step.to, taken.delay_ms)
  claim if is_followed_on(routing, point, delay_ms, was_found, was_queued) {
    is_followed_on(routing, point, delay_ms, found, queue)
  }
}

proof fn nothing_is_missed(routing: Routing, source: Int, found: [Path], steps: [Connection]) {
  require is_followed_on(routing, source, 0, found, [])
  require every path in found {
    routing.is_guest(path.to) or is_followed_on(routing, path.to, path.delay_ms, found, [])
  }

  claim every to: Int {
    if routing.leads(steps, source, to) { arrives_by(found, to, total_delay(steps)) }
  }

  if steps.size > 1 {
    earlier = steps[..steps.size - 1]
    last = steps[steps.size - 1]
    nothing_is_missed(routing, source, found, earlier)
    prove if routing.leads(steps, source, last.to) { routing.leads(earlier, source, last.from) }
  }
}
