// Why a scene has no fix if its puzzle has no solution. The suspects that any fix leaves live are
// a solution: a fault that's left in the puzzle is a real one, and a need that's cut there is lost.
part of fixes

// ## A fix is a solution

// Whether `live` has the suspects that `after` carries, and `rest` carries all else that it does.
spec fn is_split(after: Routing, rest: Routing, suspects: [Connection], live: SmallSet) -> Bool {
  suspects.size <= slot_count
    and after.points == rest.points
    and (every i in 0..suspects.size { live.has(i) == after.carries(suspects[i]) })
    and every step in after.connections {
      if after.carries(step) { rest.carries(step) or suspects.has(step) }
    }
}

proof fn fix_solves(
  scene: Routing,
  rest: Routing,
  suspects: [Connection],
  cannot_mute: [Int],
  puzzle: Puzzle,
  after: Routing,
) {
  require suspects.size <= slot_count, every step in suspects { scene.carries(step) }
  require rest.is_muted_from(scene), is_puzzle_of(scene, rest, suspects, puzzle)
  require are_slots_of(suspects, cannot_mute, puzzle.cannot_mute)
  require every id: Int {
    if rest.muted.has(id) {
      scene.muted.has(id) or any step in suspects { step.id == id }
    }
  }

  claim if is_fixed_by(scene, after) and spares(scene, after, cannot_mute) {
    any live: SmallSet { puzzle.is_solved_by(live) }
  }

  if not (is_fixed_by(scene, after) and spares(scene, after, cannot_mute)) { return }
  routing.ids_are_distinct(scene)
  live = SmallSet.of_flags(suspects.map(step => after.carries(step)))
  prove every fault in puzzle.faults {
    every from: Int {
      if is_fault_from(scene, suspects, from, fault) {
        is_cut(puzzle.direct_links, fault.first, fault.last, live)
      }
    }
  } by {
    fault_is_cut(scene, rest, suspects, puzzle, after, live, from, fault)
  }

  prove every source in puzzle.any_paths {
    every last in source.needed {
      every from: Int {
        every to: Int {
          every set: SmallSet {
            if is_source_at(scene, rest, suspects, from, source)
                and is_needed_by(scene, rest, suspects, from, to, last) {
              not traps(puzzle.any_links, set, source.first, last, live)
            }
          }
        }
      }
    }
  } by {
    // The fix keeps this need.
    prove after.reaches(from, to)
    need_gets_out(rest, suspects, puzzle, after, live, from, to, set, source.first, last)
  }
}

proof fn fault_is_cut(
  scene: Routing,
  rest: Routing,
  suspects: [Connection],
  puzzle: Puzzle,
  after: Routing,
  live: SmallSet,
  from: Int,
  fault: Fault,
) {
  require is_fixed_by(scene, after), is_split(after, rest, suspects, live)
  require has_links_of(rest, suspects, puzzle)
  require is_fault_from(scene, suspects, from, fault)
  claim is_cut(puzzle.direct_links, fault.first, fault.last, live)

  fed = SmallSet.of_flags(suspects.map(step => after.feeds(from, step)))
  prove every i in 0..suspects.size {
    if fed.has(i) and live.has(i) {
      after.reaches(from, suspects[i].to) and not is_forbidden(scene, from, suspects[i].to)
    }
  } by {
    takes_step(after, from, suspects[i])
  }

  prove traps(puzzle.direct_links, fed, fault.first, fault.last, live)
}

proof fn need_gets_out(
  rest: Routing,
  suspects: [Connection],
  puzzle: Puzzle,
  after: Routing,
  live: SmallSet,
  from: Int,
  to: Int,
  set: SmallSet,
  first: SmallSet,
  last: SmallSet,
) {
  require is_split(after, rest, suspects, live), after.reaches(from, to), not rest.reaches(from, to)
  require has_links_of(rest, suspects, puzzle)
  require every i in 0..suspects.size {
    if rest.feeds(from, suspects[i]) { first.has(i) }
  }

  require every i in 0..suspects.size {
    if rest.delivers(suspects[i], to) { last.has(i) }
  }

  claim not traps(puzzle.any_links, set, first, last, live)

  if not traps(puzzle.any_links, set, first, last, live) { return }
  prove every steps: List<Connection> {
    if after.leads(steps, from, to) { comes_from(rest, suspects, live, set, from, to) }
  } by {
    stays_in_set(rest, suspects, puzzle, after, live, set, from, to, steps)
  }
}

// Whether sound gets there with no suspect, or by a live one in the set and then with no other.
spec fn comes_from(
  rest: Routing,
  suspects: [Connection],
  live: SmallSet,
  set: SmallSet,
  from: Int,
  to: Int,
) -> Bool {
  rest.reaches(from, to) or any i in 0..suspects.size {
    set.has(i) and live.has(i) and rest.delivers(suspects[i], to)
  }
}

proof fn stays_in_set(
  rest: Routing,
  suspects: [Connection],
  puzzle: Puzzle,
  after: Routing,
  live: SmallSet,
  set: SmallSet,
  from: Int,
  to: Int,
  steps: [Connection],
) {
  require is_split(after, rest, suspects, live), after.leads(steps, from, to)
  require has_links_of(rest, suspects, puzzle)
  require every i in 0..suspects.size {
    if rest.feeds(from, suspects[i]) { set.has(i) }
  }

  require search.is_closed(puzzle.any_links, set, live)
  claim comes_from(rest, suspects, live, set, from, to)
  decreases steps.size

  step = steps[steps.size - 1]
  prove after.carries(step) and step.to == to
  if steps.size > 1 {
    stays_in_set(rest, suspects, puzzle, after, live, set, from, step.from, steps[..steps.size - 1])
  }

  prove rest.feeds(from, step) or any i in 0..suspects.size {
    set.has(i)
      and live.has(i)
      and not rest.is_guest(suspects[i].to)
      and rest.feeds(suspects[i].to, step)
  }

  if suspects.find(step) is some(slot) {
    // A suspect that the sound takes is in the set. Any other step is a part of the rest.
    prove set.has(slot) and live.has(slot) and rest.delivers(suspects[slot], to)
  } else {
    prove every i in 0..suspects.size {
      if rest.feeds(suspects[i].to, step) { rest.reaches(suspects[i].to, to) }
    } by {
      takes_step(rest, suspects[i].to, step)
    }
  }
}

// ## One step further
// `reaches` is about lists that code could hold, so a path can't always be made longer. But one
// that takes no connection twice is no longer than the scene's own list.

proof fn takes_step(scene: Routing, from: Int, step: Connection) {
  require scene.feeds(from, step), scene.carries(step)
  claim scene.reaches(from, step.to)

  if from == step.from { has_short_path_on(scene, from, [], step) }
  prove every steps: List<Connection> {
    if scene.leads(steps, from, step.from) and not scene.is_guest(step.from) {
      has_short_path(scene, from, step.to)
    }
  } by {
    // However long this path is, there's a short one that goes on by the step.
    has_short_path_on(scene, from, steps, step)
  }
}

spec fn has_short_path(scene: Routing, from: Int, to: Int) -> Bool {
  any steps: List<Connection> {
    scene.leads(steps, from, to) and steps.all_distinct(step => step)
  }
}

proof fn has_short_path_on(scene: Routing, from: Int, steps: [Connection], step: Connection) {
  require scene.carries(step)
  require if steps.size == 0 {
    from == step.from
  } else {
    scene.leads(steps, from, step.from) and not scene.is_guest(step.from)
  }

  claim has_short_path(scene, from, step.to)
  decreases steps.size

  if steps.size == 0 {
    is_short_path(scene, from, step.to, [step])
    return
  }

  has_short_path_on(scene, from, steps[..steps.size - 1], steps[steps.size - 1])
  prove every short: List<Connection> {
    if scene.leads(short, from, step.from) and short.all_distinct(each => each) {
      has_short_path(scene, from, step.to)
    }
  } by {
    if short.find(step) is some(at) {
      is_short_path(scene, from, step.to, short[..at + 1])
    } else {
      is_short_path(scene, from, step.to, short + [step])
    }
  }
}

proof fn is_short_path(scene: Routing, from: Int, to: Int, steps: [Connection]) {
  require scene.leads(steps, from, to), steps.all_distinct(step => step)
  claim has_short_path(scene, from, to)

  pigeonhole(steps, step => step, scene.connections)
}
