// What a puzzle says of its scene. proofs/fixes.stet uses these to show that `no_fix` is true.
part of puzzles

// The links from the first `done` suspects.
pub spec fn are_links_of(
  rest: Routing,
  suspects: [Connection],
  done: Int,
  direct_links: Links,
  any_links: Links,
) -> Bool {
  every i in 0..slot_count {
    every j in 0..slot_count {
      if i < done
          and i < suspects.size
          and j < suspects.size
          and not rest.is_guest(suspects[i].to) {
        direct_links[i].has(j) == (suspects[j].from == suspects[i].to)
          and any_links[i].has(j) == rest.feeds(suspects[i].to, suspects[j])
      } else {
        not direct_links[i].has(j)
      }
    }
  }
}

pub spec fn is_fault_from(scene: Routing, suspects: [Connection], from: Int, fault: Fault) -> Bool {
  every i in 0..slot_count {
    (if fault.first.has(i) { i < suspects.size and suspects[i].from == from })
      and if fault.last.has(i) {
        i < suspects.size and is_forbidden(scene, from, suspects[i].to)
      }
  }
}

pub spec fn is_needed_by(
  scene: Routing,
  rest: Routing,
  suspects: [Connection],
  from: Int,
  to: Int,
  last: SmallSet,
) -> Bool {
  (any need in scene.needs { need.from == from and need.to == to and need.heard })
    and scene.reaches(from, to)
    and not rest.reaches(from, to)
    and every i in 0..suspects.size {
      if rest.delivers(suspects[i], to) { last.has(i) }
    }
}

pub spec fn is_source_at(
  scene: Routing,
  rest: Routing,
  suspects: [Connection],
  from: Int,
  source: Source,
) -> Bool {
  (every i in 0..suspects.size {
    if rest.feeds(from, suspects[i]) { source.first.has(i) }
  })
    and every last in source.needed {
      any to: Int { is_needed_by(scene, rest, suspects, from, to, last) }
    }
}

pub spec fn are_slots_of(suspects: [Connection], ids: [Int], slots: SmallSet) -> Bool {
  every i in 0..slot_count {
    slots.has(i) == (i < suspects.size and ids.has(suspects[i].id))
  }
}

pub spec fn is_puzzle_of(
  scene: Routing,
  rest: Routing,
  suspects: [Connection],
  puzzle: Puzzle,
) -> Bool {
  are_links_of(rest, suspects, suspects.size, puzzle.direct_links, puzzle.any_links)
    and (every fault in puzzle.faults {
      any from: Int { is_fault_from(scene, suspects, from, fault) }
    })
    and every source in puzzle.sources {
      any from: Int { is_source_at(scene, rest, suspects, from, source) }
    }
}
