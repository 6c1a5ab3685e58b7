// What a puzzle says of its scene. proofs/fixes.stet uses these to show that `no_fix` is true.
part of puzzles

// Whether both slots have a suspect, and the first one's sound is passed on from where it ends.
pub spec fn may_link(rest: Routing, suspects: [Connection], i: Int, j: Int) -> Bool {
  0 <= i < suspects.size and 0 <= j < suspects.size and not rest.is_guest(suspects[i].to)
}

pub spec fn are_direct_links(rest: Routing, suspects: [Connection], links: Links) -> Bool {
  every i in 0..slot_count {
    every j in 0..slot_count {
      links[i].has(j) == (may_link(rest, suspects, i, j) and suspects[j].from == suspects[i].to)
    }
  }
}

pub spec fn are_links_through(rest: Routing, suspects: [Connection], links: Links) -> Bool {
  every i in 0..slot_count {
    every j in 0..slot_count {
      if may_link(rest, suspects, i, j) {
        links[i].has(j) == rest.feeds(suspects[i].to, suspects[j])
      }
    }
  }
}

pub spec fn has_links_of(rest: Routing, suspects: [Connection], puzzle: Puzzle) -> Bool {
  are_direct_links(rest, suspects, puzzle.direct_links)
    and are_links_through(rest, suspects, puzzle.any_links)
}

pub spec fn is_fault_from(scene: Routing, suspects: [Connection], from: Int, fault: Fault) -> Bool {
  every i in 0..slot_count {
    (if fault.first.has(i) { i < suspects.size and suspects[i].from == from })
      and if fault.last.has(i) {
        i < suspects.size and is_forbidden(scene, from, suspects[i].to)
      }
  }
}

pub spec fn is_needed_by(
  scene: Routing,
  rest: Routing,
  suspects: [Connection],
  from: Int,
  to: Int,
  last: SmallSet,
) -> Bool {
  (any need in scene.needs { need.from == from and need.to == to and need.heard })
    and scene.reaches(from, to)
    and not rest.reaches(from, to)
    and every i in 0..suspects.size {
      if rest.delivers(suspects[i], to) { last.has(i) }
    }
}

pub spec fn are_needed_from(
  scene: Routing,
  rest: Routing,
  suspects: [Connection],
  from: Int,
  needed: [SmallSet],
) -> Bool {
  every last in needed {
    any to: Int { is_needed_by(scene, rest, suspects, from, to, last) }
  }
}

pub spec fn is_source_at(
  scene: Routing,
  rest: Routing,
  suspects: [Connection],
  from: Int,
  source: AnyPaths,
) -> Bool {
  (every i in 0..suspects.size {
    if rest.feeds(from, suspects[i]) { source.first.has(i) }
  }) and are_needed_from(scene, rest, suspects, from, source.needed)
}

pub spec fn are_slots_of(suspects: [Connection], ids: [Int], slots: SmallSet) -> Bool {
  every i in 0..slot_count {
    slots.has(i) == (i < suspects.size and ids.has(suspects[i].id))
  }
}

pub spec fn is_puzzle_of(
  scene: Routing,
  rest: Routing,
  suspects: [Connection],
  puzzle: Puzzle,
) -> Bool {
  has_links_of(rest, suspects, puzzle)
    and (every fault in puzzle.faults {
      any from: Int { is_fault_from(scene, suspects, from, fault) }
    })
    and every source in puzzle.any_paths {
      any from: Int { is_source_at(scene, rest, suspects, from, source) }
    }
}
