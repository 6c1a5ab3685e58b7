// Why the search finds a solution if there is one. Some solution leaves the most connections live,
// and no branch that the search drops can hold that one.
part of search

spec fn Puzzle.is_fullest(self, live: SmallSet) -> Bool {
  @is_solved_by(live) and every other: SmallSet {
    if other.size() > live.size() { not @is_solved_by(other) }
  }
}

spec fn is_apart(a: SmallSet, b: SmallSet) -> Bool {
  every slot in 0..slot_count { not (a.has(slot) and b.has(slot)) }
}

spec fn fits(live: SmallSet, muted: SmallSet, kept: SmallSet) -> Bool {
  is_apart(live, muted) and kept.is_within(live)
}

spec fn Puzzle.is_ruled_out(self, muted: SmallSet, kept: SmallSet) -> Bool {
  every live: SmallSet {
    if fits(live, muted, kept) { not @is_fullest(live) }
  }
}

proof fn none_is_solved(puzzle: Puzzle, size: Int) {
  require every live: SmallSet { not puzzle.is_fullest(live) }
  claim every live: SmallSet {
    if live.size() >= size { not puzzle.is_solved_by(live) }
  }

  decreases slot_count + 1 - size

  if size <= slot_count { none_is_solved(puzzle, size + 1) }
}

// Whether the fault's sound doesn't get to this connection, or couldn't get out from there.
spec fn Puzzle.is_aside(self, fault: Fault, slot: Int, live: SmallSet) -> Bool {
  (any set: SmallSet {
    fault.first.is_within(set) and is_closed(@direct_links, set, live) and not set.has(slot)
  })
    or any set: SmallSet {
      fault.last.is_within(set) and is_closed(@back_links, set, live) and not set.has(slot)
    }
}

proof fn can_be_unmuted(puzzle: Puzzle, slot: Slot, live: SmallSet, fewer: SmallSet) {
  require every fault in puzzle.faults { puzzle.is_aside(fault, slot, live) }
  require fewer.is_within(live), not live.has(slot)
  claim not puzzle.is_fullest(fewer)

  more = fewer.union(SmallSet.of(slot))
  small_set.more_is_larger(fewer, more, slot)

  // Unmuting loses no need. Each fault is still trapped, by a set that also allows for the slot.
  prove every fault in puzzle.faults {
    every trap: SmallSet {
      every set: SmallSet {
        if traps(puzzle.direct_links, trap, fault.first, fault.last, fewer)
            and not set.has(slot)
            and (fault.first.is_within(set) and is_closed(puzzle.direct_links, set, live)
              or fault.last.is_within(set) and is_closed(puzzle.back_links, set, live)) {
          is_cut(puzzle.direct_links, fault.first, fault.last, more)
        }
      }
    }
  } by {
    prove traps(puzzle.direct_links, trap.intersection(set), fault.first, fault.last, more)
      or traps(
        puzzle.direct_links,
        trap.union(set.intersection(live).complement()),
        fault.first,
        fault.last,
        more,
      )
  }

  prove if puzzle.ends_faults(fewer) { puzzle.ends_faults(more) }
}
