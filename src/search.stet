// Finds the best connections to mute, among those that have a slot, in order of id. The rest of
// the rig is never muted, so it only appears in which of these lead to which.
//
// No quick way to find the best set is known, so this tries each set that has no needless mute,
// apart from those that can't beat the best so far.
part proofs/search

import ./small_set { Slot, SmallSet, slot_count }

// For each connection, those that its sound can take next.
pub type Links = [SmallSet; slot_count]

// A sound that has to end. It goes in by any of `first`, and gets out by any of `last`.
pub data Fault { first: SmallSet, last: SmallSet }

// The sounds that a fix is charged for losing, each given by the connections that it gets out by.
pub data Stakes { on_air: List<SmallSet> = [], elsewhere: List<SmallSet> = [] }

pub fn Stakes.is_empty(self) -> Bool { @on_air.is_empty() and @elsewhere.is_empty() }

// One source's own paths, which go in by any of `first`. Its stakes are lost with their last own
// path, whether they're then silenced or left as bleed.
pub data OwnPaths { first: SmallSet, stakes: Stakes }

// All of one source's paths, including bleed. Any of them keeps a sound that's `needed`, or one of
// these stakes. The two are together so that the search follows the source just once for both.
pub data AnyPaths { first: SmallSet, needed: List<SmallSet>, stakes: Stakes }

// A fault's paths only take connections that have slots, so it goes straight from one to the next,
// by `direct_links`. `back_links` has those in reverse. Other sounds may go through the rest of the
// rig in between, by `any_links`, or by `own_links` if they enter no microphone.
pub type Puzzle {
  pub readonly direct_links: Links,
  back_links: Links,
  pub readonly faults: List<Fault>,
  pub readonly any_links: Links,
  pub readonly any_paths: List<AnyPaths>,
  own_links: Links,
  own_paths: List<OwnPaths>,
  pub readonly cannot_mute: SmallSet,
}
  claim every from in 0..slot_count {
    every to in 0..slot_count { @back_links[to].has(from) == @direct_links[from].has(to) }
  }

// Whether sound that's anywhere in the set stays in it, if only the `live` connections pass it on.
pub spec fn is_closed(links: Links, set: SmallSet, live: SmallSet) -> Bool {
  every from in 0..slot_count {
    every to in 0..slot_count {
      if set.has(from) and live.has(from) and links[from].has(to) { set.has(to) }
    }
  }
}

// Whether sound that goes in by `first` stays in the set, and so can't get out by `last`.
pub spec fn traps(
  links: Links,
  set: SmallSet,
  first: SmallSet,
  last: SmallSet,
  live: SmallSet,
) -> Bool {
  first.is_within(set)
    and is_closed(links, set, live)
    and every slot in 0..slot_count { not (set.has(slot) and live.has(slot) and last.has(slot)) }
}

pub spec fn is_cut(links: Links, first: SmallSet, last: SmallSet, live: SmallSet) -> Bool {
  any set: SmallSet { traps(links, set, first, last, live) }
}

pub spec fn Puzzle.ends_faults(self, live: SmallSet) -> Bool {
  every fault in @faults { is_cut(@direct_links, fault.first, fault.last, live) }
}

pub spec fn Puzzle.keeps_needs(self, live: SmallSet) -> Bool {
  every source in @any_paths {
    every last in source.needed { not is_cut(@any_links, source.first, last, live) }
  }
}

pub spec fn Puzzle.is_solved_by(self, live: SmallSet) -> Bool {
  @cannot_mute.is_within(live) and @ends_faults(live) and @keeps_needs(live)
}

pub spec fn Puzzle.may_mute(self, slots: [Slot]) -> Bool {
  every slot in slots { not @cannot_mute.has(slot) }
}

pub fn Puzzle.new(
  direct_links: Links,
  faults: List<Fault>,
  any_links: Links,
  any_paths: List<AnyPaths>,
  own_links: Links,
  own_paths: List<OwnPaths>,
  cannot_mute: SmallSet,
) -> Puzzle {
  claim result.direct_links == direct_links and result.faults == faults
  claim result.any_links == any_links
    and result.any_paths == any_paths
    and result.cannot_mute == cannot_mute

  var back_links = [SmallSet.empty(); slot_count]
  for to in 0..slot_count {
    back_links[to] = SmallSet.of_flags(direct_links.map(links => links.has_any(SmallSet.of(to))))
  }

  Puzzle {
    direct_links,
    back_links,
    faults,
    any_links,
    any_paths,
    own_links,
    own_paths,
    cannot_mute,
  }
}

// Returns none if no set of mutes ends every fault and keeps every sound that's needed.
pub fn Puzzle.best_mutes(self) -> List<Slot>? {
  claim if result is none {
    every live: SmallSet { not @is_solved_by(live) }
  }

  claim if result is some(mutes) { @may_mute(mutes) }

  var best: Cost? = none
  @search(SmallSet.empty(), @cannot_mute, edit best)
  prove if best is none {
    every live: SmallSet { not @is_solved_by(live) }
  } by {
    none_is_solved(self, 0)
  }

  best?.mutes
}

// These are compared field by field. Any further mute makes one greater.
data Cost is Ordered { on_air: Int, elsewhere: Int, count: Int, mutes: List<Slot> }

// `carrying` has the live connections that the source's sound gets to.
fn Cost.add_losses(edit self, stakes: Stakes, carrying: SmallSet) {
  @on_air += stakes.on_air.count(last => not carrying.has_any(last))
  @elsewhere += stakes.elsewhere.count(last => not carrying.has_any(last))
}

// Tries the sets that have all of `muted` and none of `spared`.
fn Puzzle.search(self, muted: SmallSet, spared: SmallSet, edit best: Cost?) {
  proved require @cannot_mute.is_within(spared) and is_apart(muted, @cannot_mute)
  proved require if best is some(least) { @may_mute(least.mutes) }
  claim if best is some(least) { @may_mute(least.mutes) }
  claim if best is none { old best is none and @is_ruled_out(muted, spared) }

  if @has_needless(muted) { return }
  cost = @cost_of(muted) else return
  if best is some(least) and least <= cost { return }

  var kept = spared
  while not @has_fault(kept) {
    invariant if best is none {
      old best is none and every live: SmallSet {
        if @is_fullest(live) and fits(live, muted, spared) { kept.is_within(live) }
      }
    }

    slot = @next_to_decide(muted, kept) else {
      best = cost
      return
    }

    // allow(may-not-terminate): each call mutes one more of the slots.
    @search(muted.union(SmallSet.of(slot)), kept, edit best)
    kept = kept.union(SmallSet.of(slot))
  }
}

fn Puzzle.has_fault(self, live: SmallSet) -> Bool {
  claim if result {
    every more: SmallSet {
      if live.is_within(more) { not @ends_faults(more) }
    }
  }

  @faults.any(
    fault => spread(@direct_links, fault.first, live).intersection(live).has_any(fault.last)
  )
}

// Whether one of the mutes could be undone without letting any more of a fault through.
fn Puzzle.has_needless(self, muted: SmallSet) -> Bool {
  claim if result {
    every live: SmallSet {
      if is_apart(live, muted) { not @is_fullest(live) }
    }
  }

  live = muted.complement()
  var needless = muted
  for at, fault in @faults {
    invariant needless.is_within(muted)
    invariant every slot in 0..slot_count {
      if needless.has(slot) {
        every done in @faults[..at] { @is_aside(done, slot, live) }
      }
    }

    on_its_paths =
      spread(@direct_links, fault.first, live).intersection(spread(@back_links, fault.last, live))
    needless = needless.without(on_its_paths)
  }

  slot = needless.first() else return false
  prove every fewer: SmallSet {
    if is_apart(fewer, muted) { not @is_fullest(fewer) }
  } by {
    can_be_unmuted(self, slot, live, fewer)
  }

  true
}

// Returns none if these mutes end a sound that's needed.
fn Puzzle.cost_of(self, muted: SmallSet) -> Cost? {
  claim if result is some(cost) {
    every slot in cost.mutes { muted.has(slot) }
  }

  claim if result is none {
    every live: SmallSet {
      if is_apart(live, muted) { not @keeps_needs(live) }
    }
  }

  live = muted.complement()
  mutes = muted.list()
  var cost = Cost { on_air: 0, elsewhere: 0, count: mutes.size, mutes }
  for source in @any_paths {
    carrying = spread(@any_links, source.first, live).intersection(live)
    if source.needed.any(last => not carrying.has_any(last)) { return none }
    cost.add_losses(source.stakes, carrying)
  }

  for source in @own_paths {
    cost.add_losses(source.stakes, spread(@own_links, source.first, live).intersection(live))
  }

  cost
}

// Returns a connection on whichever path of a fault has the fewest left to decide, which keeps the
// search small. It's none if no fault is left.
fn Puzzle.next_to_decide(self, muted: SmallSet, kept: SmallSet) -> Slot? {
  claim if result is some(slot) { not kept.has(slot) }

  @faults.filter_map(fault => @shortest_path(fault, muted, kept)).min()?.1
}

// Returns the fewest undecided connections that a path of the fault takes, and the last of those.
fn Puzzle.shortest_path(self, fault: Fault, muted: SmallSet, kept: SmallSet) -> (Int, Slot)? {
  claim if result is some((_, slot)) { not kept.has(slot) }

  ends = spread(@back_links, fault.last, kept)
  var decided = muted.union(kept), start = fault.first, length = 1
  loop {
    invariant kept.is_within(decided)

    reached = spread(@direct_links, start, kept).without(decided)
    if reached.is_empty() { return none }
    if reached.intersection(ends).first() is some(slot) { return (length, slot) }
    decided = decided.union(reached)
    start = step(@direct_links, reached)
    length += 1
  }
}

// Returns all that sound gets to from `start`, if only the `live` connections pass it on.
fn spread(links: Links, start: SmallSet, live: SmallSet) -> SmallSet {
  claim start.is_within(result) and is_closed(links, result, live)
  claim every set: SmallSet {
    if start.is_within(set) and is_closed(links, set, live) { result.is_within(set) }
  }

  var reached = start, fresh = start
  while fresh.has_any(live) {
    invariant start.is_within(reached) and fresh.is_within(reached)
    invariant is_closed(links, reached, live.without(fresh))
    invariant every set: SmallSet {
      if start.is_within(set) and is_closed(links, set, live) { reached.is_within(set) }
    }

    fresh = step(links, fresh.intersection(live)).without(reached)
    reached = reached.union(fresh)
  }

  reached
}

fn step(links: Links, from: SmallSet) -> SmallSet {
  claim every to in 0..slot_count {
    result.has(to) == any slot in 0..slot_count { from.has(slot) and links[slot].has(to) }
  }

  var rest = from, reached = SmallSet.empty()
  while not rest.is_empty() {
    invariant rest.is_within(from)
    invariant every to in 0..slot_count {
      reached.has(to) == any slot in 0..slot_count {
        from.has(slot) and not rest.has(slot) and links[slot].has(to)
      }
    }

    reached = reached.union(links[rest.pop_first() else break])
  }

  reached
}
