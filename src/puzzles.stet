// Turns a scene into a puzzle for search.stet, in which each suspect has a slot.
part proofs/puzzles

import ./reach { Reach }
import ./routing { Connection, Routing }
import ./search { AnyPaths, Fault, Links, OwnPaths, Puzzle, Stakes }
import ./small_set { SmallSet, slot_count }
import ./sounds { Sound, is_forbidden, is_sound_of }

// `rest` is the scene without its suspects.
pub fn puzzle_of(
  scene: Routing,
  rest: Reach,
  sounds: [Sound],
  suspects: [Connection],
  cannot_mute: [Int],
) -> Puzzle {
  proved require suspects.size <= slot_count and every sound in sounds { is_sound_of(scene, sound) }
  claim is_puzzle_of(scene, rest.routing, suspects, result)
  claim are_slots_of(suspects, cannot_mute, result.cannot_mute)

  // An own path takes no bleed, whether that's in the rest of the rig or one of the suspects.
  without_bleed = rest.without_bleed()
  bleeds = entering_microphones(scene, suspects)
  var own_links = links_through(without_bleed, suspects)
  for edit next in own_links { next = next.without(bleeds) }

  var faults = List<Fault>(), any_paths = List<AnyPaths>(), own_paths = List<OwnPaths>()
  for point in scene.points {
    its = sounds.filter(sound => sound.from == point.id)
    if its.any(sound => sound.is_fault) { faults.push(fault_from(scene, suspects, point.id, its)) }
    needed = needed_from(scene, rest, suspects, point.id, its)
    (own, bleed) = stakes_in(rest, without_bleed, suspects, its)
    if not needed.is_empty() or not bleed.is_empty() {
      any_paths.push(AnyPaths { first: fed_by(rest, suspects, point.id), needed, stakes: bleed })
    }

    if not own.is_empty() {
      first = fed_by(without_bleed, suspects, point.id).without(bleeds)
      own_paths.push(OwnPaths { first, stakes: own })
    }
  }

  Puzzle(
    direct_links(rest, suspects),
    faults,
    links_through(rest, suspects),
    any_paths,
    own_links,
    own_paths,
    SmallSet.of_flags(suspects.map(step => cannot_mute.has(step.id))),
  )
}

// ## One source's sounds

fn fault_from(scene: Routing, suspects: [Connection], from: Int, sounds: [Sound]) -> Fault {
  proved require suspects.size <= slot_count
    and every sound in sounds { sound.from == from and is_sound_of(scene, sound) }
  claim is_fault_from(scene, suspects, from, result)

  ends = suspects.map(step => sounds.any(sound => sound.is_fault and sound.to == step.to))
  Fault { first: leaving(suspects, from), last: SmallSet.of_flags(ends) }
}

// The sounds that must be heard, apart from those that the rest of the rig carries anyway.
fn needed_from(
  scene: Routing,
  rest: Reach,
  suspects: [Connection],
  from: Int,
  sounds: [Sound],
) -> List<SmallSet> {
  proved require suspects.size <= slot_count
    and every sound in sounds { sound.from == from and is_sound_of(scene, sound) }
  claim are_needed_from(scene, rest.routing, suspects, from, result)

  at_risk = sounds.filter(sound => sound.is_needed and not rest.reaches(from, sound.to))
  at_risk.map(sound => delivering(rest, suspects, sound.to))
}

// Returns the stakes among the sounds that have an own path, and among those that are only bleed.
// Each sound is counted once, here, and a fault isn't counted, since it has to end anyway.
fn stakes_in(
  rest: Reach,
  without_bleed: Reach,
  suspects: [Connection],
  sounds: [Sound],
) -> (Stakes, Stakes) {
  proved require suspects.size <= slot_count

  var own = Stakes {}, bleed = Stakes {}
  for sound in sounds {
    if sound.is_fault { continue }
    if sound.has_own_path {
      add_if_at_risk(edit own, without_bleed, suspects, sound)
    } else {
      add_if_at_risk(edit bleed, rest, suspects, sound)
    }
  }

  (own, bleed)
}

fn add_if_at_risk(edit stakes: Stakes, rest: Reach, suspects: [Connection], sound: Sound) {
  proved require suspects.size <= slot_count

  if rest.reaches(sound.from, sound.to) { return }
  last = delivering(rest, suspects, sound.to)
  if sound.is_on_air { stakes.on_air.push(last) } else { stakes.elsewhere.push(last) }
}

// ## How the suspects are joined

fn direct_links(rest: Reach, suspects: [Connection]) -> Links {
  proved require suspects.size <= slot_count
  claim are_direct_links(rest.routing, suspects, result)

  var links = [SmallSet.empty(); slot_count]
  for slot, step in suspects {
    if rest.passes_on(step.to) { links[slot] = leaving(suspects, step.to) }
  }

  links
}

fn links_through(rest: Reach, suspects: [Connection]) -> Links {
  proved require suspects.size <= slot_count
  claim are_links_through(rest.routing, suspects, result)

  var links = [SmallSet.empty(); slot_count]
  for slot, step in suspects {
    if rest.passes_on(step.to) { links[slot] = fed_by(rest, suspects, step.to) }
  }

  links
}

fn entering_microphones(scene: Routing, suspects: [Connection]) -> SmallSet {
  proved require suspects.size <= slot_count

  microphones = scene.points.filter(point => point.kind is :microphone).map(point => point.id)
  SmallSet.of_flags(suspects.map(step => microphones.has(step.to)))
}

fn leaving(suspects: [Connection], point: Int) -> SmallSet {
  proved require suspects.size <= slot_count
  claim every n in 0..slot_count {
    result.has(n) == (n < suspects.size and suspects[n].from == point)
  }

  SmallSet.of_flags(suspects.map(step => step.from == point))
}

fn fed_by(rest: Reach, suspects: [Connection], point: Int) -> SmallSet {
  proved require suspects.size <= slot_count
  claim every n in 0..slot_count {
    result.has(n) == (n < suspects.size and rest.routing.feeds(point, suspects[n]))
  }

  SmallSet.of_flags(suspects.map(step => rest.feeds(point, step)))
}

fn delivering(rest: Reach, suspects: [Connection], point: Int) -> SmallSet {
  proved require suspects.size <= slot_count
  claim every n in 0..slot_count {
    result.has(n) == (n < suspects.size and rest.routing.delivers(suspects[n], point))
  }

  SmallSet.of_flags(suspects.map(step => rest.delivers(step, point)))
}
