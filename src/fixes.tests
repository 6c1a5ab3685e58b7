import random
import ./routing { Delay, Kind, Need }
import ./samples { rig }

// Each link takes 10 ms.
fn wired(kinds: [Kind], links: [(Int, Int)], private: [Int] = []) -> Routing {
  rig(kinds, links.map(((from, to)) => (from, to, Delay(10))), private)
}

// ## Against a slow model

// What each listener hears with these connections live, in order of source and then listener.
fn arrivals_with(scene: Routing, live: [Connection]) -> List<Pair> {
  var pairs = List<Pair>()
  for source in scene.points.filter(point => point.kind.is_source) {
    var has_sound = List.filled(scene.points.size, false), is_spreading = true
    while is_spreading {
      is_spreading = false
      for step in live {
        passes_it_on = has_sound[step.from] and scene.points[step.from].kind is not :guest
        if (step.from == source.id or passes_it_on) and not has_sound[step.to] {
          has_sound[step.to] = true
          is_spreading = true
        }
      }
    }

    for listener in scene.points {
      if listener.kind.is_listener and has_sound[listener.id] {
        pairs.push(Pair { from: source.id, to: listener.id })
      }
    }
  }

  pairs
}

// The same, by paths that enter no microphone.
fn own_arrivals_with(scene: Routing, live: [Connection]) -> List<Pair> {
  arrivals_with(scene, live.filter(step => scene.points[step.to].kind is not :microphone))
}

// The arrivals in `own` that are still heard with these connections live, but by no own path.
fn left_as_bleed(scene: Routing, own: [Pair], live: [Connection]) -> List<Pair> {
  (left, left_own) = (arrivals_with(scene, live), own_arrivals_with(scene, live))
  own.filter(pair => left.has(pair) and not left_own.has(pair))
}

// Tries every set of live connections that can be muted, and takes the first by the order that
// README.md gives under "A scene's fix".
fn slow_fix(scene: Routing, cannot_mute: [Int]) -> Fix? {
  live = scene.connections.filter(step => not scene.muted.has(step.id))
  (heard, own) = (arrivals_with(scene, live), own_arrivals_with(scene, live))
  is_need = Set.of(scene.needs.map(need => (need.from, need.to, need.heard)))
  to_end = heard.filter(pair => {
    scene.points[pair.from].is_private and scene.points[pair.to].kind is :broadcast
      or pair.from == pair.to
      or is_need.has((pair.from, pair.to, false))
  })

  var candidates = List<(Int, Int, Int, List<Int>)>()
  can_mute = live.filter(step => not cannot_mute.has(step.id))
  for choice in 0..(1 << can_mute.size) {
    var mute = List<Int>()
    for at, step in can_mute {
      if (choice >> at) & 1 == 1 { mute.push(step.id) }
    }

    kept = live.filter(step => not mute.has(step.id))
    left = arrivals_with(scene, kept)
    if to_end.any(pair => left.has(pair)) { continue }
    ended = heard.filter(pair => not left.has(pair))
    if ended.any(pair => is_need.has((pair.from, pair.to, true))) { continue }
    lost = ended.filter(pair => not to_end.has(pair)) + left_as_bleed(scene, own, kept)
    on_air = lost.count(pair => scene.points[pair.to].kind is :broadcast)
    candidates.push((on_air, lost.size - on_air, mute.size, mute))
  }

  mute = (try candidates.min()).3
  kept = live.filter(step => not mute.has(step.id))
  left = arrivals_with(scene, kept)
  silences = heard.filter(pair => not left.has(pair) and not to_end.has(pair))
  Fix {
    fingerprint: fingerprint_of(scene),
    mute,
    silences,
    bleed_only: left_as_bleed(scene, own, kept),
  }
}

// Sound mostly flows from the first points to the last, but any two may be joined.
fn random_scene(seed: u64) -> Routing {
  var rng = random.new(seed)
  kinds: List<Kind> = [
    :microphone,
    :playback,
    :guest,
    :mixer,
    Kind.all[rng.below(6)],
    :mixer,
    if rng.below(2) == 0 { :guest } else { :headphones },
    :broadcast,
  ]
  var links = List<(Int, Int)>()
  for _ in 0..8 + rng.below(4) {
    from = rng.below(6)
    onward = max(from + 1, 3)
    is_stray = rng.below(4) == 0
    links.push(
      if is_stray { (rng.below(8), rng.below(8)) } else { (from, onward + rng.below(8 - onward)) }
    )
  }

  var scene = wired(kinds, links, private: [rng.below(3)]), needs = List<Need>()
  if rng.below(3) == 0 { scene.muted.add(rng.below(8)) }
  for from, source in kinds {
    for to, listener in kinds {
      if source.is_source and listener.is_listener and from != to and rng.below(3) == 0 {
        needs.push(Need { from, to, heard: rng.below(3) == 0 })
      }
    }
  }

  scene.needs = needs
  scene
}

// Returns the fix that both agree on.
fn compare_with_model(scene: Routing, cannot_mute: [Int] = []) -> Fix? {
  expected = slow_fix(scene, cannot_mute)
  if expected is some(fix) {
    expect Fix.of(scene, cannot_mute) == fix
  } else {
    expect Fix.of(scene, cannot_mute) fails :no_fix
  }

  expected
}

test "the fix is the best of all sets of mutes" (seed: u64) {
  _ = compare_with_model(random_scene(seed))
}

test "the fix is the best in 500 scenes, many of which take several mutes, silence or have no fix" {
  set_time_limit(120s)
  var several = 0, silencing = 0, unfixable = 0
  for seed in 0..500 {
    fix = compare_with_model(random_scene(u64(seed))) else {
      unfixable += 1
      continue
    }

    if fix.mute.size > 1 { several += 1 }
    if not fix.silences.is_empty() { silencing += 1 }
  }

  expect min(several, min(silencing, unfixable)) >= 40
}

type ConnectionId = Int where 0 <= it < 11

test "the fix is the best of the sets that can be muted" (
  seed: u64,
  cannot_mute: List<ConnectionId>,
) {
  _ = compare_with_model(random_scene(seed), cannot_mute.map(id => Int(id)))
}

test "the fix is still the best as can_mute rules out each fix in turn, until there's none" {
  set_time_limit(120s)
  var replaced = 0
  for seed in 0..200 {
    scene = random_scene(u64(seed))
    var cannot_mute = List<Int>()
    while compare_with_model(scene, cannot_mute) is some(fix) and not fix.mute.is_empty() {
      if not cannot_mute.is_empty() { replaced += 1 }
      cannot_mute.push(fix.mute[seed % fix.mute.size])
    }
  }

  expect replaced >= 40
}

// Few of the scenes above have both bleed and an own path to lose. Here sources of each kind share
// two mixers, and any point may bleed into either microphone.
fn bleeding_scene(seed: u64) -> Routing {
  var rng = random.new(seed)
  kinds: List<Kind> = [
    :microphone,
    :microphone,
    :playback,
    :guest,
    :mixer,
    :mixer,
    :headphones,
    :broadcast,
  ]
  (listeners, mixer) = ([3, 6, 7], 4 + rng.below(2))
  var links = List<(Int, Int)>()
  for source in 1..4 { links.push((source, 4 + rng.below(2))) }
  for listener in listeners { links.push((4 + rng.below(2), listener)) }
  links.push((mixer, 9 - mixer))
  links.push((0, listeners[rng.below(3)]))
  links.push((1 + rng.below(3), 0))
  for _ in 0..2 {
    links.push((rng.below(8), rng.below(if rng.below(2) == 0 { 2 } else { 8 })))
  }

  rng.shuffle(edit links)

  // A private source that has to stay in the headphones (6) can't just be cut off where it starts.
  private = 1 + rng.below(3)
  var scene = wired(kinds, links, private: [private]), needs = List<Need>()
  if rng.below(4) == 0 { scene.muted.add(rng.below(11)) }
  for from in 0..4 {
    for to in listeners {
      has_need = rng.below(6) == 0 or (from, to) == (private, 6)
      if from != to and has_need { needs.push(Need { from, to, heard: rng.below(4) > 0 }) }
    }
  }

  scene.needs = needs
  scene
}

test "with bleed, a lost own path counts as a silence does" (
  seed: u64,
  cannot_mute: List<ConnectionId>,
) {
  _ = compare_with_model(bleeding_scene(seed), cannot_mute.map(id => Int(id)))
}

test "the fix is the best in 400 scenes, which leave each kind of source as bleed at each listener" {
  set_time_limit(120s)
  var left = Set<(Kind, Kind)>()
  for seed in 0..400 {
    scene = bleeding_scene(u64(seed))
    fix = compare_with_model(scene) else continue
    for pair in fix.bleed_only {
      left.add((scene.points[pair.from].kind, scene.points[pair.to].kind))
    }
  }

  expect left.size == 8  // The one guest can't be left hearing their own voice.
}

// ## The order of preference

test "a fix keeps one sound on air before two elsewhere, and those before making fewer mutes" {
  // The team (0) has to be cut off before the desk (2), which silences two headphones, or after
  // it, which takes the game (1) off air.
  kinds: List<Kind> = [:playback, :playback, :mixer, :headphones, :headphones, :broadcast]
  links: List<(Int, Int)> = [(2, 5), (0, 2), (0, 2), (2, 3), (2, 4), (1, 2)]
  fix = Fix.of(wired(kinds, links, private: [0]), [])
  expect fix.mute == [1, 2]
  expect fix.silences == [Pair { from: 0, to: 3 }, Pair { from: 0, to: 4 }]

  // With no game, nothing is lost after the desk, though it takes three mutes.
  expect Fix.of(wired(kinds, links[..5] + [(2, 5), (2, 5)], private: [0]), []).mute == [0, 5, 6]
}

test "of sets that tie, a fix takes the lower id where they first differ, and not the lower sum" {
  links: List<(Int, Int)> = [(1, 2), (0, 1), (0, 1), (3, 3), (1, 2)]
  expect Fix.of(wired([:playback, :mixer, :broadcast, :mixer], links, private: [0]), []).mute
    == [0, 4]
}

test "a private source that must be on air has no fix, unless it's already off air" {
  var scene = wired([:playback, :broadcast], [(0, 1)], private: [0])
  scene.needs = [Need { from: 0, to: 1, heard: true }]
  expect Fix.of(scene, []) fails :no_fix
  expect Fix.of(scene.muting([0]), []).mute.is_empty()
}

// ## The limit

test "only live connections on a fault's paths count toward the limit of 30" {
  // The team (0) leaks by 30 connections. Its paths to the guest (2), and the microphone's (3) and
  // the guest's paths on air, aren't faults.
  kinds: List<Kind> = [:playback, :broadcast, :guest, :microphone]
  var links = List<(Int, Int)>()
  for link in [(0, 1), (0, 2), (2, 1), (3, 1)] { links.grow_by(30, link) }
  expect Fix.of(wired(kinds, links, private: [0]), []).mute == List.filled_by(30, id => id)

  tangled = wired(kinds, links + [(0, 1)], private: [0])
  expect Fix.of(tangled, []) fails :too_tangled
  expect Fix.of(tangled.muting([0]), []).mute.size == 30
}

test "a loop that a leak can go round counts toward the limit, and isn't muted" {
  kinds: List<Kind> = [:playback, :mixer, :broadcast]
  links = List.filled(28, (1, 1)) + [(0, 1), (1, 2)]
  expect Fix.of(wired(kinds, links, private: [0]), []).mute == [28]
  expect Fix.of(wired(kinds, links + [(1, 1)], private: [0]), []) fails :too_tangled
}

test "connections that can't be muted count toward the limit" {
  kinds: List<Kind> = [:playback, :mixer, :broadcast]
  links = List.filled(29, (0, 1)) + [(1, 2)]
  cannot_mute = List.filled_by(29, id => id)
  expect Fix.of(wired(kinds, links, private: [0]), cannot_mute).mute == [29]
  expect Fix.of(wired(kinds, links, private: [0]), cannot_mute + [29]) fails :no_fix
  tangled = wired(kinds, links + [(1, 2)], private: [0])
  expect Fix.of(tangled, cannot_mute) fails :too_tangled
  expect Fix.of(tangled, cannot_mute + [29, 30]) fails :too_tangled
}
