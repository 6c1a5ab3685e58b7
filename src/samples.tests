// Routings for the tests, and a slow model of what's heard in one.
import ./routing { Connection, Delay, Kind, Point, Routing }

// Points and connections get their ids from their places in these lists, counting from 0.
pub fn rig(kinds: [Kind], links: [(Int, Int, Delay)], private: [Int] = []) -> Routing {
  var points = List<Point>(), connections = List<Connection>()
  for id, kind in kinds { points.push(Point { id, kind, is_private: private.has(id) }) }
  for id, (from, to, delay_ms) in links { connections.push(Connection { id, from, to, delay_ms }) }
  Routing { points, connections }
}

// There are few points and delays, so that generated routings have loops and ties.
pub type Place = Int where 0 <= it < 6
pub type ShortDelay = Int where 0 <= it <= 3
pub data Link { from: Place, to: Place, delay_ms: ShortDelay, is_muted: Bool }
pub data Sample { kinds: [Kind; 6], private: List<Place>, links: List<Link> }

pub fn Sample.routing(self) -> Routing {
  var links = List<(Int, Int, Delay)>(), muted = Set<Int>()
  for id, link in @links {
    links.push((link.from, link.to, link.delay_ms))
    if link.is_muted { muted.add(id) }
  }

  private: List<Int> = @private.filter(id => @kinds[id].is_source).map(id => Int(id))
  Routing { ..rig(@kinds, links, private), muted }
}

// When a click at `source` is heard at each point, up to `most` times. Each round, every point
// hears whatever its inputs heard in the round before, until nothing changes.
pub fn Sample.times_heard(self, source: Int, most: Size) -> List<List<Int>> {
  var heard = List.filled(6, List<Int>())
  loop {
    var next = List.filled(6, List<Int>())
    for link in @links {
      if link.is_muted { continue }
      if link.from == source { next[link.to].push(link.delay_ms) }
      if @kinds[link.from] is :guest { continue }
      for time in heard[link.from] { next[link.to].push(time + link.delay_ms) }
    }

    for edit times in next {
      times.sort()
      times.truncate(most)
    }

    if next == heard { return heard }
    heard = next
  }
}
