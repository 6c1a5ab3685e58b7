// Builds a rig on the server from a description, so that a test can call its points by name.
import server/scenarios { TestClient }
import /src/routing { Kind }
import ./calls { add_account, add_helper, add_point, add_rig, add_scene, connect, set_need }

pub data Rig {
  streamer: TestClient,
  helper: TestClient,
  path: Text,
  points: Map<Text, Int>,               // Their ids, by name.
  connections: Map<(Text, Text), Int>,  // Their ids, by the names of their ends.
}

// Each connection is its `from`, its `to` and its `delay_ms`. In the first rig of a database, the
// ids of points, connections and scenes count from 1, in the order that they're added.
pub fn build_rig(
  points: [(Text, Kind)],
  connections: [(Text, Text, Int)],
  private: [Str] = [],
  handle: Str = "ann",
) -> Rig {
  streamer = add_account(handle)
  path = add_rig(streamer, "Studio of {handle}")
  helper = add_helper(streamer, path, "{handle}-helper")
  var rig = Rig { streamer, helper, path, points: Map(), connections: Map() }
  for (name, kind) in points {
    rig.points[name] = add_point(helper, path, name, kind.name, private.has(name))
  }

  for (from, to, delay_ms) in connections {
    id = rig.connect(from, to, delay_ms)
    rig.connections[(from, to)] = id
  }

  rig
}

pub fn Rig.point(self, name: Str) -> Int { @points[name] }

pub fn Rig.connection(self, from: Text, to: Text) -> Int { @connections[(from, to)] }

// ## What the helper does

pub fn Rig.connect(self, from: Str, to: Str, delay_ms: Int) -> Int {
  connect(@helper, @path, @point(from), @point(to), delay_ms)
}

// Returns the scene's path.
pub fn Rig.add_scene(self, name: Str, muted: [Int] = []) -> Text {
  add_scene(@helper, @path, name, muted)
}

pub fn Rig.need(self, scene: Str, from: Str, to: Str, heard: Bool) {
  expect set_need(@helper, scene, @point(from), @point(to), heard).status() == 204
}
