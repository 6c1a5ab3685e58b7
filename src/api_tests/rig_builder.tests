// Builds a rig on the server from a description, so that a test can call its points by name.
import json
import server/scenarios { Reply, TestClient }
import /src/report { Report }
import /src/routing { Kind }
import ./calls { add_account, add_helper, add_point, add_rig, add_scene, connect, set_need }

pub data Rig {
  streamer: TestClient,
  helper: TestClient,
  path: Text,
  points: Map<Text, Int>,               // Their ids, by name.
  connections: Map<(Text, Text), Int>,  // Their ids, by the names of their ends.
}

// Each connection is its `from`, its `to` and its `delay_ms`. In the first rig of a database, the
// ids of points, connections and scenes count from 1, in the order that they're added.
pub fn build_rig(
  points: [(Text, Kind)],
  connections: [(Text, Text, Int)],
  private: [Text] = [],
  handle: Str = "ann",
) -> Rig {
  streamer = add_account(handle)
  path = add_rig(streamer, "Studio of {handle}")
  helper = add_helper(streamer, path, "{handle}-helper")
  var rig = Rig { streamer, helper, path, points: Map(), connections: Map() }
  for (name, kind) in points {
    rig.points[name] = add_point(helper, path, name, kind.name, private.has(name))
  }

  for (from, to, delay_ms) in connections {
    id = rig.connect(from, to, delay_ms)
    rig.connections[(from, to)] = id
  }

  rig
}

pub fn Rig.point(self, name: Str) -> Int { @points[name] }

pub fn Rig.connection(self, from: Text, to: Text) -> Int { @connections[(from, to)] }

// ## What the helper does

pub fn Rig.connect(self, from: Str, to: Str, delay_ms: Int) -> Int {
  connect(@helper, @path, @point(from), @point(to), delay_ms)
}

pub fn Rig.patch_connection(self, id: Int, body: Str) -> Reply {
  @helper.patch("{@path}/connections/{id}", body)
}

pub fn Rig.set_can_mute(self, id: Int, can_mute: Bool) {
  expect @patch_connection(id, "\{\"can_mute\":{can_mute}}").json_at("can_mute") == "{can_mute}"
}

// Returns the scene's path.
pub fn Rig.add_scene(self, name: Str, muted: [Int] = [], picture_delay_ms: Int = 120) -> Text {
  add_scene(@helper, @path, name, muted, picture_delay_ms)
}

pub fn Rig.need(self, scene: Str, from: Str, to: Str, heard: Bool) {
  expect set_need(@helper, scene, @point(from), @point(to), heard).status() == 204
}

// ## What the helper sees

pub fn Rig.muted(self, scene: Str) -> Text { @helper.get(scene).json_at("muted") }

pub fn Rig.report(self, scene: Str) -> Report {
  json.decode<Report>(@helper.get("{scene}/report").body)
}

pub fn Rig.fix(self, scene: Str) -> Text { @describe_fix(@helper.get("{scene}/fix")) }

// Returns a fix in short, as in "[4] silences Mic>Cans bleed_only Bo>Stream", or else the code that
// it's refused with. A list of pairs is left out only if it's empty.
pub fn Rig.describe_fix(self, reply: Reply) -> Text {
  if reply.status() == 409 { return reply.text_at("code") }
  expect reply.status() == 200
  names = Map.of(@points.entry_list(), point => (point.value, point.key))
  var text = reply.json_at("mute")
  for list in ["silences", "bleed_only"] {
    for at in 0..reply.int_at("{list}.size") {
      if at == 0 { text.add(" {list}") }
      (from, to) = (reply.int_at("{list}.{at}.from"), reply.int_at("{list}.{at}.to"))
      text.add(" {names[from]}>{names[to]}")
    }
  }

  text
}
