// Makes the same changes to a rig on the server and to the plain model in model.tests, and compares
// every scene's report after each.
import json
import server/scenarios { TestClient, kill, start }
import /src/main { with_server }
import /src/model { SavedConnection, Findings, Model, SavedScene }
import /src/report { Report }
import /src/samples { Place, ShortDelay }
import ./calls { add_account, add_point, add_rig, approve, connect, refusal, set_need }

with main

type SceneAt = Int where 0 <= it < 4
type ConnectionAt = Int where 0 <= it < 8  // This wraps round if there are fewer.
type SourceAt = Int where 0 <= it < 3
type ListenerAt = Int where it is 2 | 4 | 5

type Action =
  | connect(Place, Place, ShortDelay)
  | disconnect(ConnectionAt)
  | set_delay(ConnectionAt, ShortDelay)
  | set_can_mute(ConnectionAt, Bool)
  | toggle_mute(SceneAt, ConnectionAt)
  | set_need(SceneAt, SourceAt, ListenerAt, Bool)
  | remove_need(SceneAt, SourceAt, ListenerAt)
  | toggle_private(SourceAt)
  | toggle_mic_picture
  | toggle_spare_point
  | set_picture(SceneAt, ShortDelay)
  | replace_scene(SceneAt)
  | approve(SceneAt)
  | withdraw(SceneAt)
  | restart

type Actions = List<Action> where it.size <= 12

// A rig on the server, and the model of it.
data Mirror { client: TestClient, rig: Text, model: Model }

// So that few actions are needed, it starts with a scene that's blocked, and one that's ready
// between two that are approved.
fn add_mirror(client: TestClient) -> Mirror {
  rig = add_rig(client)
  points = model.kinds.map(kind => add_point(client, rig, kind.name, kind.name))
  var mirror = Mirror { client, rig, model: Model { points } }
  for name in ["A", "B", "C", "D"] { mirror.add_scene(name) }
  start: List<Action> = [
    :toggle_private(1),
    :connect(0, 3, 1),
    :connect(1, 3, 2),
    :connect(2, 3, 3),
    :connect(3, 2, 1),
    :connect(3, 4, 0),
    :connect(3, 5, 2),
    :toggle_mute(1, 1),
    :toggle_mute(1, 3),
    :toggle_mute(2, 2),
    :toggle_mute(2, 5),
    :toggle_mute(3, 2),
    :toggle_mute(3, 5),
    :approve(1),
    :approve(3),
  ]
  for action in start { mirror.act(action) }
  mirror
}

fn Mirror.add_scene(edit self, name: Str) {
  body = json.object().put("name", name).put("picture_delay_ms", 120).finish()
  @model.scenes.push(SavedScene { id: @client.post("{@rig}/scenes", body).int_at("id") })
}

fn Mirror.scene(self, at: Int) -> Text { "{@rig}/scenes/{@model.scenes[at].id}" }

fn Mirror.connection_at(self, at: Int) -> Int? {
  if @model.connections.is_empty() { none } else { at % @model.connections.size }
}

fn Mirror.patch(self, path: Str, field: Str, value: Str) {
  expect @client.patch(path, "\{\"{field}\":{value}}").status() == 200
}

// The reply has to own up to each mute that the change takes away. `unmuted_in` is the model's
// list.
fn Mirror.patch_connection(self, id: Int, field: Str, value: Str, unmuted_in: [Int]) {
  reply = @client.patch("{@rig}/connections/{id}", "\{\"{field}\":{value}}")
  expect reply.status() == 200 and reply.json_at("unmuted_in") == json.encode(unmuted_in)
}

// Takes one action on both. Each that's valid has to be accepted.
fn Mirror.act(edit self, action: Action) {
  match action {
    :connect(from, to, delay_ms) => {
      id = connect(@client, @rig, @model.points[from], @model.points[to], delay_ms)
      @model.connections.push(SavedConnection { id, from, to, delay_ms })
    }
    :disconnect(at) => {
      connection = @model.connections.remove(@connection_at(at) else return)
      expect @client.delete("{@rig}/connections/{connection.id}").status() == 204
    }
    :set_delay(at, delay_ms) => {
      place = @connection_at(at) else return
      @model.connections[place].delay_ms = delay_ms
      @patch_connection(@model.connections[place].id, "delay_ms", "{delay_ms}", unmuted_in: [])
    }
    :set_can_mute(at, can_mute) => {
      id = @model.connections[@connection_at(at) else return].id
      unmuted_in = @model.set_can_mute(id, can_mute)
      @patch_connection(id, "can_mute", "{can_mute}", unmuted_in)
    }
    :toggle_mute(scene, at) => {
      id = @model.connections[@connection_at(at) else return].id
      if @model.cannot_mute.has(id) {
        expect refusal(@client.put("{@scene(scene)}/mutes/{id}", "")) == (409, "cannot_mute")
        return
      }

      method = if toggle(edit @model.scenes[scene].muted, id) { "PUT" } else { "DELETE" }
      expect @client.call(method, "{@scene(scene)}/mutes/{id}", "").status() == 204
    }
    :set_need(scene, from, to, heard) => {
      reply = set_need(@client, @scene(scene), @model.points[from], @model.points[to], heard)
      expect reply.status() == if from == to { 400 } else { 204 }
      if from != to { @model.scenes[scene].needs[(from, to)] = heard }
    }
    :remove_need(scene, from, to) => {
      expected = if @model.scenes[scene].needs.swap_remove((from, to)) is none { 404 } else { 204 }
      path = "{@scene(scene)}/needs/{@model.points[from]}/{@model.points[to]}"
      expect @client.delete(path).status() == expected
    }
    :toggle_private(at) => {
      is_private = toggle(edit @model.private, at)
      @patch("{@rig}/points/{@model.points[at]}", "is_private", "{is_private}")
    }
    :toggle_mic_picture => {
      @model.mic_picture_ms = if @model.mic_picture_ms is none { 0 } else { none }
      @patch(
        "{@rig}/points/{@model.points[model.mic]}",
        "picture_delay_ms",
        json.encode(@model.mic_picture_ms),
      )
    }
    :toggle_spare_point => if @model.spare_point.take() is some(id) {
      expect @client.delete("{@rig}/points/{id}").status() == 204
    } else {
      @model.spare_point = add_point(@client, @rig, "Spare", "mixer")
    }
    :set_picture(scene, delay_ms) => {
      @model.scenes[scene].picture_delay_ms = delay_ms
      @patch(@scene(scene), "picture_delay_ms", "{delay_ms}")
    }
    :replace_scene(scene) => {
      expect @client.delete(@scene(scene)).status() == 204
      gone = @model.scenes.remove(scene)
      @add_scene("After {gone.id}")
    }
    :approve(scene) => {
      is_blocked = @model.findings(@model.scenes[scene]).status == "blocked"
      expect approve(@client, @scene(scene)).status() == if is_blocked { 409 } else { 204 }
      if not is_blocked {
        @model.scenes[scene].approved = @model.view(@model.scenes[scene])
      }
    }
    :withdraw(scene) => {
      expected = if @model.scenes[scene].approved.take() is none { 404 } else { 204 }
      expect @client.delete("{@scene(scene)}/approval").status() == expected
    }
    :restart => {
      kill()
      start([])
    }
  }
}

// Returns whether the set now has the item.
fn toggle(edit set: Set<Int>, item: Int) -> Bool {
  had = set.has(item)
  if had { set.retain(each => each != item) } else { set.add(item) }
  not had
}

fn Mirror.compare(self) {
  summaries = @client.get("{@rig}/report")
  expect summaries.int_at("items.size") == @model.scenes.size
  for at, scene in @model.scenes {
    expected = @model.findings(scene)
    found = json.decode<Report>(@client.get("{@scene(at)}/report").body)
    expect expected == Findings {
      status: found.status.name,
      leaks: found.leaks.map(path => (path.from, path.delay_ms)),
      echoes: found.echoes.map(path => (path.from, path.delay_ms)),
      unwanted: found.unwanted.map(path => (path.from, path.to, path.delay_ms)),
      missing: found.missing.map(pair => (pair.from, pair.to)),
      on_loops: @model.points.filter(id => found.loops.any(path => path.passes(id))),
      arrivals: found.arrivals.map(each => (each.from, each.to, each.delay_ms, each.again_ms)),
      voices: found.lip_sync[0].voices.map(
        voice => (voice.point, voice.sound_ms, voice.picture_ms)
      ),
      bleed_only: found.lip_sync[0].bleed_only,
    }

    expect summaries.text_at("items.{at}.status") == expected.status
    counts = ["id", "leaks", "echoes", "loops", "doubled"].map(
      name => summaries.int_at("items.{at}.{name}")
    )
    doubled = expected.arrivals.count(arrival => arrival.3 is not none)
    expect counts
      == [scene.id, expected.leaks.size, expected.echoes.size, found.loops.size, doubled]
    expect summaries.int_at("items.{at}.unwanted") == expected.unwanted.size
    expect summaries.int_at("items.{at}.missing") == expected.missing.size
  }
}

// The streamer has a second rig, which none of the actions may change or read from.
fn compare_after_each(actions: [Action]) {
  with_server(() => {
    ann = add_account("ann")
    bystander = add_mirror(ann)
    var mirror = add_mirror(ann)
    for action in actions {
      mirror.act(action)
      mirror.compare()
    }

    bystander.compare()
  })
}

test "each report is about what's saved for that scene, whatever was done to the rig" (
  actions: Actions,
) {
  set_time_limit(120s)
  compare_after_each(actions)
}

test "the server agrees with the model through every kind of action" {
  compare_after_each([
    :approve(0),
    :withdraw(2),
    :set_need(1, 0, 5, true),
    :approve(1),
    :set_need(1, 2, 4, false),
    :set_need(1, 0, 4, false),
    :set_need(1, 1, 4, true),
    :set_need(1, 0, 2, true),
    :remove_need(1, 2, 4),
    :remove_need(1, 0, 4),
    :remove_need(1, 1, 4),
    :remove_need(1, 0, 2),
    :connect(0, 5, 3),
    :approve(2),
    :disconnect(6),
    :set_delay(2, 0),
    :approve(1),
    :toggle_mic_picture,
    :toggle_mic_picture,
    :toggle_spare_point,
    :toggle_spare_point,
    :toggle_private(2),
    :toggle_private(2),
    :set_picture(3, 0),
    :connect(4, 0, 1),
    :toggle_mute(1, 6),
    :connect(2, 0, 0),
    :toggle_mute(0, 2),
    :restart,
    :withdraw(1),
    :replace_scene(2),
    :toggle_mute(1, 1),
    :set_can_mute(2, true),
    :set_can_mute(0, false),
    :set_can_mute(2, false),
    :toggle_mute(0, 2),
    :set_can_mute(2, true),
    :toggle_mute(0, 2),
  ])
}
