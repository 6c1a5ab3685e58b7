// The requests that many tests make. A rig or a scene is given by its path.
import json
import server/scenarios { Reply, TestClient, as_user }
import /src/main { admin_token }

pub fn refusal(reply: Reply) -> (Int, Text) { (reply.status(), reply.text_at("code")) }

// ## Accounts and rigs

pub fn with_token(name: Str, token: Str) -> TestClient {
  as_user(name).with_header("authorization", "Bearer {token}")
}

pub fn admin() -> TestClient { with_token("admin", admin_token) }

pub fn add_account(handle: Str) -> TestClient {
  reply = admin().post("/accounts", json.object().put("handle", handle).finish())
  with_token(handle, reply.text_at("token"))
}

// Returns the rig's path.
pub fn add_rig(streamer: TestClient, name: Str = "Studio") -> Text {
  "/rigs/{streamer.post("/rigs", json.object().put("name", name).finish()).text_at("id")}"
}

pub fn add_helper(streamer: TestClient, rig: Str, handle: Str) -> TestClient {
  helper = add_account(handle)
  expect streamer.put("{rig}/helpers/{handle}", "").status() == 204
  helper
}

// ## What a crew records

pub fn add_point(
  client: TestClient,
  rig: Str,
  name: Str,
  kind: Str,
  is_private: Bool = false,
) -> Int {
  body = json.object().put("name", name).put("kind", kind).put("is_private", is_private)
  client.post("{rig}/points", body.finish()).int_at("id")
}

pub fn try_to_connect(client: TestClient, rig: Str, from: Int, to: Int, delay_ms: Int) -> Reply {
  body = json.object().put("from", from).put("to", to).put("delay_ms", delay_ms)
  client.post("{rig}/connections", body.finish())
}

pub fn connect(client: TestClient, rig: Str, from: Int, to: Int, delay_ms: Int) -> Int {
  try_to_connect(client, rig, from, to, delay_ms).int_at("id")
}

// Returns the scene's path.
pub fn add_scene(
  client: TestClient,
  rig: Str,
  name: Str,
  muted: [Int] = [],
  picture_delay_ms: Int = 120,
) -> Text {
  body =
    json.object().put("name", name).put("picture_delay_ms", picture_delay_ms).put("muted", muted)
  "{rig}/scenes/{client.post("{rig}/scenes", body.finish()).int_at("id")}"
}

pub fn set_need(client: TestClient, scene: Str, from: Int, to: Int, heard: Bool) -> Reply {
  client.put("{scene}/needs/{from}/{to}", json.object().put("heard", heard).finish())
}

// ## Reports, approvals and fixes

pub fn status_of(client: TestClient, scene: Str) -> Text {
  client.get("{scene}/report").text_at("status")
}

pub fn approve_as_seen(client: TestClient, scene: Str, report: Reply) -> Reply {
  client.put(
    "{scene}/approval",
    json.object().put("fingerprint", report.text_at("fingerprint")).finish(),
  )
}

pub fn approve(client: TestClient, scene: Str) -> Reply {
  approve_as_seen(client, scene, client.get("{scene}/report"))
}

// Sends the fingerprint of a report or a fix, with these mutes.
pub fn post_fix(client: TestClient, scene: Str, seen: Reply, mute: [Int]) -> Reply {
  body = json.object().put("fingerprint", seen.text_at("fingerprint")).put("mute", mute)
  client.post("{scene}/fix", body.finish())
}

pub fn apply_fix(client: TestClient, scene: Str, fix: Reply) -> Reply {
  post_fix(
    client,
    scene,
    fix,
    List.filled_by(fix.int_at("mute.size"), at => fix.int_at("mute.{at}")),
  )
}
