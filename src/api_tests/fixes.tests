// Showing a fix, and posting it. ../fixes.tests compares the search with a slow model.
import json
import tasks
import server/scenarios
import /src/main { with_server }
import /src/routing { Kind }
import ./calls { apply_fix, approve, post_fix, refusal, status_of }
import ./rig_builder { Rig, build_rig }
import ./sample_rigs { add_room, add_studio }

with main

// ## Which fix is shown

test "a fix says what to mute and what that would silence, and changes nothing" {
  with_server(() => {
    studio = add_studio()
    talk = studio.add_scene("Talk")
    fingerprint = studio.helper.get("{talk}/report").json_at("fingerprint")
    expect studio.helper.get("{talk}/fix").body
      == `{"fingerprint":`
        + fingerprint
        + `,"mute":[2,7],"silences":[{"from":2,"to":4},{"from":3,"to":4}],"bleed_only":[]}`
    expect studio.helper.get(talk).json_at("muted") == "[]"
    expect studio.helper.get("{studio.path}/scenes/99/fix").status() == 404
  })
}

test "a fix keeps what must be heard, and there's none if it can't" {
  with_server(() => {
    studio = add_studio()
    talk = studio.add_scene("Talk")
    studio.need(talk, "Game", "Bo", heard: true)
    expect studio.fix(talk) == "[2,5] silences Team>Bo Bo>Cans Bo>Stream"
    studio.need(talk, "Bo", "Stream", heard: true)
    expect studio.fix(talk) == "no_fix"
    seen = studio.helper.get("{talk}/report")
    expect studio.describe_fix(post_fix(studio.helper, talk, seen, [2, 5])) == "no_fix"
    expect studio.muted(talk) == "[]"
  })
}

test "a fix ends an unwanted sound, and leaves a missing one" {
  with_server(() => {
    studio = add_studio()
    away = studio.add_scene("Be right back", muted: [2, 7])
    studio.need(away, "Mic", "Stream", heard: false)
    expect studio.fix(away) == "[4] silences Mic>Cans"
    studio.need(away, "Mic", "Cans", heard: true)
    expect studio.fix(away) == "[6] silences Game>Stream Bo>Stream"

    talk = studio.add_scene("Talk", muted: [2, 4, 7])
    studio.need(talk, "Mic", "Stream", heard: true)
    expect studio.fix(talk) == "[]"
  })
}

test "with fewer connections that can be muted, a fix may silence more" {
  with_server(() => {
    room = add_room()
    live = room.add_scene("Live")
    for connection in [1, 4] { room.set_can_mute(connection, false) }
    expect room.fix(live) == "[3] silences Team>Speakers Game>Speakers"
  })
}

test "there's no fix if the only mute that keeps what must be heard can't be made" {
  with_server(() => {
    room = add_room()
    live = room.add_scene("Live")
    helper = room.helper
    room.set_can_mute(4, false)
    room.need(live, "Team", "Speakers", heard: true)
    expect room.fix(live) == "[5] silences Mic>Stream"
    room.need(live, "Mic", "Stream", heard: true)
    expect room.fix(live) == "no_fix"
    expect refusal(post_fix(helper, live, helper.get("{live}/report"), [5])) == (409, "no_fix")
    expect room.muted(live) == "[]"
    room.set_can_mute(4, true)
    expect room.fix(live) == "[4]"
  })
}

// The team and the cohost share a bus, and the cohost also bleeds into the host's microphone.
fn add_shared_bus(cohost: Kind = :microphone) -> Rig {
  rig = build_rig(
    [
      ("Host", :microphone),   // 1
      ("Cohost", cohost),      // 2
      ("Team", :playback),     // 3
      ("Bus", :mixer),         // 4
      ("Cans", :headphones),   // 5
      ("Stream", :broadcast),  // 6
    ],
    [
      ("Team", "Bus", 10),     // 1
      ("Cohost", "Bus", 10),   // 2
      ("Bus", "Cans", 10),     // 3
      ("Bus", "Stream", 10),   // 4
      ("Host", "Stream", 10),  // 5
      ("Cohost", "Host", 10),  // 6
    ],
    private: ["Team"],
  )
  rig.set_can_mute(6, false)
  rig
}

test "a fix keeps a source's own path on air, though its bleed would still be heard" {
  with_server(() => {
    rig = add_shared_bus(cohost: each(Kind.microphone, Kind.playback))
    live = rig.add_scene("Live")
    if each(true, false) { rig.need(live, "Cohost", "Stream", heard: true) }
    expect rig.fix(live) == "[1] silences Team>Cans"
  })
}

test "a fix says what it leaves only as bleed, which still meets a need" {
  with_server(() => {
    rig = add_shared_bus()
    (helper, live) = (rig.helper, rig.add_scene("Live"))
    rig.need(live, "Cohost", "Stream", heard: true)
    rig.need(live, "Team", "Cans", heard: true)
    fix = helper.get("{live}/fix")
    expect rig.describe_fix(fix) == "[4] bleed_only Cohost>Stream"
    expect fix.json_at("bleed_only") == `[{"from":2,"to":6}]`
    expect apply_fix(helper, live, fix).body == fix.body and status_of(helper, live) == "ready"

    next = helper.get("{live}/fix")
    expect rig.describe_fix(next) == "[]" and apply_fix(helper, live, next).status() == 200
  })
}

test "ten leaks by 30 connections are each muted at the source, and 31 are too tangled" {
  with_server(() => {
    var points: List<(Text, Kind)> = [("Stream", :broadcast)]
    var connections = List<(Text, Text, Int)>(), calls = List<Text>()
    for n in 0..10 {
      (call, a, b) = ("Call {n}", "A {n}", "B {n}")
      points.append([(call, :playback), (a, :mixer), (b, :mixer)])
      connections.append([(call, a, 10), (a, b, 10), (b, "Stream", 10)])
      calls.push(call)
    }

    rig = build_rig(points, connections, private: calls)
    (ann, talk) = (rig.streamer, rig.add_scene("Talk"))
    fix = ann.get("{talk}/fix")
    expect rig.describe_fix(fix) == "[1,4,7,10,13,16,19,22,25,28]"
    _ = rig.connect("Call 0", "Stream", 10)
    expect rig.fix(talk) == "too_tangled"
    expect ann.get("{talk}/fix").text_at("error") == "Over 30 connections carry the scene's faults."
    expect rig.describe_fix(apply_fix(ann, talk, fix)) == "changed"
    expect rig.describe_fix(post_fix(ann, talk, ann.get("{talk}/report"), [])) == "too_tangled"
    expect rig.muted(talk) == "[]"
  })
}

// ## Posting a fix

test "a helper applies a fix to one scene, which is then ready and has nothing to fix" {
  with_server(() => {
    studio = add_studio()
    (talk, other) = (studio.add_scene("Talk"), studio.add_scene("Other", muted: [11]))
    fix = studio.helper.get("{talk}/fix")
    applied = apply_fix(studio.helper, talk, fix)
    expect applied.status() == 200 and applied.body == fix.body
    expect studio.muted(talk) == "[2,7]" and studio.muted(other) == "[11]"
    expect status_of(studio.helper, talk) == "ready" and studio.fix(talk) == "[]"
    expect studio.describe_fix(apply_fix(studio.helper, talk, studio.helper.get("{talk}/fix")))
      == "[]"
    expect apply_fix(studio.helper, "{studio.path}/scenes/99", fix).status() == 404
  })
}

test "a fix isn't applied once the scene has changed, and that's said before any other refusal" {
  with_server(() => {
    studio = add_studio()
    talk = studio.add_scene("Talk")
    fix = studio.streamer.get("{talk}/fix")
    studio.need(talk, "Game", "Bo", heard: true)
    expect studio.describe_fix(apply_fix(studio.streamer, talk, fix)) == "changed"
    studio.need(talk, "Bo", "Stream", heard: true)
    expect studio.describe_fix(apply_fix(studio.streamer, talk, fix)) == "changed"
    expect studio.muted(talk) == "[]"
  })
}

test "a fix is only applied if it's sent with exactly its list of mutes" {
  with_server(() => {
    studio = add_studio()
    (helper, talk) = (studio.helper, studio.add_scene("Talk"))
    fix = helper.get("{talk}/fix")
    others: List<List<Int>> = [[], [2], [7, 2], [2, 7, 7], [2, 7, 11], [2, 5], [2, 99]]
    for mute in others {
      expect studio.describe_fix(post_fix(helper, talk, fix, mute)) == "changed"
    }

    for mute in ["null", "2", `["2","7"]`] {
      body = "\{\"fingerprint\":{fix.json_at("fingerprint")},\"mute\":{mute}}"
      expect helper.post("{talk}/fix", body).status() == 400
    }

    expect studio.muted(talk) == "[]"
  })
}

test "a fix spares a connection that can no longer be muted, and one from before then is refused" {
  with_server(() => {
    room = add_room()
    live = room.add_scene("Live")
    seen = room.helper.get("{live}/fix")
    expect room.describe_fix(seen) == "[4]"
    room.set_can_mute(4, false)
    expect room.fix(live) == "[1] silences Team>Speakers"
    expect room.describe_fix(apply_fix(room.helper, live, seen)) == "changed"
    expect room.muted(live) == "[]"
    next = room.helper.get("{live}/fix")
    expect room.describe_fix(apply_fix(room.helper, live, next)) == "[1] silences Team>Speakers"
    expect room.muted(live) == "[1]" and status_of(room.helper, live) == "ready"
  })
}

test "a posted fix makes no mutes but those that are sent with it" {
  with_server(() => {
    room = add_room()
    live = room.add_scene("Live")
    ann = room.streamer
    room.need(live, "Team", "Speakers", heard: true)
    seen = ann.get("{live}/fix")
    expect room.describe_fix(seen) == "[4]"
    room.set_can_mute(4, false)
    no_mute = json.object().put("fingerprint", seen.text_at("fingerprint")).finish()
    expect ann.post("{live}/fix", no_mute).status() == 400
    expect refusal(post_fix(ann, live, seen, [4])) == (409, "changed")
    expect refusal(post_fix(ann, live, seen, [5, 6])) == (409, "changed")
    expect room.muted(live) == "[]"
    expect room.describe_fix(post_fix(ann, live, seen, [5])) == "[5] silences Mic>Stream"
    expect room.muted(live) == "[5]"
  })
}

test "a fix that puts back the routing that was approved needs no new approval" {
  with_server(() => {
    room = add_room()
    (helper, live) = (room.helper, room.add_scene("Live", muted: [4]))
    expect approve(room.streamer, live).status() == 204
    expect helper.delete("{live}/mutes/4").status() == 204 and status_of(helper, live) == "blocked"
    expect room.describe_fix(apply_fix(helper, live, helper.get("{live}/fix"))) == "[4]"
    expect status_of(helper, live) == "approved"
  })
}

test "a fix that's posted with no mute gets 400, before the 404 for a scene that isn't there" {
  with_server(() => {
    room = add_room()
    _ = room.add_scene("Live")
    fix = "{room.path}/scenes/99/fix"
    expect room.helper.post(fix, `{"fingerprint":"a"}`).status() == 400
    expect room.helper.post(fix, `{"fingerprint":"a","mute":[4]}`).status() == 404
  })
}

test "a refused fix says in words what changed, or that there's none" {
  with_server(() => {
    studio = add_studio()
    (helper, talk) = (studio.helper, studio.add_scene("Talk"))
    fix = helper.get("{talk}/fix")
    expect post_fix(helper, talk, fix, [2]).text_at("error")
      == "Those aren't the mutes of the scene's fix."
    studio.need(talk, "Team", "Stream", heard: true)
    expect apply_fix(helper, talk, fix).text_at("error")
      == "The scene has changed since that report."
    expect helper.get("{talk}/fix").text_at("error")
      == "No set of mutes would do, so rewire the rig."
  })
}

// ## Races and retries

test "of several who apply a fix at once, one makes its mutes and the others are told it changed" {
  with_server(() => {
    studio = add_studio()
    talk = studio.add_scene("Talk")
    fix = studio.streamer.get("{talk}/fix")
    replies = tasks.map_index(3, _ => studio.describe_fix(apply_fix(studio.helper, talk, fix)))
    expect replies.sorted() == ["[2,7] silences Team>Bo Game>Bo", "changed", "changed"]
    expect studio.muted(talk) == "[2,7]"
  })
}

test "a need that's set during a fix's search isn't overridden by it" {
  with_server(() => {
    studio = add_studio()
    talk = studio.add_scene("Talk")
    fix = studio.streamer.get("{talk}/fix")
    streamer_at = each(0, 1)
    seen = tasks.map_index(2, at => {
      if at == streamer_at {
        return studio.describe_fix(apply_fix(studio.streamer, talk, fix))
      }

      studio.need(talk, "Game", "Bo", heard: true)
      studio.muted(talk)
    })

    // The mutes are either made before the need is set, or never.
    expected = if seen[streamer_at] == "changed" { "[]" } else { "[2,7]" }
    expect seen[1 - streamer_at] == expected and studio.muted(talk) == expected
  })
}

test "a fix isn't applied by a can_mute that changed during its search" {
  with_server(() => {
    room = add_room()
    live = room.add_scene("Live")
    seen = room.helper.get("{live}/fix")
    can_mute = each(false, true)  // What connection 4's is changed to.
    if can_mute { room.set_can_mute(4, false) }
    (streamer_at, sent) = (each(0, 1), each(4, 1))
    found = tasks.map_index(2, at => {
      if at == streamer_at {
        return room.describe_fix(post_fix(room.streamer, live, seen, [sent]))
      }

      room.set_can_mute(4, can_mute)
      room.muted(live)
    })

    // The fix is either refused, or made wholly before the change or wholly after it.
    (reply, muted_meanwhile) = (found[streamer_at], found[1 - streamer_at])
    if reply == "changed" {
      expect room.muted(live) == "[]"
    } else if sent == 4 {
      expect reply == "[4]" and room.muted(live) == if can_mute { "[4]" } else { "[]" }
    } else {
      expect reply == "[1] silences Team>Speakers" and room.muted(live) == "[1]"
      expect not can_mute or muted_meanwhile == "[1]"
    }
  })
}

test "a fix that's retried after a lost reply gets the first answer" {
  with_server(() => {
    studio = add_studio()
    talk = studio.add_scene("Talk")
    fix = studio.helper.get("{talk}/fix")
    retrying = studio.helper.with_header("idempotency-key", "k")
    _ = simulate(only: [:lost_reply], () => apply_fix(retrying, talk, fix))
    expect apply_fix(retrying, talk, fix).body == fix.body and studio.muted(talk) == "[2,7]"
  })
}
