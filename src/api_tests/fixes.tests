// Showing a fix, and posting it. ../fixes.tests compares the search with a slow model.
import tasks
import server/scenarios
import /src/main { with_server }
import /src/routing { Kind }
import ./calls { apply_fix, post_fix, status_of }
import ./rig_builder { build_rig }
import ./sample_rigs { add_studio }

with main

// ## Which fix is shown

test "a fix says what to mute and what that would silence, and changes nothing" {
  with_server(() => {
    studio = add_studio()
    talk = studio.add_scene("Talk")
    fingerprint = studio.helper.get("{talk}/report").json_at("fingerprint")
    expect studio.helper.get("{talk}/fix").body
      == `{"fingerprint":`
        + fingerprint
        + `,"mute":[2,7],"silences":[{"from":2,"to":4},{"from":3,"to":4}],"bleed_only":[]}`
    expect studio.helper.get(talk).json_at("muted") == "[]"
    expect studio.helper.get("{studio.path}/scenes/99/fix").status() == 404
  })
}

test "a fix keeps what must be heard, and there's none if it can't" {
  with_server(() => {
    studio = add_studio()
    talk = studio.add_scene("Talk")
    studio.need(talk, "Game", "Bo", heard: true)
    expect studio.fix(talk) == "[2,5] silences Team>Bo Bo>Cans Bo>Stream"
    studio.need(talk, "Bo", "Stream", heard: true)
    expect studio.fix(talk) == "no_fix"
    seen = studio.helper.get("{talk}/report")
    expect studio.describe_fix(post_fix(studio.helper, talk, seen, [2, 5])) == "no_fix"
    expect studio.muted(talk) == "[]"
  })
}

test "a fix ends an unwanted sound, and leaves a missing one" {
  with_server(() => {
    studio = add_studio()
    away = studio.add_scene("Be right back", muted: [2, 7])
    studio.need(away, "Mic", "Stream", heard: false)
    expect studio.fix(away) == "[4] silences Mic>Cans"
    studio.need(away, "Mic", "Cans", heard: true)
    expect studio.fix(away) == "[6] silences Game>Stream Bo>Stream"

    talk = studio.add_scene("Talk", muted: [2, 4, 7])
    studio.need(talk, "Mic", "Stream", heard: true)
    expect studio.fix(talk) == "[]"
  })
}

test "ten leaks by 30 connections are each muted at the source, and 31 are too tangled" {
  with_server(() => {
    var points: List<(Text, Kind)> = [("Stream", :broadcast)]
    var connections = List<(Text, Text, Int)>(), calls = List<Text>()
    for n in 0..10 {
      (call, a, b) = ("Call {n}", "A {n}", "B {n}")
      points.append([(call, :playback), (a, :mixer), (b, :mixer)])
      connections.append([(call, a, 10), (a, b, 10), (b, "Stream", 10)])
      calls.push(call)
    }

    rig = build_rig(points, connections, private: calls)
    (ann, talk) = (rig.streamer, rig.add_scene("Talk"))
    fix = ann.get("{talk}/fix")
    expect rig.describe_fix(fix) == "[1,4,7,10,13,16,19,22,25,28]"
    _ = rig.connect("Call 0", "Stream", 10)
    expect rig.fix(talk) == "too_tangled"
    expect rig.describe_fix(apply_fix(ann, talk, fix)) == "changed"
    expect rig.describe_fix(post_fix(ann, talk, ann.get("{talk}/report"), [])) == "too_tangled"
    expect rig.muted(talk) == "[]"
  })
}

// ## Posting a fix

test "a helper applies a fix to one scene, which is then ready and has nothing to fix" {
  with_server(() => {
    studio = add_studio()
    (talk, other) = (studio.add_scene("Talk"), studio.add_scene("Other", muted: [11]))
    fix = studio.helper.get("{talk}/fix")
    applied = apply_fix(studio.helper, talk, fix)
    expect applied.status() == 200 and applied.body == fix.body
    expect studio.muted(talk) == "[2,7]" and studio.muted(other) == "[11]"
    expect status_of(studio.helper, talk) == "ready" and studio.fix(talk) == "[]"
    expect studio.describe_fix(apply_fix(studio.helper, talk, studio.helper.get("{talk}/fix")))
      == "[]"
    expect apply_fix(studio.helper, "{studio.path}/scenes/99", fix).status() == 404
  })
}

test "a fix isn't applied once the scene has changed, and that's said before any other refusal" {
  with_server(() => {
    studio = add_studio()
    talk = studio.add_scene("Talk")
    fix = studio.streamer.get("{talk}/fix")
    studio.need(talk, "Game", "Bo", heard: true)
    expect studio.describe_fix(apply_fix(studio.streamer, talk, fix)) == "changed"
    studio.need(talk, "Bo", "Stream", heard: true)
    expect studio.describe_fix(apply_fix(studio.streamer, talk, fix)) == "changed"
    expect studio.muted(talk) == "[]"
  })
}

test "a fix is only applied if it's sent with exactly its list of mutes" {
  with_server(() => {
    studio = add_studio()
    (helper, talk) = (studio.helper, studio.add_scene("Talk"))
    fix = helper.get("{talk}/fix")
    others: List<List<Int>> = [[], [2], [7, 2], [2, 7, 7], [2, 7, 11], [2, 5], [2, 99]]
    for mute in others {
      expect studio.describe_fix(post_fix(helper, talk, fix, mute)) == "changed"
    }

    for mute in ["null", "2", `["2","7"]`] {
      body = "\{\"fingerprint\":{fix.json_at("fingerprint")},\"mute\":{mute}}"
      expect helper.post("{talk}/fix", body).status() == 400
    }

    expect studio.muted(talk) == "[]"
  })
}

test "of several who apply a fix at once, one makes its mutes and the others are told it changed" {
  with_server(() => {
    studio = add_studio()
    talk = studio.add_scene("Talk")
    fix = studio.streamer.get("{talk}/fix")
    replies = tasks.map_index(3, _ => studio.describe_fix(apply_fix(studio.helper, talk, fix)))
    expect replies.sorted() == ["[2,7] silences Team>Bo Game>Bo", "changed", "changed"]
    expect studio.muted(talk) == "[2,7]"
  })
}

test "a need that's set during a fix's search isn't overridden by it" {
  with_server(() => {
    studio = add_studio()
    talk = studio.add_scene("Talk")
    fix = studio.streamer.get("{talk}/fix")
    streamer_at = each(0, 1)
    seen = tasks.map_index(2, at => {
      if at == streamer_at {
        return studio.describe_fix(apply_fix(studio.streamer, talk, fix))
      }

      studio.need(talk, "Game", "Bo", heard: true)
      studio.muted(talk)
    })

    // The mutes are either made before the need is set, or never.
    expected = if seen[streamer_at] == "changed" { "[]" } else { "[2,7]" }
    expect seen[1 - streamer_at] == expected and studio.muted(talk) == expected
  })
}

test "a fix that's retried after a lost reply gets the first answer" {
  with_server(() => {
    studio = add_studio()
    talk = studio.add_scene("Talk")
    fix = studio.helper.get("{talk}/fix")
    retrying = studio.helper.with_header("idempotency-key", "k")
    _ = simulate(only: [:lost_reply], () => apply_fix(retrying, talk, fix))
    expect apply_fix(retrying, talk, fix).body == fix.body and studio.muted(talk) == "[2,7]"
  })
}
