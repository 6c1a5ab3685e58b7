#!/usr/bin/env python3
# Fills rigs to their quotas through the built server, from several clients at once, and checks its
# answers on the shapes that take the most work.
import collections

from rigs import DAY, POINTS, SCENES, Rig, start


def ring():
    """Every source goes all the way round, by any of five connections at each step."""
    kinds = ["microphone"] * 100 + ["broadcast"] * 100
    rig = Rig("ring", kinds, [(at, (at + 1) % POINTS, DAY - n) for at in range(POINTS) for n in range(5)])
    scenes = rig.add_scenes(lambda at: [])
    report = rig.get(scenes[0] + "/report")
    assert max(leak["delay_ms"] for leak in report["leaks"]) == 100 * (DAY - 4)
    assert [loop["delay_ms"] for loop in report["loops"]] == [POINTS * (DAY - 4)]
    assert [(len(plan["voices"]), len(plan["bleed_only"])) for plan in report["lip_sync"]] == [(1, 99)] * 100
    assert rig.approve(scenes[0], 409)["code"] == "leak"
    assert rig.fix("GET", scenes[0], status=409)["code"] == "too_tangled"
    counts = [(each["status"], each["leaks"], each["doubled"]) for each in rig.summaries()]
    assert counts == [("blocked", 100, 10_000)] * SCENES

    # With one connection at each step, the tenth path goes round ten times.
    spares = [id for at, id in enumerate(rig.connections) if at % 5]
    rig.call("DELETE", scenes[1], status=204)
    single = rig.call("POST", "/scenes", {"name": "single", "picture_delay_ms": 0, "muted": spares}, 201)
    found = rig.get(f"/scenes/{single['id']}/paths?from={rig.points[0]}&to={rig.points[0]}")
    assert [path["delay_ms"] for path in found["paths"]] == [n * POINTS * DAY for n in range(1, 11)]
    assert found["has_more"]


def crowd():
    """150 guests all hear each other through a row of 50 mixers, and each scene mutes a lot."""
    links = [(guest, 150, 1) for guest in range(150)] + [(199, guest, 1) for guest in range(150)]
    links += [(150 + n % 49, 151 + n % 49, 1) for n in range(700)]
    rig = Rig("crowd", ["guest"] * 150 + ["mixer"] * 50, links)
    scenes = rig.add_scenes(lambda at: rig.connections if at == 0 else rig.connections[398:])
    report = rig.get(scenes[1] + "/report")
    assert [echo["delay_ms"] for echo in report["echoes"]] == [51] * 150
    assert len(report["arrivals"]) == len(report["doubled"]) == 150 * 150
    assert rig.approve(scenes[1], 409)["code"] == "echo"
    rig.approve(scenes[0], 204)
    assert collections.Counter(each["status"] for each in rig.summaries()) == {"approved": 1, "blocked": 99}
    assert sum(len(scene["muted"]) for scene in rig.get("/scenes")) == 1000 + 99 * 602

    # Every scene mutes the last connection, until it can't be muted.
    patched = rig.call("PATCH", f"/connections/{rig.connections[-1]}", {"can_mute": False})
    assert patched["unmuted_in"] == [scene["id"] for scene in rig.get("/scenes")] and len(patched["unmuted_in"]) == SCENES
    assert sum(len(scene["muted"]) for scene in rig.get("/scenes")) == 999 + 99 * 601
    rig.call("DELETE", scenes[2], status=204)
    body = {"name": "silent", "picture_delay_ms": 0, "muted": rig.connections}
    assert rig.call("POST", "/scenes", body, 409)["code"] == "cannot_mute"
    rig.call("DELETE", "", status=204)


def choir():
    """100 microphones each have an own path to 99 broadcasts, and all bleed into each other."""
    links = [(mic, 100, 100 + mic) for mic in range(100)] + [(100, 101 + n, 1) for n in range(99)]
    links += [(n % 100, (n + 1) % 100, 0) for n in range(801)]
    rig = Rig("choir", ["microphone"] * 100 + ["mixer"] + ["broadcast"] * 99, links)
    scene = rig.call("POST", "/scenes", {"name": "all", "picture_delay_ms": 200}, 201)
    report = rig.get(f"/scenes/{scene['id']}/report")
    plans = report["lip_sync"]
    delays = [{voice["point"]: voice["delay_voice_ms"] for voice in plan["voices"]} for plan in plans]
    assert delays == [{rig.points[mic]: 99 - mic for mic in range(100)}] * 99
    assert report["clashing_voices"] == []

    # Once one broadcast gets them 1 ms sooner, its plan delays every voice by 1 ms more.
    rig.call("PATCH", f"/connections/{rig.connections[198]}", {"delay_ms": 0})
    assert rig.get(f"/scenes/{scene['id']}/report")["clashing_voices"] == sorted(rig.points[:100])


server = start()
try:
    ring()
    crowd()
    choir()
finally:
    server.kill()
