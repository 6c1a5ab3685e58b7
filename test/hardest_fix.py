#!/usr/bin/env python3
# Checks needs and fixes at the quotas, through the built server, on the shapes that take the most
# work.
import itertools

from rigs import DAY, NEEDS, POINTS, Rig, start


def pairs(found):
    return [(each["from"], each["to"]) for each in found]


def tangle(name, leaking):
    """Ten leaks can each be cut in three places. All 59,049 choices tie, and each silences most of
    what 160 guests hear of each other. That's bleed where the leaking source is a microphone."""
    kinds = [kind for source in leaking for kind in (source, "mixer", "mixer", "broadcast")] + ["guest"] * 160
    links = [(4 * leak + n, 4 * leak + n + 1, 1) for leak in range(10) for n in range(3)]
    for guest, leaks in zip(range(40, POINTS), itertools.combinations(range(10), 6)):
        turned = leaks[guest % 6:] + leaks[:guest % 6]
        links += [(guest, 4 * leak, 1) for leak in turned[:3]]
        links += [(4 * leak + 3, guest, 1) for leak in turned[3:]]
    direct = [guest for guest in range(40, POINTS) if (3, guest, 1) not in links][:10]
    links += [(guest, 3, 1) for guest in direct]
    rig = Rig(name, kinds, links, private=range(0, 40, 4))
    scene = rig.add_scenes(lambda at: [])[0]

    # None of these gets in the way. They're heard by a connection of their own, or not at all.
    needs = [(guest, 3, True) for guest in direct]
    needs += [(4 * a, 4 * b + 3, True) for a in range(10) for b in range(10) if a != b]
    needs += [(guest, 4 * leak + 3, False) for guest in range(40, POINTS) for leak in range(1, 10)
              if (guest, 4 * leak, 1) not in links][:NEEDS + 1 - len(needs)]
    rig.add_needs(scene, needs)

    before = rig.get(scene + "/report")
    fix = rig.fix("GET", scene)
    assert fix["mute"] == sorted(min(rig.connections[at:at + 3]) for at in range(0, 30, 3))
    assert rig.fix("POST", scene, {"fingerprint": fix["fingerprint"], "mute": fix["mute"]}) == fix
    after = rig.get(scene + "/report")
    assert (after["leaks"], after["echoes"], after["unwanted"]) == ([], [], [])
    assert after["missing"] == before["missing"] and len(after["missing"]) == 90
    ended = set(pairs(before["arrivals"])) - set(pairs(after["arrivals"])) - set(pairs(before["leaks"]))
    assert pairs(fix["silences"]) == sorted(ended) and len(ended) > 10_000

    # Setting can_mute to false undoes the fix's mutes, and the next lowest ids take their places.
    rig.set_cannot_mute(fix["mute"] + rig.connections[30:])
    assert rig.get(scene + "/report") == before
    assert rig.fix("POST", scene, {"fingerprint": fix["fingerprint"], "mute": fix["mute"]}, 409)["code"] == "changed"
    mute = sorted(sorted(rig.connections[at:at + 3])[1] for at in range(0, 30, 3))
    assert rig.fix("POST", scene, {"fingerprint": fix["fingerprint"], "mute": mute})["mute"] == mute


def bleeding():
    """Ten leaks tie as above, and carry the own paths of 80 playbacks to 79 headphones. All of those
    are also heard through one microphone."""
    kinds = ["playback", "mixer", "mixer", "broadcast"] * 10 + ["microphone"] + ["playback"] * 80 + ["headphones"] * 79
    mic, players, ears = 40, range(41, 121), range(121, POINTS)
    links = [(4 * leak + n, 4 * leak + n + 1, 1) for leak in range(10) for n in range(3)]
    links += [(player, 4 * ((player + n) % 10), 1) for player in players for n in range(5)]
    links += [(4 * ((ear + n) % 10) + 3, ear, 1) for ear in ears for n in range(5)]
    links += [(player, mic, 1) for player in players] + [(mic, ear, 1) for ear in ears] + [(mic, 3, 1)] * 16
    rig = Rig("bleeding", kinds, links, private=range(0, 40, 4))
    scene = rig.add_scenes(lambda at: [])[0]
    rig.add_needs(scene, [(player, ear, True) for ear in ears for player in players][:NEEDS + 1])

    # A playback misses the headphones whose five leaks are the five that it doesn't feed.
    own = [(player, ear) for player in players for ear in ears if (player - ear) % 10 != 5]
    own += [(player, 3) for player in players if -player % 10 < 5]
    fix = rig.fix("GET", scene)
    assert pairs(fix["bleed_only"]) == sorted((rig.points[a], rig.points[b]) for a, b in own)
    assert rig.fix("POST", scene, {"fingerprint": fix["fingerprint"], "mute": fix["mute"]}) == fix


def needy():
    """Each of 198 private microphones must be heard, from wherever it is on a ring."""
    links = [(at, (at + 1) % POINTS, DAY - n) for at in range(POINTS) for n in range(5)]
    rig = Rig("needy", ["microphone"] * 198 + ["headphones"] * 2, links)
    scene = rig.add_scenes(lambda at: [])[0]
    rig.add_needs(scene, [(mic, ears, True) for ears in (198, 199) for mic in range(198)][:NEEDS + 1])
    rig.approve(scene, 204)
    assert rig.fix("GET", scene)["mute"] == []


server = start()
try:
    tangle("tangle", ["microphone"] * 10)
    tangle("mixed", ["microphone", "playback"] * 5)
    bleeding()
    needy()
finally:
    server.kill()
