#!/usr/bin/env python3
# Checks needs and fixes at the quotas, through the built server, on the shapes that take the most
# work.
import itertools

from rigs import DAY, NEEDS, POINTS, Rig, start


def tangle():
    """Ten leaks can each be cut in three places. All 59,049 ways tie, and each silences most of
    what 160 guests hear of each other."""
    kinds = ["microphone", "mixer", "mixer", "broadcast"] * 10 + ["guest"] * 160
    links = [(4 * leak + n, 4 * leak + n + 1, 1) for leak in range(10) for n in range(3)]
    for guest, leaks in zip(range(40, POINTS), itertools.combinations(range(10), 6)):
        turned = leaks[guest % 6:] + leaks[:guest % 6]
        links += [(guest, 4 * leak, 1) for leak in turned[:3]]
        links += [(4 * leak + 3, guest, 1) for leak in turned[3:]]
    direct = [guest for guest in range(40, POINTS) if (3, guest, 1) not in links][:10]
    links += [(guest, 3, 1) for guest in direct]
    rig = Rig("tangle", kinds, links)
    scene = rig.add_scenes(lambda at: [])[0]

    # None of these gets in the way. They're heard by a connection of their own, or not at all.
    needs = [(guest, 3, True) for guest in direct]
    needs += [(4 * a, 4 * b + 3, True) for a in range(10) for b in range(10) if a != b]
    needs += [(guest, 4 * leak + 3, False) for guest in range(40, POINTS) for leak in range(1, 10)
              if (guest, 4 * leak, 1) not in links][:NEEDS + 1 - len(needs)]
    rig.add_needs(scene, needs)

    before = rig.get(scene + "/report")
    fix = rig.fix("GET", scene)
    assert fix["mute"] == sorted(min(rig.connections[at:at + 3]) for at in range(0, 30, 3))
    assert rig.fix("POST", scene, {"fingerprint": fix["fingerprint"]}) == fix
    after = rig.get(scene + "/report")
    assert (after["leaks"], after["echoes"], after["unwanted"]) == ([], [], [])
    assert after["missing"] == before["missing"] and len(after["missing"]) == 90
    pairs = lambda found: [(each["from"], each["to"]) for each in found]
    ended = set(pairs(before["arrivals"])) - set(pairs(after["arrivals"])) - set(pairs(before["leaks"]))
    assert pairs(fix["silences"]) == sorted(ended) and len(ended) > 10_000

    # Marking the fix's mutes undoes them, and the next lowest ids take their places.
    rig.mark(fix["mute"] + rig.connections[30:])
    assert rig.get(scene + "/report") == before
    again = rig.fix("POST", scene, {"fingerprint": fix["fingerprint"]})
    assert again["mute"] == sorted(sorted(rig.connections[at:at + 3])[1] for at in range(0, 30, 3))


def needy():
    """Each of 198 private microphones must be heard, from wherever it is on a ring."""
    links = [(at, (at + 1) % POINTS, DAY - n) for at in range(POINTS) for n in range(5)]
    rig = Rig("needy", ["microphone"] * 198 + ["headphones"] * 2, links)
    scene = rig.add_scenes(lambda at: [])[0]
    rig.add_needs(scene, [(mic, ears, True) for ears in (198, 199) for mic in range(198)][:NEEDS + 1])
    rig.approve(scene, 204)
    assert rig.fix("GET", scene)["mute"] == []


server = start()
try:
    tangle()
    needy()
finally:
    server.kill()
