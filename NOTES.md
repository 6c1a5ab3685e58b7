# Notes

## Open questions
None.

## What must always hold
1. A scene is never approved while a private source can reach the broadcast.
2. A scene is never approved while a guest can hear their own voice come back.
3. A muted connection carries nothing.
4. A path's delay is the exact sum of its steps, in whole milliseconds.
5. With the delays of all the plans added, each voice that doesn't clash meets its picture by its own path, at every broadcast where it has one.
6. An approval only counts for the routing that the streamer looked at.
7. Only a rig's streamer and helpers can see or change it.
8. A scene is never approved while one of its needs is unmet.
9. After a fix, nothing leaks, echoes or is unwanted, and each must-hear need that was met is still met.
10. The answer is `no_fix` only when no set of the connections that can be muted would do.
11. A fix never mutes a connection that can't be muted.
12. A connection that can't be muted carries sound in every scene.
13. A fix lists every sound that it ends or leaves only as bleed, other than the faults.
14. A posted fix makes exactly the mutes that were sent, or none.

## Other rules
- A loop or a doubled voice is reported, and doesn't stop an approval.
- It isn't a leak if a guest hears a private source, even a guest who's on air. A need can forbid it.
- A need that can never be met is accepted, since a source's privacy can change later. If that's why there's no fix, `no_fix` still says to rewire, and doesn't name the need.
- A helper may make a private source public. An approved scene is then only `lapsed`, and a report never says what changed.
- A new connection is live in every scene until that scene mutes it.
- An approval lapses if the scene's live connections or any of their delays change, if a picture's delay changes, if its needs change, or if a point is added, deleted or has its privacy changed. Names, `can_mute` and muted connections don't count.
- If the routing is put back exactly as it was approved, the approval counts again. A point or a live connection that's deleted and added again is a new one, so that doesn't put it back.
- Any source can be doubled, even music, and two paths with the same delay count. So does sound that comes round a loop again.
- A doubled voice is lined up by its own path alone, and marked `is_doubled`. The plan doesn't say how early or late its other copies will come.
- A voice in `clashing_voices` can't be lined up at every broadcast by following the plans. They aren't changed to agree, and the scene can still be approved. A delay of 0 ms in one plan clashes with any other, but being `bleed_only` there doesn't.
- A voice that's `bleed_only` gets no delay, even if it has a slower camera of its own, and doesn't hold the picture back.
- A point can't be deleted while it has connections. Deleting a connection deletes its mutes, and deleting a point deletes its needs.
- Setting a need gets 404 if either point isn't the rig's, before any 400 for their kinds. Deleting a need that isn't there gets 404, even if its pair could never have one.
- A path may go round a loop, so a loop that a fault's sound can take on its way counts toward the 30 connections that a fix can search. Past 30 the answer is always `too_tangled`, even if there's no fix.
- An arrival that has no own path before a fix is never in its `bleed_only`. It costs the fix nothing unless it's silenced.
- A posted fix with no `mute` gets 400 before any 409, and before the 404 for a scene that isn't there. The right ids in another order, or with one of them twice, get 409 `changed`.
- If `can_mute` changes on any of the rig's connections while a posted fix is searching, the reply is 409 `changed`, even if the fix would be the same. The same request can be sent again.
- A scene that loses a mute to a mark has a new fingerprint, so one that was approved is `blocked` or `lapsed`. Only the mark's reply says which scenes those were. If that reply is lost, only a retry with the same `Idempotency-Key` gets the list again.
- A new scene whose `muted` has a connection that isn't the rig's gets 400, before any 409 `cannot_mute`.
- Unmuting a connection that isn't muted, or withdrawing an approval that isn't there, gets 404.
- A delay is 0 to 86,400,000 ms, which is a day.
- A name has up to 100 characters and isn't blank. No two points in a rig have the same name, and no two scenes do. Names are compared exactly, so "Mic", "mic" and "Mic " are three.
- A handle has up to 40 lower-case letters, digits, hyphens or underscores.
- A streamer can have 50 rigs, and so can the admin. A rig can have 20 helpers, 200 points, 1,000 connections and 100 scenes, and a scene can have 200 needs. One more gets 409.
- There's no rate limit, and no limit on the idempotency keys that are kept for a day.
- A streamer can make any account their helper without asking, and again after it leaves. The list of rigs doesn't say whose each is, and two can have the same name.
- The ids of points, connections and scenes are counted across all rigs, so gaps in them show how many others have added, but not who or what.
- The admin's token doesn't open anyone's rig. But the admin can replace anyone's token, and so get into any rig, which locks its streamer out.
- A build from before needs still starts on today's database, and can approve a scene whose needs are unmet.
- `GET /healthz` gets 200 even while the database is down.
