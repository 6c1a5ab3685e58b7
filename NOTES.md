# Notes

## Open questions
None.

## What must always hold
1. A scene is never approved while a private source can reach a broadcast, a guest can hear their own voice come back, or one of its needs is unmet.
2. An approval only counts for the routing that the streamer looked at.
3. A muted connection carries nothing.
4. A connection that can't be muted carries sound in every scene, so no scene and no fix ever mutes it.
5. A path's delay is the exact sum of its steps, in whole milliseconds.
6. With the delays of all the plans added, each voice that doesn't clash meets its picture by its own path, at every broadcast where it has one.
7. After a fix, nothing leaks, echoes or is unwanted, and each must-hear need that was met is still met. The answer is `no_fix` only when no set of the connections that can be muted would do that.
8. A fix lists every sound that it ends or leaves only as bleed, other than the faults.
9. A posted fix makes exactly the mutes that were sent, or none.
10. Only a rig's streamer and helpers can see or change it.

## Other rules
### Recording a rig
- A new connection is live in every scene until that scene mutes it.
- A point can't be deleted while it has connections. Deleting a connection deletes its mutes, and deleting a point deletes its needs.
- A need that can never be met is accepted, since a source's privacy can change later. It can cause a `no_fix`, so check the needs before rewiring.
- Only the reply to the `PATCH` has `unmuted_in`. If that's lost, only a retry with the same `Idempotency-Key` gets the list again.

### Reports and approvals
- It isn't a leak if a guest hears a private source, even a guest who's on air. A need can forbid it.
- Any source can be doubled, even music. Two paths with the same delay count, and so does sound that comes round a loop again.
- A plan lines up only one path of a doubled voice, and sets its `is_doubled`. Its other copies may come early or late.
- A voice that's `bleed_only` at a broadcast has no part in that plan. It gets no delay, doesn't hold the picture back, and clashes with no other plan. A delay of 0 ms does clash with any other delay.
- An approval lapses if the scene's live connections or their delays, a picture's delay or the scene's needs change, or if a point is added, deleted or has its privacy changed. Names, `can_mute` and muted connections don't count, but a mute that's lost by setting `can_mute` to `false` does.
- If the routing is put back exactly as it was approved, the approval counts again. A point or a live connection that's deleted and added again is a new one, so that doesn't put it back.
- A helper may make a private source public. The only sign of that in an approved scene's report is `lapsed`, as for any other change.

### Fixes
- A loop that a fault's sound can take on its way counts toward the 30 connections that a fix can search. Past 30 the answer is always `too_tangled`, even if there's no fix.
- An arrival that has no own path before a fix costs the fix nothing unless it's silenced.
- A posted fix gets 409 `changed` if it has the right ids in another order, or one of them twice. It also does if `can_mute` changes on any of the rig's connections during its search, and can then be sent again.

### Which refusal comes first
- A posted fix with no `mute` gets 400, before any 409 and before the 404 for a scene that isn't there.
- A new scene whose `muted` has a connection that isn't the rig's gets 400, before any 409 `cannot_mute`.
- Setting a need gets 404 if either point isn't the rig's, before any 400 for their kinds.
- Deleting a mute, a need or an approval that isn't there gets 404, even for a pair that could never have a need.

### Who can see what
- A streamer can make any account their helper without asking, and again after it leaves. Two rigs in a helper's list can have the same name, and only `GET /rigs/:rig/crew` shows whose each is.
- The ids of points, connections and scenes are counted across all rigs, so gaps in them show how many others have added, but not who or what.
- The admin's token doesn't open anyone's rig. But the admin can replace anyone's token, and so get into any rig, which locks its streamer out.
