# Notes

## Open questions
- **Should a loop or a doubled voice stop an approval too?** SPEC.md gives two reasons to refuse a scene, and these aren't among them. So they're reported, and the scene can still be approved.
- **May a helper approve a scene?** SPEC.md only says that the helper records things. So only the streamer approves.
- **Is it a leak if a guest hears a private source?** SPEC.md only forbids the broadcast, and a talkback to a guest is common. So it's listed among the sounds that arrive, and isn't a leak, even if that guest is on air and might be listening on speakers.
- **Who gets an account?** SPEC.md doesn't say, so an admin hands them out. The admin can also replace anyone's token, and so get into any rig, which locks its streamer out.
- **Should a helper have to accept?** A streamer can make any account their helper without asking, and again after it leaves. That shows them which handles exist, and puts their rig in that account's list, where only its id tells it from one of the same name.
- **Should one account's use be limited?** SPEC.md gives no limit, so there's no rate limit, and none on the idempotency keys that are kept for a day. With 200 requests at once for paths in a very large rig, another streamer's report took up to 5 s in place of 0.06 s, and the server used 2.8 GB. With `STET_MEMORY=1G`, it took under 0.5 s.
- **Should names that look alike count as the same?** They're compared exactly, so a rig can have "Mic", "mic" and "Mic ", or a name made of an invisible character. Renaming doesn't end an approval, even if two points swap names.
- **Is it a secret how much other streamers have recorded?** SPEC.md doesn't say. The ids of points, connections and scenes are counted across all rigs, so gaps in them show how many others have added, but not who or what.
- **Should a voice that's only on air through another microphone be lined up?** That microphone's delay holds it too, so it can only be done if the voice has a slower camera of its own. It's listed as `bleed_only`, gets no delay even then, and doesn't hold the picture back.

## What must always hold
1. A scene is never approved while a private source can reach the broadcast.
2. A scene is never approved while a guest can hear their own voice come back.
3. A muted connection carries nothing.
4. A path's delay is the exact sum of its steps, in whole milliseconds.
5. With the suggested delays added, each voice reaches the audience at the same moment as its picture, unless the report lists it as `bleed_only`.
6. An approval only counts for the routing that the streamer looked at.
7. Only a rig's streamer and helpers can see or change it.

## Other rules
- A new connection is live in every scene until that scene mutes it.
- An approval lapses if the scene's live connections or any of their delays change, if a picture's delay changes, or if a point is added, deleted or has its privacy changed. Names and muted connections don't count.
- If the routing is put back exactly as it was approved, the approval counts again. A point or a live connection that's deleted and added again is a new one, so that doesn't put it back.
- Any source can be doubled, even music, and two paths with the same delay count. So does sound that comes round a loop again.
- A doubled voice is lined up by its own path alone, and marked `is_doubled`.
- A point can't be deleted while it has connections. Deleting a connection deletes its mutes.
- Unmuting a connection that isn't muted, or withdrawing an approval that isn't there, gets 404.
- A delay is 0 to 86,400,000 ms, which is a day.
- A name has up to 100 characters and isn't blank. No two points in a rig have the same name, and no two scenes do.
- A handle has up to 40 lower-case letters, digits, hyphens or underscores.
- A streamer can have 50 rigs, and so can the admin. A rig can have 20 helpers, 200 points, 1,000 connections and 100 scenes. One more gets 409.
- The admin's token doesn't open anyone's rig, though the admin can replace anyone's token.
