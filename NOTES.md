# Notes

## Open questions
- **Should a loop or a doubled voice stop an approval too?** SPEC.md gives two reasons to refuse a scene, and these aren't among them. So they're reported, and the scene can still be approved.
- **May a helper approve a scene?** SPEC.md only says that the helper records things. So only the streamer approves.
- **Is it a leak if a guest hears a private source?** SPEC.md only forbids the broadcast, and a talkback to a guest is common. So it's listed among the sounds that arrive, and isn't a leak.

## What must always hold
1. A scene is never approved while a private source can reach the broadcast.
2. A scene is never approved while a guest can hear their own voice come back.
3. A muted connection carries nothing.
4. A path's delay is the exact sum of its steps, in whole milliseconds.
5. With the suggested delays added, each voice reaches the audience at the same moment as its picture.
6. An approval only counts for the routing that the streamer looked at.
7. Only a rig's streamer and helpers can see or change it.
