# Reviews
The owner has settled all of the questions below. README.md and NOTES.md say what holds today.

## 2027-01-07, at 262a837
**No bug found.**

### What was tried
All of it went through the running server, on Postgres.
- 1,200 generated rigs, with 14,400 changes to their mutes, marks, needs and delays, and approvals and fixes in between. After each, the report, a list of paths and the fix matched a separate model, which tries every set of mutes.
- 600 rounds in which a mark raced fixes, a mute, a new scene and an approval, across two copies of the server. No marked connection stayed muted, and no leaking scene stayed approved.
- A kill during 800 writes, then a restart, and each write again under its idempotency key. Each was saved once.
- A stranger, the admin, no token, and a removed helper's retry. None could see or change the rig.
- Odd names, nulls, wrong types, huge ids, bad cursors, and paging through 135 rigs whose names tie.
- Rigs at the quotas, with 200 needs in each scene, and tangles of 30 connections that were bred to slow the fix's search. None was slower than README.md says.

### For the owner to decide
README.md or NOTES.md allows each of these, but each could hurt a user. The rig in the first two is the one from the ticket on `can_mute`.

1. **A posted fix can take the microphone off air, when the fix that was shown silenced nothing.** Speakers must hear Team. `GET …/fix` mutes 4, with no `silences`. A helper marks 4. Posting the fingerprint that was shown gets 200, but mutes 5 and silences Mic > Stream. Only the reply says so, once it's done. The ticket keeps the mark out of the fingerprint, but the `POST` could also send the mutes that were shown, and get `changed` if they differ. Should it?
2. **A mark on the wrong connection erases its mutes in every scene, for good.** Three approved scenes mute 1 (Team > Monitor). A helper marks 1, and unmarks it at once. None of the three mutes anything now, and all are `blocked`. The reply to the mark is just the connection, and doesn't say which scenes lost a mute. Should the mark be refused while a scene mutes it, or its reply list those scenes? This is the open question in NOTES.md.
3. **Two broadcasts can ask for different delays on one voice, with no warning.** Mic > Desk takes 10 ms, Desk > Stream 10 ms, Desk > Recording 60 ms, and the picture 100 ms. Stream's plan delays Mic by 80 ms before it's mixed, and Recording's by 30 ms. Only one can be followed, which leaves the other broadcast 50 ms out. Rule 5 in NOTES.md makes no exception for that. Should the plans share one delay for each voice, or the report say that they clash?
4. **A voice that's lined up can still be heard first well before its picture.** Microphones A and B each reach Stream in 10 ms, and A bleeds into B in 3 ms. A's camera takes 200 ms, and the scene's picture 50 ms. The plan delays A by 190 ms and B by 40 ms. With those added, A is heard at 53 ms and again at 200 ms. Its `is_doubled` is true, but the plan doesn't say that a copy will come 147 ms early. Should it?

## 2027-01-07, at c154988
**No bug found.** This review looked where the one above didn't.

### What was tried
All of it went through the running server, on Postgres.
- 1,500 generated scenes with 20 to 32 connections on their faults' paths, of which 20 could be muted. Each fix's mutes (747), `no_fix` (509) and `too_tangled` (244) matched a separate model, which tries every set of mutes.
- Upgrades from 7cd678d to 7a48a8c to this build, while the oldest copy went on serving. All 180 scenes kept their mutes, fingerprints and statuses, and no request failed.
- A database that dropped connections at random, was down, or hung, and a copy of the server that was frozen during writes. Callers waited or got 503, and each retried write was saved once.
- 400 rounds, across two copies, in which deleting a rig, scene, point or connection, or making a source private, raced other reads and writes. There was no 5xx, and no change of privacy was lost. The quotas on rigs and helpers held too.
- Up to 64 callers at once on the slowest routes of a rig at the quotas, with `STET_MEMORY=1G`. Another streamer's requests all succeeded, within 0.6 s. Deleting that rig took 0.35 s.
- Odd `PATCH` bodies, reused idempotency keys, and writes whose body arrived after their sender had lost access. A removed helper's got 404. A replaced token's was still saved for about 2 s, and after that got 503.

### For the owner to decide
Nothing in SPEC.md, README.md or NOTES.md clearly rules these out, but each could hurt a user. The worst is first.

1. **A fix can cut a voice's only real feed, and say that it silences nothing.** Team (private) and Cohost go into Bus, which goes to Headphones and to Stream. Host goes to Stream, and Cohost bleeds into Host by a connection that can't be muted. Stream must hear Cohost. The fix mutes Bus > Stream, with no `silences`, and the scene can then be approved. But the audience now hears Cohost only across the room, and the one sign is `bleed_only` in the next report. Muting Team > Bus would have kept the feed, and only cost Team > Headphones. Should a fix count the loss of a voice's own path, or at least list it?
2. **A leak through a guest's speakers isn't found, even if it's recorded.** The connections are Team (private) > Guest > Guest's speakers > Guest's microphone > Stream. There are no `leaks`, and the scene can be approved, since a guest passes nothing on. README.md says that, but it also says that speakers which bleed into a microphone are "a connection like any other". Should a guest have a way to say that they're on speakers, or README.md say how to record it?
3. **`no_fix` says to rewire, when the cause is an old need.** Music > Stream is the only connection, and Stream must hear Music. Music is then made private, and leaks. The fix gets "No set of mutes would do, so rewire the rig", though no wiring could help. The report has no `missing`, and neither reply names the need. Once that's deleted, the fix is one mute. The ticket accepts such a need, but should the refusal name it?
4. **A helper can put a private source on air, and the report doesn't show what changed.** In the ticket's rig, the scene mutes 1 and is approved. A helper sets Team's `is_private` to `false`, and unmutes 1. The scene is `lapsed`, with no leaks, just as if a delay had been edited, and the streamer's next approval succeeds. Should only the streamer make a source public, or a lapsed report say what changed?
5. **An older build on the same database approves a scene with an unmet need.** A build from before needs (7cd678d) still starts on today's database, with only a line in its log. Given a scene with an unwanted sound, it accepted an approval and said `approved`, while this build said `blocked`. That could happen in a rollback, or with a copy that wasn't upgraded. Should such a build be kept from starting?
6. **A stranger's rig can pass for your own.** A stranger gives a rig the same name as Ann's, and adds Ann as a helper, which needs no consent. Her `GET /rigs` shows the two alike but for their random ids, with no role or streamer. Whatever she records in the wrong one is the stranger's to read. Should the list say whose each rig is?
7. **`GET /healthz` gets 200 while the database is down or hung,** and reports get 503. So a monitor that watches it won't notice. Should it ask the database?
