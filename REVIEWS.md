# Reviews

## 2027-01-07, at 262a837
**No bug found.**

### What was tried
All of it went through the running server, on Postgres.
- 1,200 generated rigs, with 14,400 changes to their mutes, marks, needs and delays, and approvals and fixes in between. After each, the report, a list of paths and the fix matched a separate model, which tries every set of mutes.
- 600 rounds in which a mark raced fixes, a mute, a new scene and an approval, across two copies of the server. No marked connection stayed muted, and no leaking scene stayed approved.
- A kill during 800 writes, then a restart, and each write again under its idempotency key. Each was saved once.
- A stranger, the admin, no token, and a removed helper's retry. None could see or change the rig.
- Odd names, nulls, wrong types, huge ids, bad cursors, and paging through 135 rigs whose names tie.
- Rigs at the quotas, with 200 needs in each scene, and tangles of 30 connections that were bred to slow the fix's search. None was slower than README.md says.

### For the owner to decide
README.md or NOTES.md allows each of these, but each could hurt a user. The rig in the first two is the one from the ticket on `can_mute`.

1. **A posted fix can take the microphone off air, when the fix that was shown silenced nothing.** Speakers must hear Team. `GET …/fix` mutes 4, with no `silences`. A helper marks 4. Posting the fingerprint that was shown gets 200, but mutes 5 and silences Mic > Stream. Only the reply says so, once it's done. The ticket keeps the mark out of the fingerprint, but the `POST` could also send the mutes that were shown, and get `changed` if they differ. Should it?
2. **A mark on the wrong connection erases its mutes in every scene, for good.** Three approved scenes mute 1 (Team > Monitor). A helper marks 1, and unmarks it at once. None of the three mutes anything now, and all are `blocked`. The reply to the mark is just the connection, and doesn't say which scenes lost a mute. Should the mark be refused while a scene mutes it, or its reply list those scenes? This is the open question in NOTES.md.
3. **Two broadcasts can ask for different delays on one voice, with no warning.** Mic > Desk takes 10 ms, Desk > Stream 10 ms, Desk > Recording 60 ms, and the picture 100 ms. Stream's plan delays Mic by 80 ms before it's mixed, and Recording's by 30 ms. Only one can be followed, which leaves the other broadcast 50 ms out. Rule 5 in NOTES.md makes no exception for that. Should the plans share one delay for each voice, or the report say that they clash?
4. **A voice that's lined up can still be heard first well before its picture.** Microphones A and B each reach Stream in 10 ms, and A bleeds into B in 3 ms. A's camera takes 200 ms, and the scene's picture 50 ms. The plan delays A by 190 ms and B by 40 ms. With those added, A is heard at 53 ms and again at 200 ms. Its `is_doubled` is true, but the plan doesn't say that a copy will come 147 ms early. Should it?
