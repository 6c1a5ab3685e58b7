# Stream Audio Paths

This HTTP service checks a streamer's audio routing before they go live. The streamer and their helpers record what's connected to what, and what each scene mutes. The service then follows every source to the headphones, the guests and the audience.

For each scene, it reports private sound that *leaks* to a broadcast, guests who hear an *echo* of their own voice, feedback loops and doubled voices. It works out the delays that line up each voice with the picture. You can also set *needs*, which say who must hear what, and who must not. A scene with a leak, an echo or an unmet need can't be approved, and the service can find the mutes that *fix* it.

The service only knows what's recorded. It doesn't listen to the real sound.

## Running it
You need Stet, and Postgres 14 or later. These commands make up a token for the admin, and serve at http://127.0.0.1:8080 on a development database, which keeps its data between runs:

    export ADMIN_TOKEN=$(openssl rand -hex 16)
    echo "export ADMIN_TOKEN=$ADMIN_TOKEN"
    stet run

## Checking and fixing a first scene
Leave the server running, open a second bash shell, and paste the `export` line that was printed above. Then run this, which needs curl, openssl and Python 3. It makes a new account each time, so it also works on a database that's been used.

```sh
call() { curl -sS -w '\n' -X "$1" "127.0.0.1:${PORT:-8080}$2" -H "Authorization: Bearer $TOKEN" ${3:+--json "$3"}; }
field() { python3 -c "import json, sys; print(json.load(sys.stdin)['$1'])"; }
add() { call POST "$1" "$2" | field id; }

# The admin adds an account for the streamer, who adds a rig.
TOKEN=$ADMIN_TOKEN
TOKEN=$(call POST /accounts "{\"handle\": \"ann-$(openssl rand -hex 4)\"}" | field token)
RIG=/rigs/$(add /rigs '{"name": "Studio"}')

# A microphone and a private team call both go through a desk to the stream.
MIC=$(add $RIG/points '{"name": "Mic", "kind": "microphone", "is_private": false}')
TEAM=$(add $RIG/points '{"name": "Team call", "kind": "playback", "is_private": true}')
DESK=$(add $RIG/points '{"name": "Desk", "kind": "mixer"}')
STREAM=$(add $RIG/points '{"name": "Stream", "kind": "broadcast"}')
call POST $RIG/connections "{\"from\": $MIC, \"to\": $DESK, \"delay_ms\": 5}"
call POST $RIG/connections "{\"from\": $TEAM, \"to\": $DESK, \"delay_ms\": 2}"
call POST $RIG/connections "{\"from\": $DESK, \"to\": $STREAM, \"delay_ms\": 30}"
SCENE=$RIG/scenes/$(add $RIG/scenes '{"name": "Live", "picture_delay_ms": 120}')

# The scene is blocked, because the team call leaks.
call GET $SCENE/report | field status

# The stream must hear the microphone, so no fix may take that off air.
call PUT $SCENE/needs/$MIC/$STREAM '{"heard": true}'

# The fix mutes the connection from the team call. Posting it makes that mute.
FIX=$(call GET $SCENE/fix)
call POST $SCENE/fix "{\"fingerprint\": \"$(echo "$FIX" | field fingerprint)\", \"mute\": $(echo "$FIX" | field mute)}"

# The scene is now ready. Its report says to delay the microphone by 85 ms, to meet the picture.
REPORT=$(call GET $SCENE/report)
echo "$REPORT" | field status
echo "$REPORT" | field lip_sync

# The streamer approves the routing in that report, by sending its fingerprint.
call PUT $SCENE/approval "{\"fingerprint\": \"$(echo "$REPORT" | field fingerprint)\"}"
call GET $SCENE/report | field status
```

The status goes from `blocked` to `ready`, and then to `approved`.

## Describing a rig
A *rig* is one streamer's whole setup. It has *points*, joined by one-way *connections* that each have a `delay_ms`. A *scene* mutes some of the connections, and has a `picture_delay_ms`, which is how long its picture takes to reach the broadcast.

If a connection has no mute button, like the air between speakers and a microphone, set its `can_mute` to `false`. It then carries sound in every scene, so any scene that muted it stops doing so. The reply's `unmuted_in` lists those scenes. Setting `can_mute` back to `true` doesn't bring their mutes back, so keep that list if you might want them. Muting a connection that can't be muted, or adding a scene that does, gets 409 `cannot_mute`.

A scene also shows its `needs`. Each says that the listener `to` must hear the source `from`, or must not, according to `heard`.

| A point's `kind` | What it is |
|-|-|
| `microphone` | A voice |
| `playback` | Any other source, such as music, a game or alerts |
| `guest` | Someone on a call. Connections from it carry their voice, and connections to it carry what they hear |
| `mixer` | A mixer, a bus, a capture card or a virtual cable. Use a point for each separate mix |
| `headphones` | Headphones or speakers |
| `broadcast` | What an audience hears. There may be several |

The first three are sources, and have to say whether they're private (`is_private`). A microphone or a guest with a camera of its own can have its own `picture_delay_ms`. Every point passes on what reaches it, except a guest. So if your own speakers bleed into your microphone, connect the one to the other.

### A guest on speakers
**A connection from a guest carries only their voice, and never what they hear.** So if you record Team > Bo > Bo's speakers > Bo's mic > Stream, no leak is found and the scene can be approved, though Team is really on air. Another guest's echo through those speakers is missed too.

To find both, add Bo's speakers (`headphones`) and Bo's mic (a `microphone`), and connect the rest of the rig to those in place of Bo:

| Connections | `can_mute` |
|-|-|
| All that Bo is sent goes to his speakers, as in Team > Bo's speakers and Cy > Bo's speakers | As it really is |
| All who hear Bo get it from his microphone, as in Bo's mic > Stream and Bo's mic > Cy | As it really is |
| Bo's speakers > Bo, Bo's speakers > Bo's mic and Bo > Bo's mic, which are the air in his room | `false` |

Bo has no other connections. Team then leaks by Team > Bo's speakers > Bo's mic > Stream, and the guest Cy has an echo by Cy > Bo's speakers > Bo's mic > Cy.

Bo's voice now enters a microphone, so a lip-sync plan lists him as `bleed_only` and lines up Bo's mic in his place. If he has a camera of his own, give its `picture_delay_ms` to Bo's mic.

## A scene's report
| Field | What it has |
|-|-|
| `status` | `blocked` if there's a leak, an echo, or an unwanted or missing sound. Otherwise `approved`, `lapsed` if the routing or the needs have changed since it was approved, or `ready` |
| `fingerprint` | What to send to approve this routing |
| `leaks` | For each private source that's on air, its earliest path to a broadcast |
| `echoes` | For each guest who hears themselves, the earliest path that brings their voice back |
| `unwanted` | For each pair that must not be heard but is, its earliest path |
| `missing` | The `from` and `to` of each pair that must be heard but isn't |
| `loops` | Enough feedback loops to pass through every point that's on one |
| `arrivals` | For each source and each listener who hears it, the `delay_ms` of the earliest path, and the `again_ms` of the next if there is one |
| `doubled` | The arrivals that come by more than one path |
| `lip_sync` | For each broadcast, the `delay_picture_ms` to add to all of its pictures, the `delay_voice_ms` to add to each voice before it's mixed, and the voices that are `bleed_only` |
| `clashing_voices` | The id of each voice to which two plans give different `delay_voice_ms`, in rising order |

A loop or a doubled voice is reported, but doesn't stop an approval.

A path has its `from` and `to` points, its `steps`, which are connections, and its `delay_ms`.

A source's *own path* to a listener is one that enters no microphone. Any other is *bleed*.

A microphone's delay also holds whatever bleeds into it. So a voice is lined up by its earliest own path. A voice that's on air with no such path, like a guest who's only played on your speakers, is `bleed_only` and isn't lined up.

Each broadcast's plan is worked out by itself, as if no other plan's delays were added. But a voice is delayed before it's mixed, so it can only have one delay. **The plans can't all be followed for a voice in `clashing_voices`:** whichever delay you give it, it's out of step at some broadcast. A clash doesn't stop an approval. Give each other voice its delay once, however many plans have it.

## A scene's fix
A fix ends every leak, echo and unwanted sound, and keeps each must-hear need that's met now. It only mutes connections that can be muted. It never unmutes, so what's missing stays missing, and it doesn't aim at loops or doubling. A sound that no need asks for may be silenced, so set the needs first. Bleed meets a must-hear need, so even a needed sound may lose its own path.

| Field | What it has |
|-|-|
| `fingerprint` | The scene's, before the fix |
| `mute` | The ids of the live connections to mute, in rising order |
| `silences` | The `from` and `to` of each arrival that this would end, other than the faults themselves |
| `bleed_only` | The `from` and `to` of each arrival that has an own path now, and would still be heard but have none |

Of all such sets, it's the one with the fewest arrivals at broadcasts in `silences` and `bleed_only` together, then the fewest elsewhere, then the fewest mutes, then the lower id where the lists first differ.

If no set would do, the reply is 409 `no_fix`, and the rig needs rewiring. If more than 30 live connections lie on paths of leaks, echoes and unwanted sounds, counting those that can't be muted, it's 409 `too_tangled`, so mute some by hand first.

Posting a fix's `fingerprint` and `mute`, as they were shown, makes all of its mutes at once, in that scene alone. If the scene's fix no longer has exactly that list, as can happen when `can_mute` changes, the reply is 409 `changed`. Posting records no approval, and a refusal mutes nothing.

Needs, `unwanted`, `missing`, and a fix's `silences` and `bleed_only` are listed in order of `from`, and then `to`.

## Routes
Send a token as `Authorization: Bearer …`. A rig's streamer and helpers may call all of its routes, except where this says otherwise, and anyone else gets 404. A page has `items`, and a `next` to send as `?after=`. A write to a rig that's retried with the same `Idempotency-Key` header is done once.

| Route | Body, and who may call it |
|-|-|
| `POST /accounts` | `handle`. The admin only. Returns the account's `token` |
| `POST /accounts/:handle/token` | The admin only. Replaces the token |
| `GET`, `POST /rigs` | `name`. Whoever adds a rig is its streamer. The list is in pages |
| `GET`, `PATCH`, `DELETE /rigs/:rig` | `name`. Only the streamer changes or deletes it |
| `GET /rigs/:rig/crew` | |
| `PUT`, `DELETE /rigs/:rig/helpers/:handle` | The streamer only, but a helper may leave |
| `GET`, `POST /rigs/:rig/points` | `name`, `kind`, `is_private`, `picture_delay_ms` |
| `PATCH`, `DELETE /rigs/:rig/points/:id` | Any of those but `kind` |
| `GET`, `POST /rigs/:rig/connections` | `from`, `to`, `delay_ms`, and optionally `can_mute`, which is `true` if it's left out |
| `PATCH`, `DELETE /rigs/:rig/connections/:id` | `delay_ms`, `can_mute` or both. A `PATCH` replies with the connection and `unmuted_in`, the ids of the scenes that it took a mute from, in rising order |
| `GET`, `POST /rigs/:rig/scenes` | `name`, `picture_delay_ms`, and optionally `muted`, a list of connections |
| `GET`, `PATCH`, `DELETE /rigs/:rig/scenes/:id` | `name`, `picture_delay_ms` |
| `PUT`, `DELETE /rigs/:rig/scenes/:id/mutes/:connection` | |
| `PUT`, `DELETE /rigs/:rig/scenes/:id/needs/:from/:to` | `heard`. `from` has to be a source, and `to` another point that's a listener |
| `GET /rigs/:rig/scenes/:id/report` | |
| `GET /rigs/:rig/scenes/:id/paths?from=1&to=4` | The ten earliest `paths` between two points, and `has_more` |
| `GET`, `POST /rigs/:rig/scenes/:id/fix` | `fingerprint`, `mute`. `POST` makes the mutes, and replies as `GET` would have. A refusal is a 409 whose `code` is `changed` for another fingerprint, or else `no_fix` or `too_tangled`, or else `changed` for other mutes |
| `PUT`, `DELETE /rigs/:rig/scenes/:id/approval` | `fingerprint`. The streamer only. A refusal is a 409 whose `code` is the first that applies of `leak`, `echo`, `unwanted`, `missing` and `changed` |
| `GET /rigs/:rig/report` | Every scene's status and how many faults it has, in pages of 20 |
| `GET /healthz` | Anyone |

## Deploying it
`stet release` writes a build to out/, which takes `DATABASE_URL`, `ADMIN_TOKEN`, and optionally `HOST`, `PORT` and `HOSTS` (the names that it answers to). Several copies can share one database. Outside a container, also set `STET_MEMORY`, as in `STET_MEMORY=1G`, or a flood of requests can use the whole machine's memory.

`GET /healthz` only shows that the server is up, so it gets 200 even while the database is down. Don't run a build from before scenes had needs on today's database, since it will start, and can approve a scene whose needs are unmet.

## Limits
- A streamer can have 50 rigs, and so can the admin. A rig can have 20 helpers, 200 points, 1,000 connections and 100 scenes, and a scene can have 200 needs. One more gets 409.
- A delay is 0 to 86,400,000 ms, which is a day.
- A name has up to 100 characters and isn't blank. No two points in a rig have the same name, and no two scenes do. Names are compared exactly, so "Mic", "mic" and "Mic " are three.
- A handle has up to 40 lower-case letters, digits, hyphens or underscores.
- A fix has to come within 5 s, even in a rig at these quotas.
- There's no rate limit, and no limit on the idempotency keys that are kept for a day.

## What's proved, and what's tested
A streamer relies on these promises:

1. **A scene with a leak, an echo or an unmet need is never approved.** It's proved that an approval is only saved for a scene that was read in the same transaction, and had none of those. It's also proved that a report says `blocked` in exactly those cases.
2. **An approval only counts for the routing that you looked at.** It's proved that an approval is only saved with the fingerprint that you sent, and that a scene is only `approved` while it has that fingerprint. It's also proved that the fingerprint changes exactly when the points, live connections, needs or picture delays do, barring a collision of SHA-256.
3. **Every path that's shown is real.** It's proved that it takes no muted connection, and that its delay is the exact sum of its steps.
4. **A lip-sync plan lines up the voices.** It's proved that its delays add up so that each voice's own path meets its picture, at every broadcast unless that voice clashes. That they still do once they're really added to the rig is only tested.
5. **A fix ends every leak, echo and unwanted sound, and keeps each must-hear need that's met.** This is checked on every call, by tracing the scene again with the fix's mutes. It's proved that a fix lists every other sound that it silences or leaves as bleed. That it's the best fix is only tested.
6. **Posting a fix makes just the mutes that you sent.** It's proved that it only goes ahead with that very list, and only if the scene still has the fingerprint that you sent. Saving the mutes is only tested.
7. **A connection that can't be muted is live in every scene.** The database checks this on every write, and it's proved that a fix never mutes one.
8. **Only your crew can reach your rig, and only you can approve its scenes.** This is only tested, on every route of a rig.

A proof here holds for any rows that the database returns, in any call that returns. It doesn't see what a SQL statement does, or how an answer becomes JSON. **So each promise also rests on reading the right rows and replying with what was worked out, which is only tested.** For reports, generated changes go to both the server and a plain model, and the two are compared after each. The routes for paths and fixes are tested by examples.

### Also proved
- A scene that isn't blocked can be approved with its current fingerprint, and a refusal gives the first reason that applies. A scene's status never comes from another scene's approval.
- A report's leaks, echoes, unwanted and missing sounds, arrivals, doubled sounds and clashing voices are just those that are described above, with none left out or listed twice. Its loops pass through every point that's on one.
- The paths between two points are the earliest ten, or all of them if there are fewer, and `has_more` is true exactly when one is left out.
- Each broadcast has one plan, in which each voice that reaches it is either timed or `bleed_only`. No delay is negative, and the picture waits no longer than it has to.
- The answer is `no_fix` only if no set of the connections that can be muted would do, and `too_tangled` only if more than 30 live connections lie on the faults' paths.

### Also checked as it runs
The database checks the quotas, and that connections, mutes, needs and approvals stay within their rig. The server checks that it has read points, connections and needs in order of id, which the proofs rely on.

### Also only tested
- The search for a fix ends, and finds the best one. Generated scenes of up to 11 connections are compared with a model that tries every set of mutes.
- Setting `can_mute` to `false` deletes a connection's mutes and lists those scenes, and `can_mute` otherwise changes no report.
- A guest on speakers who's recorded as above has the leak and the echoes found.
- The counts in a rig's report and the order of the lists of pairs are right, and three known fingerprints are the same in every release.
- Retries, a restart and callers who race get the right answers.
- What's in your rig changes no reply to another streamer. That leaves out how long a reply takes, and gaps in ids (NOTES.md).
- Rigs at the quotas work, through the built server. The hardest that we tried by hand, a ring of 199 microphones, takes about 0.4 s for one scene's report, and 7 s for a page of the rig's. The hardest fix that we could build takes about 1 s, or 4 s in a development build such as `stet run`'s.
