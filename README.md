# Emergency Alert Deduplicator
The same emergency warning often arrives several times: from several broadcasters, as an update, or as a stronger warning for an overlapping area. This server merges them, so that signs, sirens and phone gateways show each hazard once. Broadcasters send it alerts over UDP, and displays get the merged feed over TCP. Operators can ask what's active, why an alert was dropped, and which displays it reached.

An alert is *active* from its issue time until its expiry, and the server *holds* it from its arrival until then. It's *superseded*, and kept out of the feed, for as long as one stronger active alert for the same hazard covers all of its area. A higher revision with the same ID replaces it.

## Try it
Build the server and start it:

    stet build
    tmp/main --udp 127.0.0.1:7000 --tcp 127.0.0.1:7001 --data data

In another bash, send a flood warning for a valley, and a weaker one for a town inside it. Then subscribe as a gateway, which only gets the first.

    times='2020-01-01T00:00:00Z 2090-01-01T00:00:00Z'
    exec 3<> /dev/udp/127.0.0.1/7000 4<> /dev/tcp/127.0.0.1/7001
    echo "ALERT valley 1 5 flood $times 0,0 100,0 100,100 0,100" >&3
    head -n 1 <&3   # OK valley 1 forwarded
    echo "ALERT town 1 2 flood $times 10,10 20,10 15,20" >&3
    head -n 1 <&3   # OK town 1 superseded by valley 1
    echo SUBSCRIBE >&4
    head -n 2 <&4   # OK 1, and then ALERT valley 1 5 flood …

## The protocol
### Broadcasters
Each datagram is one alert. One that doesn't begin with `ALERT` and a space gets no reply.

    ALERT id revision priority hazard issued expires x,y x,y x,y …

The ID and the hazard are 1 to 128 visible ASCII characters. The revision and the priority are whole numbers from 0, and a higher priority is stronger. Times are RFC 3339, to the microsecond. The polygon has 3 to 256 corners with signed 32-bit coordinates. It may be concave, but mustn't cross or touch itself. To cancel an alert, send a higher revision that's issued now and has already expired.

| Reply | Meaning |
|-|-|
| `OK id revision verdict` | The verdict is `forwarded`, `waiting` (for its issue time), `superseded by id revision`, `expired`, `duplicate` or `stale` (a higher revision has taken over). |
| `ERR field` | That field is malformed, as in `ERR polygon`. `ERR fields` means that there are too few, or that a byte isn't UTF-8. |
| `ERR full id revision` | 2,000 alerts are already active or waiting, or this one would wait and 1,000 already do. Updates to those that take effect at once are still accepted. |
| `ERR down id revision` | It may not have been saved, since the disk is failing or memory is short. |

An alert is on disk before it's forwarded, and in the feed before it gets `OK`. It's always safe to send one again, so do that after `ERR full`, `ERR down` or no reply.

### Displays and operators
A request is one line, and its reply is `OK n` and then n lines. After any `ERR`, the connection is closed.

| Request | Its lines |
|-|-|
| `SUBSCRIBE x,y` | A sign or a siren gets an `ALERT` line for the strongest active alert of each hazard at that point. |
| `SUBSCRIBE` | A gateway gets an `ALERT` line for each active alert that isn't superseded. Where those overlap, it should show the strongest. |
| `DISPLAY name x,y` and `DISPLAY name` | A [named display](#named-displays) gets the same alerts as those two. |
| `ACTIVE` | Each active alert has `id revision priority hazard issued expires`, and then `forwarded` or `superseded by id revision`. |
| `ACTIVE x,y` | Those at that point have the same, ending in `shown` or `suppressed by id revision`. |
| `WHY id` | That ID's latest 100 decisions have `time revision verdict`, oldest first. A revision that was updated is `replaced`. |
| `DISPLAYS` | Each name, in byte order, has `name place state count`. The place is `x,y` or `gateway`. The count is of the alerts that it should show now but hasn't acknowledged. |
| `REACH id` | Each name that should show that alert now, connected or not, has `name revision acked` or `name revision unacked`, in byte order. |
| `FORGET name` | There are none. It removes an offline name and its acknowledgments for good. A connected name gets `ERR online`. After `ERR down`, send it again. |

After `SUBSCRIBE`, a display sends nothing more. Each change comes as `UPDATE n` and then n lines, which it should apply together:
- `CLEAR id revision` says to stop showing an alert.
- `ALERT …`, as a broadcaster writes it, says to show one that's new on this connection. So a gateway that reconnects should compare IDs and revisions before it calls anyone again.
- `RESUME …`, with the same fields, says to show one again, as when a stronger one has ended.

### Named displays
A display that has a name acknowledges its alerts, so it doesn't take them as new after a restart. A name has the form of an ID. The server saves up to 1,000 names, and another gets `ERR full`. Batches are numbered from 1 on each connection, as in `OK n 1` and then `UPDATE n 2`.

- **Acknowledging.** Once it has applied batch k, it sends `ACK k`, which covers every `ALERT` and `RESUME` in batches 1 to k. That takes effect within a second, even in the middle of a batch. When it's on disk, `SAVED k` comes between batches, and one may answer several by the highest number. An `ACK` that an earlier one covers is ignored. A number that no batch has had, or any other line, gets `ERR request`.
- **Reconnecting.** An acknowledged revision comes as `RESUME` on any later connection under that name. Any other comes as `ALERT`, the first time on each connection.
- **Taking over and moving.** A new connection under a connected name takes over, and the old one gets `ERR replaced`. A name that connects at a different place from last time starts with nothing acknowledged. Being a gateway counts as a place.
- **Heartbeats.** After ten seconds without a batch, it gets `UPDATE 0 k`, to acknowledge like any other. It's `silent`, though still fed, while no `ACK` covers a batch that was sent on this connection at least 30 seconds ago. Otherwise it's `online`, or `offline` if it isn't connected. Setting the clock doesn't affect these delays.

### Drills
An alert whose ID begins with `drill:`, in any case, is a drill, even if an older build saved it. Any other is *real*. A drill is like any alert, except in these ways:
- A gateway is sent nothing about it, and `DISPLAYS` and `REACH` leave it out for gateways. So `forwarded` doesn't mean that any display got it.
- It never supersedes a real alert, though either kind can supersede a drill.
- On a sign or a siren, a real alert outranks every drill of its hazard, whatever their priorities. `ACTIVE x,y` agrees with the sign.

Drills share the limits, so enough of them can give a real alert `ERR full`.

## Running a server
**There's no sign-in,** so keep both ports on a network that you trust. Whoever can reach them can raise or cancel any alert, and take over, move or forget any display's name.

**The log** goes to standard error, and has each decision on an alert and each change in a named display's state. The server exits with code 0 on SIGTERM, 2 for a bad option, 3 if its data is in use, 4 if that's damaged, and 1 for any other failure.

**Open files.** 1,000 displays need 1,420 open files, and operators need more, so set `ulimit -n 2048`. With 1,024, only 704 connections are let in, and the rest get `ERR full`.

**Memory.** Add up these three:
- Every ID is remembered for good. A million take about 300 MB if each is sent once, 1.7 GB with five revisions that are each sent twice, and 12 GB with 100 decisions each. Once memory runs short, every alert is refused until the limit is raised, even an update or a cancellation.
- 2,000 nested alerts need 256 MB. With less, some get `ERR down` or no reply.
- Under 2,000 alerts, 1,000 named signs take about 200 MB, though the limit has to be 512 MB for that many connections to be let in. 1,000 displays that each show them all take 600 MB, so allow 1 GB for those. With less, some are disconnected.

**Upgrading.** Stop the old build with SIGTERM, on a working disk, and then start the new one. After a crash or a kill, a newer build exits with code 2, so start and stop the old one first. Or set `DATA_NEW_RULES=1` for one start, which runs the latest commands again by the new rules, so `WHY` may differ from what broadcasters were told. An older build may not open what a newer one has saved.

### If the disk fails
No error from the disk ends a running server. Displays stay connected, new ones can connect, confirmed alerts start, expire and resume on time, and `ACTIVE`, `DISPLAYS` and `REACH` answer. New alerts and whatever else needs the disk get `ERR down` or wait, and work again once it does.

- The server won't start while syncs fail, so don't restart it then.
- A disk that's slow or hangs may hold up the feed until it answers. Named displays can tell by the missing heartbeats.
- `WHY` and the log catch up once the disk works, unless the server stops first. Catching up on 3,000 changes holds up the feed for under a second.
- An alert that was saved just as the disk failed gets `ERR down` or a late reply, and reaches the displays once the disk works. `WHY` dates its effects from its arrival, and may have a verdict twice. The log may miss those effects, as it may miss a decision that's saved just as the server is killed.

### If the clock is wrong
The server notices within a second that its clock has been set, and is up to date within five, but for the inputs under [Speed](#speed). It can't know which reading was right, so it follows two rules, which outlast a restart.
- **An expired alert is kept,** even one that arrived expired. If the clock is put back, it stands as its times say, and needn't be sent again. But it's only kept while there's room among the 2,000. When that's needed, the one with the earliest expiry goes for good, and a copy of it is still `duplicate`.
- **A revision that has replaced a lower one counts as issued,** whatever the clock says later. So setting the clock back doesn't undo an update or a cancellation, even a scheduled one that a jump ahead brought on early. But if the server stops before it can save that, a restart goes by the clock alone.

### Speed
| Work | Time |
|-|-|
| An ordinary alert, with 2,000 held | 1 ms |
| An alert that's nested with 1,000 different polygons of 256 corners | 0.25 s, while the feed waits |
| An alert, when 1,000 drills each cover 1,000 real ones | 0.06 s |
| Reaching 1,000 named displays with a new alert | 0.05 s, or up to 0.5 s with 2,000 held |
| Sending 2,000 alerts to each of 1,000 displays that connect at once | 9 s, which can hold up a new alert |
| `DISPLAYS` or `REACH`, which the feed doesn't wait for | 0.1 s, or up to 4 s with 1,000 signs and 2,000 large areas |
| Bringing back 2,000 large alerts when the clock is put back | Up to 3.5 s, while the feed waits |

**Two kinds of input can stop the feed for minutes** once the clock has brought them back. Both need many large polygons for one hazard, with different outlines and priorities. A request that waits over ten seconds for such work may be reset with no `ERR`.
- Active alerts nearly cover each other, and only differ near the ends of their borders. 200 take 11 s, and 2,000 would take 20 minutes.
- Active alerts that aren't superseded lie under stronger ones that are still waiting. 100 of each take 4 s, and 1,000 of each would take 7 minutes.

## What's proved
`stet prove` proves these rules for every input. It doesn't cover the code that feeds them or sends their answers, and takes it that saved data is read back as it was written.

**Alerts**
- The tests for whether a polygon covers another, or has a point, are exact and can't overflow. src/plane.stet defines both. A list of 3 to 256 corners is taken as it is if it doesn't cross or touch itself, and no alert's polygon does.
- An alert is active exactly from when it counts as issued until it expires or a higher revision counts as issued. Once the server has saved that a revision was replaced, it never comes back, whatever the clock says.
- An active alert is superseded exactly when it lies wholly within one active, higher-priority alert for the same hazard. For a real alert, that one has to be real too. A superseded alert always lies within a stronger one that's forwarded.
- An ID and revision is accepted at most once, and not after a higher revision has taken over. Any other alert is accepted while the limits leave room, and gets a true verdict.
- No accepted alert is lost, unless it's replaced, or room is needed and it's the expired one with the earliest expiry.

**Displays**
- A sign or a siren is given one alert for each hazard that's active at its point. That's a strongest real one, or else a strongest drill.
- A gateway is given exactly the active, real alerts that aren't superseded, and no update for it mentions a drill.
- An update is exactly the difference between what a display shows and what it should show, whatever it has acknowledged.
- An alert comes as `RESUME` exactly if it's acknowledged, or was already sent on that connection. An `ACK` covers each `ALERT` up to its batch whose alert is still held, and none from a later batch.
- An acknowledgment only counts once it's reported saved. The saved data has it for as long as its alert is held, or kept as expired, but has none from before a name last moved or was forgotten.
- A name is refused exactly if it's new and there are 1,000, and `FORGET` exactly if it's connected.
- The feed's next planned wake-up passes over no issue time and no expiry. Whatever it finds changed is recorded, and kept until that's reported saved.

When saved data is read, it's checked that each polygon is simple, and that no alert is held twice, or at or below a revision that has ended. Which alerts cover which is saved, and isn't worked out again.

## What's only tested
`stet test --scripts` runs the whole server against plain models, through kills, power failures, failing disks and changes of the clock. The scripts in slow/ run the largest sizes. These rest on the tests alone:
- The protocol is read and written rightly, and the answers to operators and the lines of the log are right.
- The limits on alerts are 2,000 and 1,000, and the even-odd rule gives the inside that you'd expect.
- The right word is chosen of `duplicate` and `stale`, and of `expired` and `replaced`, and the right one of two equally strong alerts is shown.
- A confirmed alert is in the feed, and changes reach the displays on time, even beside a stuck display.
- The feed notices when the clock is set, and has each replaced revision saved. A connection still knows an alert that comes back.
- A named display's batches go by its own acknowledgments, and an `ACK` takes effect in time, unless its connection has been replaced. Heartbeats and states are as described.
- Whatever gets `OK` or `SAVED` is on disk, and survives a crash, a power failure or memory that fills up.
- The server outlasts a failing disk as described, and `WHY` and the log get each change once and in order.
- Data from older builds opens, and follows today's rules.

Nothing is proved about speed or memory.

## More
NOTES.md has the rules that must always hold, and the finer ones that this page leaves out. ARCHITECTURE.md says how the code fits together.
