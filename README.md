# Emergency Alert Deduplicator
Broadcasters send emergency alerts over UDP, and displays get a merged feed over TCP, so that each hazard is shown once. Drills reach the signs and sirens, but not the phone gateways. A display that has a name acknowledges its alerts, so it doesn't take them as new again after a restart. Operators can ask what's active, why an alert was dropped, and which displays it reached. An alert is on disk before it's forwarded, and in the feed before it's confirmed. Decisions are logged to standard error, but one that's saved just as the server is killed, or that follows from an alert that was saved just as the disk failed, may only be in `WHY`.

    stet build
    tmp/main --udp 127.0.0.1:7000 --tcp 127.0.0.1:7001 --data data

There's no sign-in, so keep both ports on a network that you trust. Whoever can reach them can raise or cancel any alert, and take over, move or forget any display's name. To try it, from another bash:

    times='2020-01-01T00:00:00Z 2090-01-01T00:00:00Z'
    exec 3<> /dev/udp/127.0.0.1/7000 4<> /dev/tcp/127.0.0.1/7001
    echo "ALERT valley 1 5 flood $times 0,0 100,0 100,100 0,100" >&3
    head -n 1 <&3   # OK valley 1 forwarded
    echo "ALERT town 1 2 flood $times 10,10 20,10 15,20" >&3
    head -n 1 <&3   # OK town 1 superseded by valley 1
    echo SUBSCRIBE >&4
    head -n 2 <&4   # OK 1, and then ALERT valley 1 5 flood …

**Open files.** 1,000 displays need a limit of 1,420 open files, and operators need more, so set `ulimit -n 2048`. With 1,024, only 704 connections are let in, and the rest get `ERR full`.

**A newer build** starts on data that was left by a clean stop, with SIGTERM on a working disk. After a crash or a kill, it exits with code 2. Start the old build, stop it with SIGTERM, and then start the new one. Or set `DATA_NEW_RULES=1` for one start. That runs the latest commands again by the new rules, so `WHY` may then differ from what broadcasters were told. An older build can't open what this one has saved.

## Broadcasters
Each datagram is one alert:

    ALERT id revision priority hazard issued expires x,y x,y x,y …

The ID and the hazard are 1 to 128 visible ASCII characters. The revision and the priority are whole numbers from 0, and a higher priority is stronger. Times are RFC 3339, to the microsecond. The polygon has 3 to 256 corners with signed 32-bit coordinates. It may be concave, but mustn't cross or touch itself. To cancel an alert, send a higher revision that's issued now and has already expired.

| Reply | Meaning |
|-|-|
| `OK id revision verdict` | The verdict is `forwarded`, `waiting` (for its issue time), `superseded by id revision`, `expired`, `duplicate` or `stale` (a higher revision has taken over). |
| `ERR field` | That field is malformed, as in `ERR polygon`. `ERR fields` means that there are too few, or that a byte isn't UTF-8. |
| `ERR full id revision` | 2,000 alerts are already active or waiting, or this one would wait and 1,000 already do. Updates to those that take effect at once are still accepted. |
| `ERR down id revision` | It may not have been saved, since the disk is failing or memory is short. |

It's always safe to send an alert again, so do that after `ERR full`, `ERR down` or no reply. A datagram that doesn't begin with `ALERT` and a space gets none.

## Displays and operators
A request is one line, and its reply is `OK n` and then n lines. After any `ERR`, the connection is closed.

| Request | Its lines |
|-|-|
| `SUBSCRIBE x,y` | For a sign or a siren. An `ALERT` line for the strongest active alert of each hazard at that point. A real alert outranks any [drill](#drills). |
| `SUBSCRIBE` | For a gateway. An `ALERT` line for each active alert that isn't superseded or a [drill](#drills). Where those overlap, the gateway should show the strongest. |
| `DISPLAY name x,y` and `DISPLAY name` | The same alerts as those two, for a [named display](#named-displays). |
| `ACTIVE` | `id revision priority hazard issued expires`, and then `forwarded` or `superseded by id revision`. |
| `ACTIVE x,y` | The same for the alerts at that point, ending in `shown` or `suppressed by id revision`. |
| `WHY id` | `time revision verdict`, for that ID's latest 100 decisions, oldest first. A revision that was updated is `replaced`. |
| `DISPLAYS` | `name place state count`, for every name in byte order. The place is `x,y` or `gateway`. The count is of the alerts that it should show now but hasn't acknowledged. |
| `REACH id` | `name revision acked` or `name revision unacked`, for every name that should show that alert now, connected or not, in byte order. |
| `FORGET name` | None. It removes an offline name and its acknowledgments for good. A connected name gets `ERR online`. After `ERR down`, send it again. |

After `SUBSCRIBE`, a display sends nothing more. Each change comes as `UPDATE n` and then n lines, which it should apply together:
- `CLEAR id revision`: stop showing this alert.
- `ALERT …`, as a broadcaster writes it: show this alert, which is new on this connection.
- `RESUME …`, with the same fields: show this alert again, as when a stronger one has ended.

A display that connects again is sent all that it should show now as `ALERT`, so such a gateway should compare IDs and revisions before it calls anyone again.

## Named displays
A name has the form of an ID. A named display's batches are numbered from 1 on each connection, as in `OK n 1` and then `UPDATE n 2`. The first has all that it should show now.

- **Acknowledging.** Once it has applied batch k, it sends `ACK k`, which covers every `ALERT` and `RESUME` in batches 1 to k. It takes effect within a second, even in the middle of a batch, or if the display has stopped reading or has closed. When it's on disk, `SAVED k` comes between batches. One `SAVED` may answer several, by the highest number. An `ACK` that an earlier one covers is ignored. A number that no batch has had, or any other line, gets `ERR request`.
- **Reconnecting.** An acknowledged alert comes as `RESUME` on any later connection under that name. Any other comes as `ALERT`, the first time on each connection. Each revision is acknowledged separately.
- **Taking over and moving.** A new connection under a connected name takes over, and the old one gets `ERR replaced`. A name that connects at a different place from last time starts with nothing acknowledged. Being a gateway counts as a place.
- **Heartbeats.** After ten seconds without a batch, it gets `UPDATE 0 k`, to acknowledge like any other. It's `silent`, though still fed, while no `ACK` covers a batch that was sent on this connection at least 30 seconds ago. Otherwise it's `online`, or `offline` if it isn't connected. Setting the clock doesn't affect these delays, and the log has each change of state.
- **Limits.** Names and places outlast restarts. At most 1,000 are kept, and another gets `ERR full`.
- **While the disk fails,** named displays still connect and are fed, and `DISPLAYS` and `REACH` answer. `SAVED` waits for the disk.

## Drills
An alert whose ID begins with `drill:`, in any mix of upper and lower case, is a drill, even if an older build saved it. Case still tells one ID from another.
- **A gateway is sent no line about a drill,** named or not. A drill causes it no `UPDATE`, and doesn't put off its heartbeat. Its count in `DISPLAYS` leaves drills out, and `REACH` of a drill lists only signs and sirens.
- **A drill never supersedes a real alert,** so gateways get that as if there were no drill. Either kind can supersede a drill.
- **Signs and sirens get drills,** and named ones acknowledge them. But at any point, a real alert outranks every drill of its hazard, whatever their priorities. `ACTIVE x,y`, `DISPLAYS` and `REACH` agree with the sign.
- A drill is sent, updated and cancelled like any alert, gets the same kinds of reply, and is in `ACTIVE` and `WHY`. `forwarded` doesn't mean that any display got it.
- **Drills share the limits,** so enough of them can give a real alert `ERR full`.

## If the disk fails
No error from the disk ends a running server. Displays stay connected, new ones can connect, and confirmed alerts start, expire and resume on time. Whatever needs the disk gets `ERR down` or waits, and works again once the disk does, without a restart.

- **`WHY` and the log catch up.** Once the disk works again, both have each change that happened meanwhile, in order, and `WHY` dates each to within a second. They wait in memory, so they may be lost if the server stops first. Catching up on 3,000 changes holds up the feed for under a second.
- **An alert that was saved just as the disk failed** gets `ERR down` or a late reply, and reaches the displays once the disk works. `WHY` dates its effects as if they'd had it on arrival, and may have a verdict twice.
- **A disk that's slow or hangs,** in a write or a sync, may hold up the feed until it answers. The feed then catches up.
- **The server won't start while syncs fail,** so don't restart it then.

## If the clock is wrong
The server can't know which reading of its clock was right, so it follows two rules, which outlast a restart. It notices within a second that the clock has been set, and is up to date within five, but for the inputs under [Speed](#speed).
- **An expired alert is kept,** even one that arrived expired. If the clock is put back, it stands as its times say, and needn't be sent again. A display that had it is told `RESUME`, and any other `ALERT`. `WHY` and the log record its return.
- **A revision that has replaced a lower one counts as issued,** whatever the clock says later. So setting the clock back doesn't undo an update or a cancellation.

Those have limits.
- An expired alert may have been let go. They're only kept while there's room among the 2,000. When that's needed, the one with the earliest expiry goes for good, and a copy of it is still `duplicate`.
- A jump ahead can make a scheduled update or cancellation take effect early, and putting the clock right doesn't undo that.
- If an update takes over, and the server stops before it can save that, a restart goes by the clock alone.

## What's proved
The proofs cover the rules, and not the code that feeds them or sends their answers. Here an alert is *held* while it's active or waiting, and *kept* once it has expired, in case the clock is put back. A *real* alert is one that isn't a drill.

**Areas**
- The tests for whether one polygon covers another, and whether it has a point, are exact and can't overflow. Covering takes in every place, even between the grid's points. A polygon has its border, and its inside by the even-odd rule, as src/plane.stet defines them.
- No alert's polygon crosses or touches itself. Any list of 3 to 256 corners that doesn't is taken as it is.

**Alerts**
- An alert is active exactly from when it counts as issued until it expires, or until a higher revision counts as issued. One that expires by its issue time is never active.
- An alert counts as issued from its issue time. An update that has replaced a lower revision goes on counting, [whatever the clock says](#if-the-clock-is-wrong), and the lower one is gone for good. That's proved once the server has saved the takeover.
- An active alert is superseded exactly when it lies wholly within one active, higher-priority alert for the same hazard. For a real alert, that one has to be real too. A superseded alert always lies within a stronger one that's forwarded.
- An ID and revision is accepted at most once, and not after a higher revision has taken over.
- Any other well-formed alert is accepted while there's room, and expired alerts take up none. An update that takes effect at once needs no room. An alert that would wait is refused if too many already do. Held and kept alerts together never exceed their limit.
- No accepted alert is lost unless it's replaced, or room is needed and it's the kept one with the earliest expiry. A kept alert is held again if the clock is put back to before it ended.
- While the clock moves forward, a new alert ends no other but its own lower revisions, and clearing out old alerts changes nothing that's active.
- Every accepted alert gets a verdict. One that's called forwarded, waiting or superseded is so, and one that's called expired or replaced is no longer held.
- `ACTIVE` and the displays work from a copy of the saved alerts. Each time that's brought up to date, every alert in it is rightly marked as waiting, forwarded, superseded or over, however the clock has moved.

**Displays**
- A sign or a siren is given one alert for each hazard that's active at its point. If a real one is active there, it's given a real one, and no real one there is stronger. Otherwise it's given a drill, and none there is stronger.
- A gateway is given exactly the active, real alerts that aren't superseded. So wherever a real alert is active, it has a real one for that hazard that's at least as strong.
- No update for a gateway, named or not, has a drill in it, even to clear or resume. An alert is a drill exactly when its ID begins with `drill:`, in any case.
- An update is exactly the difference between what a display shows and what it should show.
- After `SUBSCRIBE`, an alert comes as `ALERT` the first time that it's shown, and as `RESUME` after that, for as long as it's held.
- The feed's next planned wake-up passes over no issue time and no expiry. That it wakes then is only tested.
- Whatever the feed finds changed is recorded with its time, and isn't dropped until it's reported saved. That it compares with the right notes, and that the record reaches `WHY` and the log, is only tested.

**Named displays**
- Acknowledgments never change which alerts a display shows.
- An alert comes as `RESUME` exactly if it's acknowledged, or was already sent on that connection. That the display's own acknowledgments are the ones looked up is only tested.
- After the first batch, a change that leaves a display nothing to be told makes no batch, and doesn't put off its heartbeat.
- An `ACK` covers each `ALERT` up to its batch whose alert is still held, and none from a later batch.
- An acknowledgment only counts once its save is reported done. A name that moves has none, and one that reconnects at the same place keeps them all.
- The saved data has no acknowledgment from before a name last moved or was forgotten. It loses no later one while the alert is held or kept.
- A name is refused exactly if it's new and there are 1,000.
- `FORGET` is refused exactly if the name is connected, and touches no other name.

**Where the proofs stop**
- They take it that saved data is read back as it was written, and that displays are fed from copies of it, in order.
- "Room" means the limits on held and waiting alerts. That those are 2,000 and 1,000 is only tested, and the disk or memory can run out first.
- An alert that comes back with the clock is still known to a connection, for `RESUME` and for a late `ACK`, if the feed lists it as kept in between. That it does is only tested.
- Which connection has a name, if any, is only tested. So it isn't proved that an `ACK` from a replaced connection is ignored.
- Nothing is proved about speed. With [some inputs](#speed), setting the clock can stop the feed for minutes.

## What's checked at run time
When saved data is read, each polygon has to be simple, no alert may be held twice, and none may be held at or below a revision that has left or is kept as expired. Which alerts cover which is saved, and isn't worked out again.

## What's only tested
- The whole server, against a plain model, through kills, power failures, restarts and changes of the clock. That covers the verdicts, a gateway, a sign, `ACTIVE` and the latest note of `WHY`.
- That the even-odd rule gives the inside that you'd expect, against a model that measures angles.
- Reading and writing the protocol, leaving out repeated corners, how `ACTIVE` picks and words its lines, the answers to `WHY`, and the log.
- Whether a refused alert is called `duplicate` or `stale`, whether one that has left is called `expired` or `replaced`, and which of two equally strong alerts a sign shows.
- That a confirmed alert is in the feed, that changes reach displays on time, even beside a stuck display or a failing disk.
- That the feed notices when the clock is set, and keeps both rules on a wrong clock while the disk fails. That the takeovers which it sees get saved. That an update counts as issued once it has made a late arrival `stale`, or if it took over under an older build.
- That a named display's batches are worked out from its own acknowledgments, that each edit of a name gets into a save, that `SAVED` and `FORGET`'s `OK` wait for that save, and that what they confirm survives a crash or a power failure. A named display, `DISPLAYS` and `REACH` are tested against a plain model, through moves, restarts and changes of the clock.
- That `DISPLAYS` and `REACH` leave drills out for gateways, and that drills which an older build saved follow the same rules. The models have drills too.
- That an `ACK` takes effect in time, whatever is being sent.
- Heartbeats, a display's state and its log, and named displays beside a failing disk.
- That `WHY` and the log get each change that the feed makes, once and in order, even from while the disk failed.
- That no error from the disk ends the server, and that everything works again once the disk does.
- That confirmed alerts and seen revisions survive a crash, a power failure or memory that fills up.

## Speed
With 2,000 alerts held, an ordinary one takes about a millisecond. Comparing two different, nested polygons of 256 corners takes a quarter of a millisecond, so an alert that's nested with 1,000 of those holds up the feed for a quarter of a second. Every ID is remembered for good, and a million take about 300 MB if each is sent once. Its notes for `WHY` add to that. With five revisions that are each sent twice, a million take 1.7 GB, and with the full 100 notes, 12 GB. Leave another 256 MB for the held alerts, which need that much if all 2,000 are nested. With less, some get `ERR down` or no reply. Once memory runs short, every alert is refused until the limit is raised, even an update or a cancellation.

With 1,000 active drills that each cover the same 1,000 weaker real alerts, each new alert takes about 0.06 s. slow/many_drills.py runs that.

Keeping 2,000 expired alerts adds up to a fifth of a millisecond to each new one. Those that come back when the clock is put back are only compared once they're active, and only until one is found that supersedes them. The feed waits for that. For 2,000 of 256 corners, it takes well under a second if they share an outline or few are active at once, and up to two seconds if they're all active and nested. It takes three and a half if they're all active, with different priorities and separate areas. slow/clock.sh times a full server as its clock is set.

**Two kinds of input can still take over five seconds,** when the clock is set or as the alerts that came back start and end. Both need many large polygons for one hazard, with different outlines and priorities, and each pair of those costs about half a millisecond.
- Active alerts that nearly cover each other, and only differ near the ends of their borders. 200 take 11 s, and 2,000 would take 20 minutes.
- Active alerts that aren't superseded, under stronger ones that are still waiting. 100 of each take 4 s, and 1,000 of each would take 7 minutes.

A request that waits over ten seconds for such work may be reset with no `ERR`.

With 1,000 named displays connected and acknowledging, a new alert reaches them all in about 0.05 s. With 2,000 alerts held too, that's 0.1 s for signs, or 0.2 to 0.5 s if each display shows all 2,000. Sending 2,000 alerts to each of 1,000 that connect at once takes about 9 s, and a new alert can be held up by that. `DISPLAYS` and `REACH` usually take under 0.1 s, and up to 4 s for 1,000 signs and 2,000 areas of 256 corners. The feed doesn't wait for them. slow/many_displays.py runs the largest sizes.

A memory limit has to be at least 512 MB for 1,000 connections to be let in. Under 2,000 alerts, 1,000 named signs take about 200 MB, and 1,000 displays that each show them all take 600 MB, so allow 1 GB for those. With less, some are disconnected.
