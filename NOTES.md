# Notes

## Open questions about the spec
- **When did an alert happen, if it was saved just as the disk failed?** Its broadcaster gets `ERR down` or a late reply, and the displays only get it once the disk works. `WHY` still dates its effects as if they'd had it on arrival, and the log may miss those, as before. Rule 17 is taken to be about what the feed did meanwhile. That has notes too, so `WHY` can have a verdict twice.

## Rules that must always hold
1. An alert is dropped as superseded only if its whole polygon lies within that of one active, higher-priority alert for the same hazard.
2. An alert is active from its issue time, and up to but not at its expiry. The only exception is that a revision which has replaced a lower one counts as issued, whatever the clock says later.
3. The same ID and revision is forwarded once, however often it arrives, even if the server restarts between the copies.
4. A lower revision never replaces a higher one.
5. Nobody under a live warning is left without one for that hazard, even when the stronger alert ends first. Wherever a real alert is active, a gateway, a sign or a siren shows a real one for that hazard, whatever drills there are. But drills share the limits, so enough of them can give a real alert `ERR full`.
6. A sign or a siren shows each hazard only once.
7. Once a broadcaster has been told `OK`, the displays get that alert's effect, whatever the disk does next. No error from the disk ends a running server's feed. The only exception is that a disk that's slow or hangs, in a write or a sync, may hold up the feed until it answers. The feed then catches up. Named displays can tell by the missing heartbeats.
8. Setting the clock never undoes an update or a cancellation. A replaced revision never comes back.
9. Once the clock is put right, a warning that only seemed to expire is back, unless it was replaced or its room was needed. Expired alerts never cause `ERR full`.
10. No active or waiting alert is dropped to make room, even if old data or a clock change leaves more than 1,000 waiting.
11. A named display is told `RESUME` only for an alert that it acknowledged at that place, or was already sent on this connection.
12. After `SAVED`, it's never told `ALERT` for those alerts again, through any restart or clock change, unless it moves or is forgotten.
13. Acknowledgments never change which alerts any display shows, and the feed never waits for one.
14. No gateway is ever sent a drill, through any update, restart or clock change. A drill is an alert whose ID begins with `drill:`, in any case, even if an older build saved it.
15. Where there are no drills, the rules on drills change no answer.
16. An `ACK` that has arrived is never lost or kept waiting because of what's being sent.
17. Once the disk works again, `WHY` and the log have each change that happened in the feed meanwhile, in order. `WHY` dates each to within a second. If the server stops before that, those notes may be lost.

## Other rules
- There's no sign-in. Whoever can reach the UDP port can raise or cancel any alert.
- A "point" is a place, at the present time. The past of one alert can be asked for by its ID.
- An update that's issued in the future takes over at its issue time. Until then the lower revision stays in force, whichever arrived first.
- A revision has "replaced a lower one" once its issue time has come and any lower revision has arrived, even one that had expired or left, or that came late and was `stale`.
- A superseded alert is shown once nothing stronger covers it, if it's still active. A display that had it before is told that it resumes.
- A real alert that an older build saved as superseded by a drill is forwarded as soon as this one starts.
- IDs are kept for good. Once memory runs short, every alert is refused until the limit is raised, even an update or a cancellation.
- Equally strong alerts with different IDs are two alerts, even if all else is equal. A gateway gets both, unless they're drills. A sign shows one at a time, but is sent the second as new if it wins the tie or outlasts the first, so a siren may sound twice.
- The log may miss a decision that `WHY` has, if the server is killed just as that's saved, or if it follows from an alert that was saved just as the disk failed. So an alert can be logged as "may not have been saved", and then be forwarded.
- While the disk fails, `WHY` may be behind the feed.
- IDs are shared by all broadcasters, and their case matters. A hazard's case doesn't.
- If two different alerts have the same ID and revision, the first to arrive counts.
- A polygon includes its border, so an equal polygon counts as covered. A corner that repeats the one before it is ignored, and so is a last one that repeats the first.
- Alerts of equal priority don't supersede each other. At one point, the first to be issued is shown, and then the first by ID.
- An update may change anything but the ID, even the hazard.
- An alert that expires at or before its issue time is accepted, and is never active.
- A display that connects again is sent all that it should show now, even what it had before. By `SUBSCRIBE` that's all `ALERT`, so such a gateway should compare IDs and revisions before it calls anyone again.
- A display is sent the latest state, so it misses an alert that came and went before it could be told.
- While the disk is full or failing, new alerts aren't forwarded, but those that were confirmed still start, expire and resume, and `ACTIVE` agrees with the displays. One that was saved just before may get no reply until the disk works again.
- If the saved data can't be read, or lacks an alert that was confirmed, a running server tries to load it again every second. Until that works, alerts and `WHY` get `ERR down`.
- Time is the server's clock. If that's set, the server notices within a second. Displays are up to date, and alerts and requests are answered, within five, but for the inputs that README.md gives under Speed.
- If several alerts supersede one, any of them may be named. That may be another once the clock has brought it back.
- With 2,000 alerts active or waiting, even one that has already expired gets `ERR full`, unless it's an update.
- Of expired alerts with the same expiry, the first to arrive is let go first. One that has just arrived expired is let go at once if its expiry is the earliest.
- An expired revision that's then updated gets no `replaced` in `WHY` or the log, and there's no note when one is let go.
- `WHY` has only the first `duplicate`, `stale` or `full` of each revision, though the log has them all. A malformed alert is only logged, with its ID and revision if those can be read.
- A datagram that doesn't begin with `ALERT` and a space gets no reply.
- Whoever can reach the TCP port can take over, move or forget any display's name. A name's case matters.
- An `ACK` that covers every overdue batch ends a silence as soon as it arrives, though its alerts only count as acknowledged once it's saved.
- A named display that sends a bad line in the middle of a batch gets the rest of the batch, and then `ERR request`. No `ACK` after that line counts.
- An `ACK` with nothing new to save gets `SAVED` at once, even while the disk fails. That's when the name, its place and all the alerts that it covers are on disk already, as they usually are for a heartbeat.
- An `ACK` that has arrived is still saved if its connection ends or is replaced, unless the name moves or is forgotten first. One that's read after the takeover is ignored.
- The first batch of a new or moved name waits up to a quarter of a second for that to be saved. If the server stops before the disk has it, the name is as it was before.
- `FORGET` gets `ERR down` if it isn't saved within three seconds. The name is gone all the same, but is back if the server stops before the disk works again.
- While a name or an acknowledgment waits for a failing disk, `WHY` may wait too, or get `ERR down`.
- A display that falls silent is logged within a second, and `DISPLAYS` has it at once.
